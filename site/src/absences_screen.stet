// Someone's absences. That's the user's own, or anyone's for the supervisor.
import calls
import icons { Icon }
import time
import widgets/dialog
import ../../src/absences { ListedAbsence }
import ./absence_forms { EditAbsence, Forecast, NewAbsence }
import ./layout { Shell }
import ./wording
import ../../src/account
import ../../src/team

view AbsencesScreen(person_id: Text) at "/absences/{person_id}" in Shell {
  live me = await Server.account.me()
  live schedule = await Server.absences.schedule(person_id)
  live members = await Server.team.today()
  live is_mine = person_id == @me.id
  live heading = if @is_mine { "Your absences" } else { "{@schedule.person.name}'s absences" }
  live ahead = @schedule.absences.filter(it => it.booking.phase is not :over)
  live past = @schedule.absences.filter(it => it.booking.phase is :over).reversed()
  var is_adding = false
  var edited_id: Text? = none

  <title>{@heading}</title>
  <main class="flow">
    <header>
      <hgroup>
        <h1 class="addressed">
          {@heading}
          if not @is_mine and @members.first_where(it => it.id == person_id) is some(person) {
            " " <small>{person.email}</small>
          }
        </h1>
        <p>"Work is passed on when an absence begins, and handed back when it ends."</p>
      </hgroup>
      <button class="primary" on.click={@is_adding = true}>
        <Icon name={icons.plus}/>"Enter an absence"
      </button>
    </header>
    if @ahead.is_empty() { <p class="empty">"No absence is planned."</p> }
    for listed in @ahead key listed.booking.id {
      <AbsenceCard listed={listed} on.edit={@edited_id = listed.booking.id}/>
      if @edited_id == listed.booking.id {
        <EditAbsence
          person_id={person_id}
          members={@members}
          booking={listed.booking}
          on.close={@edited_id = none}
        />
      }
    }
    if not @past.is_empty() {
      <h2>"Earlier"</h2>
      <ul class="list">
        for listed in @past key listed.booking.id {
          <PastAbsence listed={listed} is_mine={@is_mine}/>
        }
      </ul>
    }
    if @is_adding {
      <NewAbsence person_id={person_id} members={@members} on.close={@is_adding = false}/>
    }
  </main>
}

view AbsenceCard(listed: ListedAbsence, on.edit) {
  live booking = listed.booking
  live dates = wording.days(@booking.plan.first_day, @booking.plan.last_day)
  live decision = calls.deciding_on(@booking)

  <article class="card stack">
    <div class="row">
      <hgroup>
        <h2>{@dates}</h2>
        <p>{summary(listed)}</p>
      </hgroup>
      if @booking.phase is :under_way { <span class="badge warning">"Away now"</span> }
      <div class="row end">
        <button aria-label="Change {@dates}" on.click={on.edit()}>"Change"</button>
        if @booking.phase is :under_way {
          <button on.click={await end_early(@booking.id)}>"End now"</button>
        } else {
          <button
            aria-label="Cancel {@dates}"
            on.click={
              if await dialog.confirm(
                "Cancel this absence?",
                detail: @dates,
                accept: "Cancel it",
                decline: "Keep it",
                is_destructive: true,
              ) {
                await Server.absences.cancel(@decision.seen)
              }
            }
          >
            "Cancel"
          </button>
        }
      </div>
    </div>
    <Forecast spells={listed.forecast}/>
    if not @booking.plan.briefing.is_blank() { <blockquote>{@booking.plan.briefing}</blockquote> }
  </article>
}

view PastAbsence(listed: ListedAbsence, is_mine: Bool) {
  live plan = listed.booking.plan

  <li>
    <div>
      {wording.days(@plan.first_day, @plan.last_day)}
      <small>{summary(listed)}</small>
    </div>
    if is_mine {
      <a href="/handback/{listed.booking.id}">"See what happened"</a>
    }
  </li>
}

fn summary(listed: ListedAbsence) -> Text {
  length = time.days_between(listed.booking.plan.first_day, listed.booking.plan.last_day) + 1
  "{length.with_noun("day", "days")} · Stand-in: {listed.stand_in else "nobody"}"
}

pub fn end_early(absence_id: Text) {
  if await dialog.confirm(
    "End this absence now?",
    detail: "Its conversations are handed back at once.",
    accept: "End it",
  ) {
    await Server.absences.end_now(absence_id)
  }
}
