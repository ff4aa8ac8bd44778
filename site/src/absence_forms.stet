// The forms for entering and changing an absence, which show who would cover it as it's typed.
import calls
import editing { Draft }
import widgets/dialog { Dialog }
import ../../src/absences { Booking, Plan }
import ../../src/routing { Spell }
import ../../src/team { Member }
import ./chain { Chain }
import ./layout { Field }
import ./person_field { Candidate, PersonField }
import ./wording

pub view NewAbsence(person_id: Text, members: [Member], on.close) {
  var draft = Draft<Plan>.blank()

  <Dialog aria-label="New absence" class="roomy" on.close={on.close()}>
    <form
      edits={edit @draft}
      key={person_id}
      on.submit={
        _ = await Server.absences.add(person_id, form)
        on.close()
      }
    >
      <h2>"New absence"</h2>
      <PlanFields
        plan={edit @draft}
        person_id={person_id}
        members={members}
        has_begun={false}
        on.close={on.close()}
      />
    </form>
  </Dialog>
}

pub view EditAbsence(person_id: Text, members: [Member], booking: Booking, on.close) {
  var draft = Draft.of(booking.plan)

  <Dialog aria-label="Change this absence" class="roomy" on.close={on.close()}>
    <form
      edits={edit @draft}
      key={booking.id}
      on.submit={
        await Server.absences.change(booking.id, form)
        on.close()
      }
    >
      <h2>"Change this absence"</h2>
      <PlanFields
        plan={edit @draft}
        person_id={person_id}
        members={members}
        has_begun={booking.phase is not :planned}
        on.close={on.close()}
      />
    </form>
  </Dialog>
}

view PlanFields(
  edit plan: Draft<Plan>,
  person_id: Text,
  members: [Member],
  has_begun: Bool,
  on.close,
) {
  live choices = members.filter(it => it.id != person_id and it.availability is not :left_team)
  live chosen = members.first_where(it => it.id == @plan.stand_in_id.value())

  <div class="dates">
    <Field
      label="First day away"
      type="date"
      value={edit @plan.first_day}
      readonly={has_begun}
      required
    />
    <Field label="Last day away" type="date" value={edit @plan.last_day} required/>
  </div>
  <PersonField
    label="Stand-in"
    nobody="Nobody (it goes to the supervisor)"
    people={@choices.map(it => Candidate { id: it.id, name: it.name, email: it.email })}
    chosen_email={@chosen?.email}
    value={edit @plan.stand_in_id}
  />
  if @plan.first_day.value() is some(first_day) and @plan.last_day.value() is some(last_day) {
    <Preview
      person_id={person_id}
      plan={Plan { first_day, last_day, stand_in_id: @plan.stand_in_id.value() }}
    />
  }
  <div>
    <label>
      "Briefing"
      <textarea
        value={edit @plan.briefing}
        placeholder="What should whoever covers know? (Optional)"
      ></textarea>
    </label>
  </div>
  <footer>
    <button type="button" on.click={on.close()}>"Close"</button>
    <button class="primary">"Save"</button>
  </footer>
}

// A plan that's refused has no preview. Saving it says why.
view Preview(person_id: Text, plan: Plan) {
  live latest = Server.absences.preview(person_id, plan)
  live shown = calls.keep_previous(@latest)

  if @latest.failure is none and @shown.value is some(spells) { <Forecast spells={spells}/> }
}

pub view Forecast(spells: [Spell]) {
  <div class="forecast">
    <h3>"Who has the work"</h3>
    <dl>
      for i, spell in spells key i {
        <div>
          <dt>{wording.days(spell.days.first, spell.days.last)}</dt>
          <dd><Chain route={spell.route}/></dd>
        </div>
      }
    </dl>
  </div>
}
