// Tells someone that they're marked as away, or that an account is waiting for them.
import icons { Icon }
import ../../src/handback { Away, Status, Tally }
import ./absences_screen { end_early }
import ./wording

pub view StatusBanner(status: Status) {
  match status {
    :away(away) => <AwayBanner away={away}/>
    :here(unreviewed) => if unreviewed is some(tally) { <WelcomeBanner tally={tally}/> }
  }
}

view AwayBanner(away: Away) {
  <aside class="away">
    <Icon name={icons.plane}/>
    <p>
      <strong>"You're away, and back on {wording.day(away.back_on)}. "</strong>
      if away.route.is_unattended {
        "Nobody is here to cover your work today."
      } else {
        "{away.route.responsible.name} has your work today."
      }
    </p>
    <a class="button small" href="/handback/{away.absence_id}">"See what's happened so far"</a>
    <button class="small" on.click={await end_early(away.absence_id)}>"I'm back"</button>
  </aside>
}

view WelcomeBanner(tally: Tally) {
  <aside>
    <Icon name={icons.sunrise}/>
    <p>
      <strong>"Welcome back. "</strong>
      "{wording.days(tally.days.first, tally.days.last)}: {tally.settled} settled, {tally.still_open} still open, {tally.held} held as personal"
      if tally.handed_on > 0 { ", {tally.handed_on} handed on" }
      "."
    </p>
    <a class="button small" href="/handback/{tally.absence_id}">"See what happened"</a>
  </aside>
}
