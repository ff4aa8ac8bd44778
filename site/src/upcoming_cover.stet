// Tells someone whose work will come to them in the next three weeks.
import ../../src/team
import ./wording

pub view UpcomingCover() {
  live upcoming = Server.team.upcoming()

  if @upcoming is some(turns) and not turns.is_empty() {
    <aside>
      <h2>"Coming to you"</h2>
      for i, turn in turns key i {
        <p class="turn">"{turn.owner}'s work: {wording.days(turn.days.first, turn.days.last)}"</p>
      }
    </aside>
  }
}
