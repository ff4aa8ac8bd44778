// Tells someone whose work will come to them in the next three weeks, even by way of others.
import ../../src/team { Calendar }
import ./wording

pub view UpcomingCover(my_id: Str) {
  live calendar = Server.team.weeks(0)
  live turns = if @calendar is some(calendar) { turns_of(calendar, my_id) } else { [] }

  if @turns.is_empty() { return }
  <aside>
    <h2>"Coming to you"</h2>
    for i, turn in @turns key i { <p class="turn">{turn}</p> }
  </aside>
}

fn turns_of(calendar: Calendar, my_id: Str) -> List<Text> {
  calendar.lanes
    .flat_map(lane => lane.spells.map(spell => (copy lane.person.name, copy spell)))
    .filter(((_, spell)) => spell.route.responsible.id == my_id and not spell.route.is_unattended)
    .filter(((_, spell)) => spell.days.first > calendar.today)
    .sorted_by(((_, spell)) => spell.days.first)
    .map(((name, spell)) => "{name}'s work: {wording.days(spell.days.first, spell.days.last)}")
}
