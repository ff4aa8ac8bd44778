// Who is on the team.
import server/backend { User }
import ./state { State }

pub data Contact { key id: Text, name: Text, is_supervisor: Bool }

// Everyone who can be written to, in the order of their names.
export query directory(_user: User, db: State) -> List<Contact> {
  db.team_ids()
    .map(id => Contact { id, name: db.name_of(id), is_supervisor: id == db.supervisor_id })
    .sorted_by(contact => contact.name)
}
