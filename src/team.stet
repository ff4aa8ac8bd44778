// Who is on the team, and who has their work.
import server/backend { Now, ServerZone, User }
import ./routing { Availability, Named }
import ./state { State }

// This is no more than an out-of-office reply would say, since every colleague gets it.
pub data Contact { key id: Text, name: Text, availability: Availability, responsible: Named }

// Everyone to whom the user can write.
export query directory(user: User, db: State, now: Now, zone: ServerZone) -> List<Contact> {
  rota = db.rota(now)
  db.teammates_of(user.id).map(id => Contact {
    id,
    name: db.name_of(id),
    availability: routing.availability(rota, id, now, zone),
    responsible: routing.named(db, rota.chain(id, now).responsible_id),
  })
}
