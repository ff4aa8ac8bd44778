// Who is on the team, and who has their work.
import calls
import fields
import time { Date }
import server/backend { Now, ServerZone, User }
import ./access { Viewer }
import ./calendar { Days }
import ./cover { Absence }
import ./promises
import ./routing { Availability, Named, Route, Spell }
import ./state { State }
import ./waits

// This is no more than an out-of-office reply would say, since every colleague gets it.
pub data Contact { key id: Text, name: Text, email: Text, availability: Availability, route: Route }

// Everyone to whom the user can write.
export query directory(user: User, db: State, now: Now, zone: ServerZone) -> List<Contact> {
  // Each address is that person's own, and nobody's is given out unless they're on the team.
  claim if succeeds {
    every it in result {
      db.is_on_team(it.id) and db.people.row(it.id)?.email == it.email
    }
  }

  rota = db.rota(now)
  db.by_name(rota.team).filter(id => id != user.id).map(id => Contact {
    id,
    name: db.name_of(id),
    email: db.email_of(id),
    availability: routing.availability(rota, id, now, zone),
    route: routing.route(db, rota.chain(id, now)),
  })
}

// The counts and the wait are of open work conversations. Personal ones are never counted.
pub data Member {
  id: Text,
  name: Text,
  email: Text,
  is_supervisor: Bool,
  availability: Availability,
  route: Route,
  sent_to_them: Int,
  responsible_for: Int,
  longest_wait: Int,  // In days. It isn't optional, since the table would sort a blank last.
}

pub Member is fields.Fields

export query today(user: User, db: State, now: Now, zone: ServerZone) -> List<Member> {
  claim if succeeds {
    every it in result { is_longest_wait(db, it.id, now, it.longest_wait) }
  }

  access.check_on_team(db, user)
  viewer = access.viewer_for(db, user, now)
  rota = viewer.rota
  loads = db.owner_ids().map(id => (copy id, rota.chain(id, now), db.open_work_of(id).size))
  loads.map(((id, chain, count)) => Member {
    id,
    name: db.name_of(id),
    email: db.email_of(id),
    is_supervisor: id == db.supervisor_id,
    availability: routing.availability(rota, id, now, zone),
    route: routing.route(db, chain),
    sent_to_them: count,
    responsible_for: loads.sum(((_, other, size)) => if other.responsible_id == id {
      size
    } else {
      0
    }),
    longest_wait: longest_wait(db, viewer, id),
  })
}

fn longest_wait(db: State, viewer: Viewer, owner_id: Str) -> Int {
  proved require db.is_on_team(viewer.id)
  claim is_longest_wait(db, owner_id, viewer.now, result)

  ids = db.open_work_of(owner_id)
  longest = ids.map(id => waits.days_waiting(db, viewer, id)).max() else 0
  prove every id in ids {
    if promises.may_know_wait(db, id, viewer.id) {
      not promises.has_waited(db, id, viewer.now, longest + 1)
    }
  }

  longest
}

// Some open work of theirs has waited that many days, unless it's 0, and none a day more.
spec fn is_longest_wait(db: State, owner_id: Str, now: Moment, days: Int) -> Bool {
  is_reached = any id: Text {
    promises.open_work_owner(db, id) == owner_id and promises.has_waited(db, id, now, days)
  }

  is_exceeded = any id: Text {
    promises.open_work_owner(db, id) == owner_id and promises.has_waited(db, id, now, days + 1)
  }

  (days == 0 or (days > 0 and is_reached)) and not is_exceeded
}

pub data Lane { person: Named, spells: List<Spell> }
pub data Calendar { today: Date, days: Days, lanes: List<Lane> }

const days_per_page = 21

// Who is away and who covers, for three weeks. Page 0 begins today.
export query weeks(user: User, db: State, now: Now, zone: ServerZone, page: u8) -> Calendar {
  access.check_on_team(db, user)
  first =
    calendar.day_of(zone, now).plus_days(Int(page) * days_per_page) else fail calls.not_found()
  after_last = first.plus_days(days_per_page) else fail calls.not_found()
  (starts, ends) = (max(zone.start_of_day(first), now), zone.start_of_day(after_last))
  rota = db.rota(now)
  lanes = db.by_name(rota.team).map(id => Lane {
    person: routing.named(db, id),
    spells: routing.spells(db, rota.forecast(id, starts, ends), zone)
      .filter(it => it.route.reason is not :own),
  })

  Calendar { today: calendar.day_of(zone, now), days: calendar.days_of(zone, starts, ends), lanes }
}

pub data Turn { owner: Text, days: Days }

const notice_of_cover = 24h * 21

// The work that will come to the user soon, whether they were named or it reaches them through
// others. A leaver's is with the supervisor already, whatever absences they had entered.
export query upcoming(user: User, db: State, now: Now, zone: ServerZone) -> List<Turn> {
  rota = db.rota(now)
  var turns = List<Turn>()
  for Absence { person_id, starts, ends, .. } in rota.absences {
    if starts >= now + notice_of_cover or not rota.team.has(person_id) { continue }
    for stretch in rota.forecast(person_id, max(starts, now), ends) {
      is_mine = stretch.chain.responsible_id == user.id and not stretch.chain.is_unattended
      if is_mine and now < stretch.starts and stretch.starts < now + notice_of_cover {
        turns.push(Turn {
          owner: db.name_of(person_id),
          days: calendar.days_of(zone, stretch.starts, stretch.ends),
        })
      }
    }
  }

  turns.sorted_by(it => it.days.first)
}
