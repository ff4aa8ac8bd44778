// A chain of stand-ins or a handover as the page shows it, with names in place of ids.
import time { Date }
import zone { Zone }
import ./calendar { Days }
import ./conversation { Entry }
import ./cover { Chain, Rota, Stretch }
import ./state { State }

pub data Named { key id: Text, name: Text }

pub fn named(db: State, id: Str) -> Named { Named { id, name: db.name_of(id) } }

pub data HandoverLine { by: Named, from: Named, to: Named, at: Moment }

pub fn handover_line(db: State, entry: Entry) -> HandoverLine? {
  handover = try entry.handover
  HandoverLine {
    by: named(db, entry.author_id),
    from: named(db, handover.from_id),
    to: named(db, handover.to_id),
    at: entry.at,
  }
}

// Why the responsible person has the work.
pub type Reason = own | standing_in | looped | ran_out

// `passed` has the names of those who can't take the work, in the chain's order. In a loop, the
// last of them is a repeat.
pub data Route { passed: List<Text>, responsible: Named, reason: Reason, is_unattended: Bool }

pub fn route(db: State, chain: Chain) -> Route {
  (passed_ids, reason) = match chain.ending {
    :reached if chain.path.size == 1 => (List<Text>(), Reason.own)
    :reached => (chain.path.filter(id => id != chain.responsible_id), Reason.standing_in)
    :looped(to_id) => (chain.path + [to_id], Reason.looped)
    :ran_out => (copy chain.path, Reason.ran_out)
  }

  Route {
    passed: passed_ids.map(id => db.name_of(id)),
    responsible: named(db, chain.responsible_id),
    reason,
    is_unattended: chain.is_unattended,
  }
}

// Who has someone's work for a run of days.
pub data Spell { days: Days, route: Route }

pub fn spells(db: State, forecast: [Stretch], team_zone: Zone) -> List<Spell> {
  forecast.map(it => Spell {
    days: calendar.days_of(team_zone, it.starts, it.ends),
    route: route(db, it.chain),
  })
}

pub type Availability = here | away(back_on: Date) | left_team

pub fn availability(rota: Rota, person_id: Str, now: Moment, team_zone: Zone) -> Availability {
  match rota.presence(person_id, now) {
    :here => :here
    :away(_) => :away(calendar.day_of(team_zone, rota.back_at(person_id, now)))
    :left_team => :left_team
  }
}
