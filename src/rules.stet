// The tests behind `State.rules`. Each compares the State before a change with the State after it.
import server/saved_state { Tx }
import ./roles { Role }
import ./state { State }

// ## People

pub fn only_admins_change_others(before: State, after: State, tx: Tx) -> Bool {
  tx.role >= Role.admin.rank()
    or after.people.all_changes(before.people, (id, _, _) => id == tx.user_id)
}

pub fn own_role_is_fixed(before: State, after: State, tx: Tx) -> Bool {
  was = before.people.get(tx.user_id) else return true
  person = after.people.get(tx.user_id) else return true
  person.role == was.role
}

// The server appoints the first admin by itself, before it takes any requests.
pub fn only_admins_appoint(before: State, after: State, tx: Tx) -> Bool {
  after.supervisor_id == before.supervisor_id
    or tx.role >= Role.admin.rank()
    or not before.has_supervisor()
}

// ## Absences

pub fn only_planners_change_absences(before: State, after: State, tx: Tx) -> Bool {
  after.absences.all_changes(before.absences, (_, old_row, new_row) => {
    person_id = old_row?.person_id else new_row?.person_id else return true
    (new_row is none or new_row?.person_id == person_id)
      and (tx.user_id == person_id
        or (tx.user_id == before.supervisor_id and before.has_supervisor()))
  })
}

// Each end of an absence either stays where it is, or moves between times that haven't passed.
pub fn past_is_fixed(before: State, after: State, now: Moment) -> Bool {
  after.absences.all_changes(before.absences, (_, old_row, new_row) => match (old_row, new_row) {
    (some(was), some(changed)) => may_move(was.starts, changed.starts, now)
      and may_move(was.ends, changed.ends, now)
      and (was.ends > now or changed.stand_in_id == was.stand_in_id)
    (none, some(added)) => added.starts >= now
    (some(removed), none) => removed.starts > now
    (none, none) => true
  })
}

fn may_move(from: Moment, to: Moment, now: Moment) -> Bool {
  to == from or (from > now and to >= now)
}

// An absence that only shrinks can't come to overlap another.
pub fn absences_are_apart(before: State, after: State) -> Bool {
  after.absences.all_changes(before.absences, (id, old_row, new_row) => {
    absence = new_row else return true
    has_shrunk = old_row is some(was) and was.starts <= absence.starts and absence.ends <= was.ends
    has_shrunk or not after.has_clash(id, absence)
  })
}
