// The tests behind `State.rules`. Each compares the State before a change with the State after it.
import server/saved_state { Tx }
import ./roles { Role }
import ./state { State }

// ## People

pub fn only_staff_change_others(before: State, after: State, tx: Tx) -> Bool {
  tx.role >= Role.staff.rank()
    or after.people.all_changes(before.people, (id, _, _) => id == tx.user_id)
}

// The server appoints the first admin by itself, before it takes any requests.
pub fn only_admins_appoint(before: State, after: State, tx: Tx) -> Bool {
  after.supervisor_id == before.supervisor_id
    or tx.role >= Role.admin.rank()
    or not before.has_supervisor()
}
