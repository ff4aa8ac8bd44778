// Who may see and do what. Queries and mutations get their rows from these functions, and don't
// test the user themselves.
import calls
import server/backend { User }
import ./cover { Absence }
import ./state { State }

// ## Absences

pub fn check_may_plan_for(db: State, user: User, person_id: Str) {
  if not db.is_on_team(user.id) {
    fail calls.forbidden("Only the support team has absences here.")
  }

  if user.id != person_id and user.id != db.supervisor_id {
    fail calls.forbidden("Only the supervisor can manage someone else's absences.")
  }
}

pub fn absence_to_change(db: State, user: User, id: Str) -> Absence {
  absence = db.absences.get(id) else fail calls.not_found("That absence has been canceled.")
  check_may_plan_for(db, user, absence.person_id)
  absence
}
