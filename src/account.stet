// Joining, signing in, and a user's own account.
import calls { Edit }
import server/backend { Password, Session, User }
import ../share/joining { anyone_may_join }
import ./account_mail
import ./names { UserName }
import ./state { database, Person, State }

pub data Me { id: Text, name: UserName, is_on_team: Bool, is_admin: Bool, is_supervisor: Bool }

export query me(user: User, db: State) -> Me {
  person = db.people.get(user.id) else fail calls.not_found()
  Me {
    id: user.id,
    name: person.name,
    is_on_team: person.is_on_team(),
    is_admin: person.role is :admin,
    is_supervisor: user.id == db.supervisor_id,
  }
}

export mutation rename(user: User, edit db: State, name: Edit<UserName>) -> UserName {
  var person = db.people.get(user.id) else fail calls.not_found()
  person.name = name.over(person.name)
  names.check(person.name)
  db.people.put(user.id, person)
  person.name
}

// The page calls this twice: the first call mails a code, and the second brings it. Without that, a
// stranger could join with someone else's address, which is all that tells namesakes apart. Their
// row in `people` is saved in the same transaction as their account.
export mutation join(
  edit session: Session,
  name: UserName,
  email: Text,
  password: Password,
  code: Text?,
) by anyone {
  safe to repeat

  if not anyone_may_join { fail calls.forbidden("You need an invitation to join.") }
  names.check(name)
  address = account_mail.new_address(email)
  account_mail.check_can_send()
  backend.sign_up_with_code(edit session, address, password, code, database, (draft, user) => {
    draft.state.people.insert(user.id, Person { name, email: user.name })
  })
}

export mutation sign_in(edit session: Session, email: Text, password: Password) by anyone {
  safe to repeat

  backend.sign_in(edit session, email, password, database)
}

export mutation change_password(
  edit session: Session,
  user: User,
  old_password: Password,
  new_password: Password,
) {
  backend.change_password(edit session, user, old_password, new_password, database, (_, _) => {})
}
