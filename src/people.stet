// What admins do to other people's accounts. They can demote or disable each other, but not
// themselves, so an admin is always left.
//
// Nothing here sets a password or an address, since whoever can do that can sign in as anyone, and
// read what's private to them. People choose their own passwords, by a link that's mailed to them.
import calls
import fields
import server/backend { After, Staff, Tx }
import server/members
import server/password_reset
import ./account_mail
import ./names { UserName }
import ./roles { Role }
import ./state { database, State }

// If the role went to whoever joined first, a stranger could take over a new server. If no admin
// can sign in, a new ADMIN_EMAIL adds another, who can then disable the old ones.
pub fn add_first_admin() {
  members.add_admin_from_env_with(
    "ADMIN_EMAIL",
    "ADMIN_PASSWORD",
    database,
    Role.admin.rank(),
    (draft, admin) => {
      draft.state.people.insert(admin.id, state.Person {
        name: "Admin",
        email: admin.name,
        role: :admin,
      })

      if not draft.state.has_supervisor() { draft.state.supervisor_id = admin.id }
    },
  )
}

pub data Person {
  key id: Text,
  name: Text,
  email: Text,
  role: Role,
  is_invited: Bool,
  is_disabled: Bool,
  is_supervisor: Bool,
  may_supervise: Bool,
  may_change: Bool,
}

pub Person is fields.Fields

export query list(admin: Staff) -> List<Person> {
  db = database.state()
  database.members().list().items.map(member => Person {
    id: member.id,
    name: db.name_of(member.id),
    email: member.name,
    role: roles.with_rank(member.role),
    is_invited: member.invited,
    is_disabled: member.disabled,
    is_supervisor: member.id == db.supervisor_id,
    may_supervise: member.id != db.supervisor_id and db.is_on_team(member.id),
    may_change: member.id != admin.id,
  })
}

// Adds a member, and mails them a link. Until they've used it, inviting them again sends a new one.
// Checking the mail settings needs a port, which a transaction can't use. So this returns `After`,
// and Invitation's `save` is the transaction.
export mutation invite(_: Staff, name: UserName, email: Text, role: Role) -> After<Invitation, ()> {
  account_mail.check_can_send()
  After(Invitation { name, email, role })
}

data Invitation { name: UserName, email: Text, role: Role }

Invitation is backend.Change {
  fn save(self, admin: Staff, edit db: State, edit tx: Tx) {
    names.check(@name)
    address = account_mail.new_address(@email)
    member = password_reset.invite(edit tx, address, members.as_staff(admin), database)
    members.set_role(edit tx, member.id, @role.rank(), members.as_staff(admin), database)
    check_can_leave(db, member.id)
    db.people.put(member.id, state.Person {
      name: @name,
      email: member.name,
      role: @role,
      is_invited: true,
      is_disabled: member.disabled,
    })
  }
}

// Removes someone who hasn't accepted, which ends their link and frees their address.
export mutation withdraw(admin: Staff, edit db: State, edit tx: Tx, id: Text) {
  members.withdraw_invitation(edit tx, id, members.as_staff(admin), database)
  check_can_leave(db, id)
  db.people.remove(id)
}

export mutation set_role(admin: Staff, edit db: State, edit tx: Tx, id: Text, role: Role) {
  members.set_role(edit tx, id, role.rank(), members.as_staff(admin), database)
  if role is :colleague { check_can_leave(db, id) }
  _ = db.people.update(id, person => { person.role = role })
}

// For someone who has left. They're signed out and can't sign in, and their rows stay.
export mutation set_disabled(
  admin: Staff,
  edit db: State,
  edit tx: Tx,
  id: Text,
  is_disabled: Bool,
) {
  if is_disabled {
    members.disable(edit tx, id, members.as_staff(admin), database)
    check_can_leave(db, id)
  } else {
    members.enable(edit tx, id, members.as_staff(admin), database)
  }

  _ = db.people.update(id, person => { person.is_disabled = is_disabled })
}

export mutation appoint_supervisor(_admin: Staff, edit db: State, id: Text) {
  if not db.is_on_team(id) { fail calls.invalid("The supervisor has to be on the team.") }
  db.supervisor_id = id
}

fn check_can_leave(db: State, id: Str) {
  if id == db.supervisor_id {
    fail calls.invalid("{db.name_of(id)} is the supervisor. Appoint someone else first.")
  }
}
