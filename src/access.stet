// Who may see and do what. Queries and mutations get their rows from these functions, and don't
// test the user themselves. src/history.stet decides how much of a conversation an account may use.
import calls { Seen }
import server/backend { Now, User }
import server/private_rows { Reader }
import ./conversation { Conversation, Entry, Note, Part, Progress, Settlement }
import ./cover { Absence, Rota }
import ./promises
import ./state { State }

// ## Conversations

// Who is asking, and who is away at that moment. Each call makes its own, so what a screen was once
// allowed to do counts for nothing.
pub check Viewer { pub readonly id: Text, pub readonly now: Moment, pub readonly rota: Rota }

pub fn viewer_for(db: State, user: User, now: Now) -> Viewer {
  Viewer { id: user.id, now, rota: db.rota(now) }
}

// A conversation that the viewer may read. Only this and `history.Recalled` lead to what's written
// there.
pub check Opened {
  pub readonly id: Text,
  pub readonly conversation: Conversation,
  pub readonly part: Part,
  reader: Reader,
}

pub fn try_open(db: State, viewer: Viewer, id: Str) -> Opened? {
  claim if result is some(opened) {
    opened.reader.owner == id
      and opened.conversation.part_of(viewer.id, viewer.rota, viewer.now) == opened.part
  }

  claim if result is some(opened) {
    opened.id == id and promises.conversation(db, id) == opened.conversation
  }

  claim (result is not none) == promises.may_open(db, viewer.rota, id, viewer.id, viewer.now)

  (stored, reader) = (try db.conversations.get(id), private_rows.read_as(id))
  saved = try stored.read(reader)
  part = try saved.part_of(viewer.id, viewer.rota, viewer.now)
  if saved.kind is :work and part is not :requester and not db.is_on_team(viewer.id) { return none }
  if part is :cover and is_archived(db, viewer, saved) { return none }
  Opened { id, part, conversation: saved, reader }
}

// A stand-in keeps what they've settled in this absence, but doesn't get the owner's archive. A
// leaver's work comes with no absence, so there they keep whatever an absence didn't hand back.
fn is_archived(db: State, viewer: Viewer, saved: Conversation) -> Bool {
  Settlement { by_id, at } = saved.settled else return false
  if by_id != viewer.id { return true }

  absences = db.absences_of(saved.owner_id)
  if absences.any(((_, it)) => it.starts <= at and it.includes(viewer.now)) { return false }
  db.is_on_team(saved.owner_id) or absences.any(((_, it)) => it.starts <= at and at <= it.ends)
}

// The refusal is the same whether or not there's such a conversation.
pub fn open(db: State, viewer: Viewer, id: Str) -> Opened {
  try_open(db, viewer, id) else fail calls.not_found(
    "This conversation isn't with you. If you were covering it, it has been handed back or passed on."
  )
}

pub fn Opened.entries(self, db: State) -> List<Entry> {
  claim if @reader.owner == @id { result == promises.entries(db, @id) }

  entries_of(db, @id, @reader)
}

pub fn entries_of(db: State, id: Str, reader: Reader) -> List<Entry> {
  claim if reader.owner == id { result == promises.entries(db, id) }
  claim if reader.owner == id {
    every it in result {
      any key: (Text, Int) { key.0 == id and promises.entry(db, key) == it }
    }
  }

  db.entries.all().under(id).values().filter_map(stored => copy stored.read(reader))
}

pub fn Opened.last_entry(self, db: State) -> Entry {
  stored = db.entries.get((@id, db.entries.count_under(@id) - 1))
    else panic("a conversation begins with a message")
  copy stored.read(@reader) else panic("an entry belongs to its conversation")
}

pub fn Opened.allows_notes(self) -> Bool { @conversation.kind is :work and @part is not :requester }

pub fn Opened.notes(self, db: State) -> List<Note>? {
  if not @allows_notes() { return none }
  db.notes.all().under(@id).values().filter_map(stored => copy stored.read(@reader))
}

pub fn Viewer.may_settle(self, opened: Opened) -> Bool {
  opened.conversation.may_be_settled_by(@id, @rota, @now)
}

pub fn Viewer.may_hand_over(self, opened: Opened) -> Bool {
  opened.conversation.kind is :work and @may_settle(opened)
}

// The whole team may know how long work has waited, even without opening it.
pub fn Viewer.may_know_wait(self, db: State, saved: Conversation) -> Bool {
  match saved.kind {
    :work => db.is_on_team(@id)
    :personal => @id == saved.requester_id or @id == saved.owner_id
  }
}

pub fn conversation_to_settle(db: State, viewer: Viewer, seen: Seen<Progress>) -> Conversation {
  claim succeeds
    == (promises.conversation(db, seen.value.id) is some(it)
      and promises.may_settle(db, viewer.rota, it, viewer.id, viewer.now)
      and seen.value.entry_count == db.entries.count_under(seen.value.id))
  claim if succeeds { promises.conversation(db, seen.value.id) == result }

  opened = open(db, viewer, seen.value.id)
  check_not_settled(db, opened)
  if not viewer.may_settle(opened) {
    fail calls.forbidden("Only the person who is answering can settle this.")
  }

  seen.check_unchanged(
    Progress { id: opened.id, entry_count: db.entries.count_under(opened.id) },
    message: "There's a new message. Read it before you settle this.",
  )

  opened.conversation
}

pub fn conversation_to_hand_over(
  db: State,
  viewer: Viewer,
  seen: Seen<Progress>,
  to_id: Str,
  has_note: Bool,
) -> Conversation {
  // It's allowed just if it's open work that the viewer answers for, to someone on the team who has
  // no part in it, with no note from its asker, and their screen had every entry.
  claim succeeds
    == (promises.conversation(db, seen.value.id) is some(it)
      and it.kind is :work
      and promises.may_settle(db, viewer.rota, it, viewer.id, viewer.now)
      and db.is_on_team(to_id)
      and to_id != it.requester_id
      and to_id != it.owner_id
      and to_id != viewer.id
      and not (has_note and viewer.id == it.requester_id)
      and seen.value.entry_count == db.entries.count_under(seen.value.id))
  claim if succeeds { promises.conversation(db, seen.value.id) == result }

  opened = open(db, viewer, seen.value.id)
  saved = opened.conversation
  if saved.kind is :personal {
    fail calls.invalid("A personal conversation can't be handed over.")
  }

  check_not_settled(db, opened)
  if not viewer.may_hand_over(opened) {
    fail calls.forbidden("Only the person who is answering can hand this over.")
  }

  if has_note and not opened.allows_notes() {
    fail calls.forbidden("You can't leave a note on your own request.")
  }

  // A stand-in can't choose themselves, or they could keep the work past its handback. The refusal
  // names no field, since a field's message would go when the choice leaves its list.
  has_part = to_id == saved.requester_id or to_id == saved.owner_id or to_id == viewer.id
  if has_part or not db.is_on_team(to_id) {
    fail calls.invalid("Choose someone else who is on the team.")
  }

  seen.check_unchanged(
    Progress { id: opened.id, entry_count: db.entries.count_under(opened.id) },
    message: "There's a new message. Read it before you hand this over.",
  )

  saved
}

fn check_not_settled(db: State, opened: Opened) {
  if opened.conversation.settled is some(settlement) {
    fail calls.invalid("{db.name_of(settlement.by_id)} has already settled this.")
  }
}

// ## Absences

pub fn check_on_team(db: State, user: User) {
  if not db.is_on_team(user.id) { fail calls.forbidden("That's only for the support team.") }
}

pub fn check_may_plan_for(db: State, user: User, person_id: Str) {
  check_on_team(db, user)
  if user.id != person_id and user.id != db.supervisor_id {
    fail calls.forbidden("Only the supervisor can manage someone else's absences.")
  }
}

pub fn absence_to_change(db: State, user: User, id: Str) -> Absence {
  check_on_team(db, user)  // First, or the refusal would tell a colleague whether it exists.
  absence = db.absences.get(id) else fail calls.not_found("That absence has been canceled.")
  check_may_plan_for(db, user, absence.person_id)
  absence
}

// An absence's account names personal conversations, so not even the supervisor gets it.
pub fn own_absence(db: State, user: User, id: Str) -> Absence {
  if db.absences.get(id) is some(absence) and absence.person_id == user.id {
    check_on_team(db, user)
    return absence
  }

  fail calls.not_found("An account is only for the person who was away.")
}
