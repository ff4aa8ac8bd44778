// The words that claims use for NOTES.md's rules. They're stated on the saved rows, and apart from
// the code that enforces them, so that one slip can't change both. None of this runs.
import server/private_rows
import ./conversation { Conversation, Entry }
import ./cover { Rota }
import ./state { State }

pub spec fn conversation(db: State, id: Str) -> Conversation? {
  stored = try db.conversations.row(id)
  stored.read(private_rows.read_as(id))
}

pub spec fn entry(db: State, key: (Text, Int)) -> Entry? {
  stored = try db.entries.row(key)
  stored.read(private_rows.read_as(key.0))
}

pub spec fn entries(db: State, id: Str) -> [Entry] {
  db.entries.all().under(id).values().filter_map(stored => stored.read(private_rows.read_as(id)))
}

pub spec fn was_handed_from(db: State, id: Str, person_id: Str) -> Bool {
  any key: (Text, Int) {
    key.0 == id and entry(db, key)?.handover?.from_id == person_id
  }
}

pub spec fn is_open(db: State, id: Str) -> Bool {
  conversation(db, id) is some(saved) and saved.settled is none
}

// This is none unless the conversation is open work.
pub spec fn open_work_owner(db: State, id: Str) -> Text? {
  saved = try conversation(db, id)
  if saved.kind is :work and saved.settled is none { saved.owner_id } else { none }
}

// Whether it's work that this person didn't start, and they're off the team.
pub spec fn is_closed_to(db: State, saved: Conversation, person_id: Str) -> Bool {
  saved.kind is :work and person_id != saved.requester_id and not db.is_on_team(person_id)
}

// Unless it's closed to them, its two people may read a conversation. So may the person at whom its
// owner's chain ends, if it's work, and it's open or they settled it during this cover.
pub spec fn may_read(
  db: State,
  rota: Rota,
  saved: Conversation,
  person_id: Str,
  now: Moment,
) -> Bool {
  if is_closed_to(db, saved, person_id) { return false }
  if person_id == saved.requester_id or person_id == saved.owner_id { return true }
  saved.kind is :work
    and rota.chain(saved.owner_id, now).responsible_id == person_id
    and if saved.settled is some(settled) {
      settled.by_id == person_id and is_in_this_cover(db, saved.owner_id, settled.at, now)
    } else {
      true
    }
}

pub spec fn may_open(db: State, rota: Rota, id: Str, person_id: Str, now: Moment) -> Bool {
  conversation(db, id) is some(saved) and may_read(db, rota, saved, person_id, now)
}

pub spec fn may_settle(
  db: State,
  rota: Rota,
  saved: Conversation,
  person_id: Str,
  now: Moment,
) -> Bool {
  if is_closed_to(db, saved, person_id) { return false }
  is_responsible =
    saved.kind is :work and rota.chain(saved.owner_id, now).responsible_id == person_id
  saved.settled is none and (person_id == saved.owner_id or is_responsible)
}

// Whether `at` is in the absence that's under way. For an owner who has left the team, so is any
// time outside their absences.
pub spec fn is_in_this_cover(db: State, owner_id: Str, at: Moment, now: Moment) -> Bool {
  is_in_this_absence = any id: Text {
    db.absences.row(id) is some(it)
      and it.person_id == owner_id
      and it.starts <= at
      and it.starts <= now
      and now < it.ends
      and not it.is_ended_early
  }

  is_in_any_absence = any id: Text {
    db.absences.row(id) is some(it)
      and it.person_id == owner_id
      and it.starts <= at
      and at <= it.ends
  }

  is_in_this_absence or (not db.is_on_team(owner_id) and not is_in_any_absence)
}

pub spec fn has_no_overlap(db: State) -> Bool {
  every a: Text, b: Text {
    if db.absences.row(a) is some(one) and db.absences.row(b) is some(other) {
      a == b
        or one.person_id != other.person_id
        or one.ends <= other.starts
        or other.ends <= one.starts
    }
  }
}

// Who wrote the message there, if there is one.
pub spec fn writer(db: State, id: Str, position: Int) -> Text? {
  it = try entry(db, (id, position))
  if it.text is none { none } else { it.author_id }
}

// Whether the entry settles its conversation, or is a message from someone other than the asker.
pub spec fn is_answer(db: State, id: Str, requester_id: Str, position: Int) -> Bool {
  entry(db, (id, position)) is some(it)
    and (it.effect is :settles or (it.text is not none and it.author_id != requester_id))
}

// Whether it's a message of the asker's, with no answer from there on.
pub spec fn is_unanswered(db: State, id: Str, requester_id: Str, position: Int) -> Bool {
  entry(db, (id, position)) is some(it)
    and it.author_id == requester_id
    and it.text is not none
    and every later: Int {
      later < position or not is_answer(db, id, requester_id, later)
    }
}

pub spec fn begins_wait(db: State, id: Str, requester_id: Str, position: Int) -> Bool {
  is_unanswered(db, id, requester_id, position) and every earlier: Int {
    earlier >= position or not is_unanswered(db, id, requester_id, earlier)
  }
}

// Whether the conversation is open, and its wait began at least that many days of 24 hours ago.
pub spec fn has_waited(db: State, id: Str, now: Moment, days: Int) -> Bool {
  conversation(db, id) is some(saved) and saved.settled is none and any position: Int {
    begins_wait(db, id, saved.requester_id, position)
      and entry(db, (id, position)) is some(first)
      and now.micros() - first.at.micros() >= days * 86_400_000_000
  }
}

// Whether its wait is just that many days, rounded down. One that isn't waiting has 0.
pub spec fn is_wait(db: State, id: Str, now: Moment, days: Int) -> Bool {
  (days == 0 or (days > 0 and has_waited(db, id, now, days)))
    and not has_waited(db, id, now, days + 1)
}

// The team may know how long any work has waited, and its two people a personal conversation.
pub spec fn may_know_wait(db: State, id: Str, person_id: Str) -> Bool {
  conversation(db, id) is some(it)
    and if it.kind is :work {
      db.is_on_team(person_id)
    } else {
      person_id == it.requester_id or person_id == it.owner_id
    }
}

// Whatever else happens between two states, a wait is no shorter unless an answer was added. The
// rules in src/state.stet keep the asker and the entries, and add new ones only at the end.
pub proof fn only_an_answer_shortens_a_wait(
  before: State,
  after: State,
  id: Str,
  requester_id: Str,
  count: Int,
  now: Moment,
  later: Moment,
  days: Int,
) {
  require conversation(before, id)?.requester_id == requester_id
  require conversation(after, id)?.requester_id == requester_id and is_open(after, id)
  require every position: Int {
    if position < count {
      entry(after, (id, position)) == entry(before, (id, position))
    } else {
      entry(before, (id, position)) is none and not is_answer(after, id, requester_id, position)
    }
  }

  claim if now <= later and has_waited(before, id, now, days) { has_waited(after, id, later, days) }
}
