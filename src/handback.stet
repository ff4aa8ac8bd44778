// The account that someone gets of their absence. It's worked out from the conversations' entries,
// which never change, so it says how things stood at their return however much later it's read.
import calls
import time { Date }
import server/backend { Now, ServerZone, Tx, User }
import ./access { Opened, Viewer }
import ./calendar { Days }
import ./conversation { Entry, Kind }
import ./cover { Absence }
import ./notes { SignedNote }
import ./promises
import ./routing { Route }
import ./state { State }

pub type Outcome = settled | still_open | held

// A conversation as it stood when the absence ended, or as it stands if that's still under way.
pub data Item {
  key id: Text,
  outcome: Outcome,
  subject: Text,
  requester: Text,
  is_new: Bool,
  last_author: Text,
  last_text: Text,
  last_at: Moment,
  notes: List<SignedNote>,  // Those that were left during the absence.
  awaits_answer: Bool,
  was_settled: Bool,
  is_settled_now: Bool,
}

pub data Helper { key id: Text, name: Text, replies: Int = 0, settled: Int = 0 }

pub data Account {
  days: Days,
  is_over: Bool,
  is_reviewed: Bool,
  items: List<Item>,
  helpers: List<Helper>,
}

pub data Away { absence_id: Text, back_on: Date, route: Route }
pub data Tally { key absence_id: Text, days: Days, settled: Int, still_open: Int, held: Int }

// Someone who is here is offered the accounts that they haven't been through, one at a time.
pub type Status = away(Away) | here(unreviewed: Tally?)

export query account(user: User, db: State, now: Now, zone: ServerZone, id: Text) -> Account {
  claim succeeds
    == (db.is_on_team(user.id)
      and db.absences.row(id) is some(it)
      and it.person_id == user.id
      and it.starts <= now)

  // All that's listed belongs there, under the right heading.
  claim if succeeds and db.absences.row(id) is some(away) {
    every it in result.items { due_outcome(db, away, it.id) == it.outcome }
  }

  // Nothing that still needs the person is left out or listed twice. For what's settled that's only
  // tested, since the prover can't follow a range of the `settled_for` index.
  claim if succeeds and db.absences.row(id) is some(away) {
    every due: Text {
      if due_outcome(db, away, due) is not none and promises.is_open(db, due) {
        result.items.count(it => it.id == due) == 1
      }
    }
  }

  absence = access.own_absence(db, user, id)
  if now < absence.starts {
    fail calls.invalid("That absence hasn't begun, so it has no account yet.")
  }

  account_of(db, access.viewer_for(db, user, now), absence, zone)
}

export query status(user: User, db: State, now: Now, zone: ServerZone) -> Status {
  claim if succeeds and not db.is_on_team(user.id) { result is :here(none) }

  (viewer, absences) = (access.viewer_for(db, user, now), db.absences_of(user.id))
  user_is = routing.availability(viewer.rota, user.id, now, zone)
  if user_is is :left_team { return :here(none) }
  if user_is is :away(back_on)
      and absences.first_where(((_, it)) => it.includes(now)) is some((absence_id, _)) {
    return :away(Away {
      absence_id,
      back_on,
      route: routing.route(db, viewer.rota.chain(user.id, now)),
    })
  }

  unreviewed = absences.first_where(((_, it)) => it.is_over(now) and not it.is_reviewed)
  :here(unreviewed.map(((id, absence)) => tally(id, account_of(db, viewer, absence, zone))))
}

export mutation mark_reviewed(user: User, edit db: State, edit tx: Tx, id: Text) {
  absence = access.own_absence(db, user, id)
  if not absence.is_over(tx.now) { fail calls.invalid("That absence isn't over yet.") }
  db.absences.put(id, Absence { ..absence, is_reviewed: true })
}

fn tally(absence_id: Str, full: Account) -> Tally {
  Tally {
    absence_id,
    days: full.days,
    settled: full.items.count(it => it.outcome is :settled),
    still_open: full.items.count(it => it.outcome is :still_open),
    held: full.items.count(it => it.outcome is :held),
  }
}

fn account_of(db: State, viewer: Viewer, absence: Absence, zone: ServerZone) -> Account {
  proved require viewer.id == absence.person_id and db.is_on_team(viewer.id)
  claim every it in result.items { due_outcome(db, absence, it.id) == it.outcome }
  claim every due: Text {
    if due_outcome(db, absence, due) is not none and promises.is_open(db, due) {
      result.items.count(it => it.id == due) == 1
    }
  }

  var items = List<Item>(), helpers = Map<Text, Helper>()
  ids = not_settled_before(db, absence)
  for done, id in ids {
    invariant every it in items { due_outcome(db, absence, it.id) == it.outcome }
    invariant every due: Text {
      if due_outcome(db, absence, due) is not none {
        items.count(it => it.id == due) == ids[..done].count(it => it == due)
      }
    }

    opened = access.try_open(db, viewer, id) else continue
    if opened.part is not :owner { continue }

    // An entry that's saved just before an early return can have the same time as it.
    entries = opened.entries(db).filter(entry => entry.at <= absence.ends)
    items.push(item_of(db, opened, entries, absence) else continue)
    add_help(edit helpers, db, opened, entries.filter(entry => entry.at >= absence.starts))
  }

  Account {
    days: calendar.days_of(zone, absence.starts, absence.ends),
    is_over: absence.is_over(viewer.now),
    is_reviewed: absence.is_reviewed,
    items: items.sorted_by(it => it.last_at),
    helpers: helpers.values().sorted_by(it => it.name),
  }
}

// The person's conversations, apart from those that have stayed settled since before they left.
fn not_settled_before(db: State, absence: Absence) -> List<Text> {
  claim every due: Text {
    if due_outcome(db, absence, due) is not none and promises.is_open(db, due) {
      result.count(it => it == due) == 1
    }
  }

  id = absence.person_id
  settled =
    db.conversations.all_by(it => it.settled_for).under(id).from((id, absence.starts)).keys()

  // So no conversation is in both lists.
  prove every due: Text {
    if settled.has(due) { not promises.is_open(db, due) }
  }

  db.open_for(id) + settled
}

// `entries` go up to the absence's end. Returns none if the conversation wasn't open during it.
fn item_of(db: State, opened: Opened, entries: [Entry], absence: Absence) -> Item? {
  (saved, first, last) = (opened.conversation, try entries.first(), try entries.last())
  was_settled = last.effect is :settles
  if was_settled and last.at < absence.starts { return none }

  Item {
    id: opened.id,
    outcome: outcome_of(saved.kind, was_settled),
    subject: saved.subject,
    requester: db.name_of(saved.requester_id),
    is_new: first.at >= absence.starts,
    last_author: db.name_of(last.author_id),
    last_text: last.text else "",
    last_at: last.at,
    notes: (opened.notes(db) else [])
      .filter(note => absence.starts <= note.at and note.at <= absence.ends)
      .map(note => notes.signed(db, note)),
    awaits_answer: not was_settled and last.author_id == saved.requester_id,
    was_settled,
    is_settled_now: saved.settled is not none,
  }
}

table outcome_of(kind: Kind, was_settled: Bool) -> Outcome {
  :personal | _     => :held
  :work     | true  => :settled
  :work     | false => :still_open
}

// A stand-in who started the conversation is only counted for settling it.
fn add_help(edit helpers: Map<Text, Helper>, db: State, opened: Opened, entries: [Entry]) {
  for Entry { author_id: id, effect, text, .. } in entries {
    is_asking = id == opened.conversation.requester_id and effect is not :settles
    if id == opened.conversation.owner_id or is_asking { continue }
    edit counts = helpers.get_or_insert(id, Helper { id, name: db.name_of(id) })
    if text is not none { counts.replies += 1 }
    if effect is :settles { counts.settled += 1 }
  }
}

// How the account should list a conversation. That's none if it's someone else's, or wasn't open at
// any time in the absence.
spec fn due_outcome(db: State, absence: Absence, id: Str) -> Outcome? {
  saved = try promises.conversation(db, id)
  last = try promises.entries(db, id).filter(it => it.at <= absence.ends).last()
  if saved.owner_id != absence.person_id { return none }
  if last.effect is :settles and last.at < absence.starts { return none }
  if saved.kind is :personal {
    :held
  } else if last.effect is :settles {
    :settled
  } else {
    :still_open
  }
}
