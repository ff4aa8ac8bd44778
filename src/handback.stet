// The account that someone gets of their absence. It's worked out from the conversations' entries,
// which never change, so it says how things stood at their return however much later it's read.
import calls
import time { Date }
import server/backend { Now, ServerZone, Tx, User }
import ./access { Viewer }
import ./calendar { Days }
import ./conversation { Entry, Kind }
import ./cover { Absence }
import ./history { Recalled }
import ./notes { SignedNote }
import ./promises
import ./routing { HandoverLine, Route }
import ./state { State }

pub type Outcome = settled | still_open | held | handed_on

// A conversation as it stood when the absence ended, or as it stands if that's still under way.
// One that was handed on is as it stood at that handover.
pub data Item {
  key id: Text,
  outcome: Outcome,
  subject: Text,
  requester: Text,
  is_new: Bool,
  last_author: Text,
  last_text: Text,
  last_at: Moment,
  handover: HandoverLine?,
  changed_at: Moment,       // Unlike the last message, this counts a handover.
  notes: List<SignedNote>,  // Those that were left during the absence.
  awaits_answer: Bool,
  was_settled: Bool,
  is_settled_now: Bool?,  // This is none if the person can no longer open it.
  is_handed_on_since: Bool,
}

pub data Helper { key id: Text, name: Text, replies: Int = 0, settled: Int = 0 }

pub data Account {
  days: Days,
  is_over: Bool,
  is_reviewed: Bool,
  items: List<Item>,
  helpers: List<Helper>,
}

pub data Away { absence_id: Text, back_on: Date, route: Route }

pub data Tally {
  key absence_id: Text,
  days: Days,
  settled: Int,
  still_open: Int,
  held: Int,
  handed_on: Int,
}

// Someone who is here is offered the accounts that they haven't been through, one at a time.
pub type Status = away(Away) | here(unreviewed: Tally?)

export query account(user: User, db: State, now: Now, zone: ServerZone, id: Text) -> Account {
  claim succeeds
    == (db.is_on_team(user.id)
      and db.absences.row(id) is some(it)
      and it.person_id == user.id
      and it.starts <= now)

  // All that's listed belongs there, under the right heading.
  claim if succeeds and db.absences.row(id) is some(away) {
    every it in result.items { due_outcome(db, id, away, it.id) == it.outcome }
  }

  // Nothing that still needs the person is left out or listed twice. For what's settled that's only
  // tested, since the prover can't follow a range of the `settled_for` index.
  claim if succeeds and db.absences.row(id) is some(away) {
    every due: Text {
      if due_outcome(db, id, away, due) is not none and promises.is_open(db, due) {
        result.items.count(it => it.id == due) == 1
      }
    }
  }

  // Only someone who can open a conversation is told whether it's settled now.
  claim if succeeds {
    every it in result.items {
      (it.is_settled_now is not none) == promises.may_open(db, db.rota(now), it.id, user.id, now)
    }
  }

  absence = access.own_absence(db, user, id)
  if now < absence.starts {
    fail calls.invalid("That absence hasn't begun, so it has no account yet.")
  }

  account_of(db, access.viewer_for(db, user, now), id, absence, zone)
}

export query status(user: User, db: State, now: Now, zone: ServerZone) -> Status {
  claim if succeeds and not db.is_on_team(user.id) { result is :here(none) }

  (viewer, absences) = (access.viewer_for(db, user, now), db.absences_of(user.id))
  user_is = routing.availability(viewer.rota, user.id, now, zone)
  if user_is is :left_team { return :here(none) }
  if user_is is :away(back_on)
      and absences.first_where(((_, it)) => it.includes(now)) is some((absence_id, _)) {
    return :away(Away {
      absence_id,
      back_on,
      route: routing.route(db, viewer.rota.chain(user.id, now)),
    })
  }

  unreviewed = absences.first_where(((_, it)) => it.is_over(now) and not it.is_reviewed)
  :here(unreviewed.map(((id, absence)) => tally(id, account_of(db, viewer, id, absence, zone))))
}

export mutation mark_reviewed(user: User, edit db: State, edit tx: Tx, id: Text) {
  absence = access.own_absence(db, user, id)
  if not absence.is_over(tx.now) { fail calls.invalid("That absence isn't over yet.") }
  db.absences.put(id, Absence { ..absence, is_reviewed: true })
}

fn tally(absence_id: Str, full: Account) -> Tally {
  Tally {
    absence_id,
    days: full.days,
    settled: full.items.count(it => it.outcome is :settled),
    still_open: full.items.count(it => it.outcome is :still_open),
    held: full.items.count(it => it.outcome is :held),
    handed_on: full.items.count(it => it.outcome is :handed_on),
  }
}

fn account_of(
  db: State,
  viewer: Viewer,
  absence_id: Str,
  absence: Absence,
  zone: ServerZone,
) -> Account {
  proved require viewer.id == absence.person_id and db.is_on_team(viewer.id)
  claim every it in result.items {
    (it.is_settled_now is not none)
      == promises.may_open(db, viewer.rota, it.id, viewer.id, viewer.now)
  }

  claim every it in result.items { due_outcome(db, absence_id, absence, it.id) == it.outcome }
  claim every due: Text {
    if due_outcome(db, absence_id, absence, due) is not none and promises.is_open(db, due) {
      result.items.count(it => it.id == due) == 1
    }
  }

  var items = List<Item>(), helpers = Map<Text, Helper>()
  ids = candidates(db, absence_id, absence)
  for done, id in ids {
    invariant every it in items { due_outcome(db, absence_id, absence, it.id) == it.outcome }
    invariant every due: Text {
      if due_outcome(db, absence_id, absence, due) is not none {
        items.count(it => it.id == due) == ids[..done].count(it => it == due)
      }
    }

    past = recall_if_due(db, viewer, absence_id, absence, id) else continue
    items.push(item_of(db, viewer, past, absence))
    add_help(edit helpers, db, past, absence)
  }

  Account {
    days: calendar.days_of(zone, absence.starts, absence.ends),
    is_over: absence.is_over(viewer.now),
    is_reviewed: absence.is_reviewed,
    items: items.sorted_by(it => it.changed_at),
    helpers: helpers.values().sorted_by(it => it.name),
  }
}

// The person's conversations, apart from those that have stayed settled since before they left, and
// all that have been handed from them. Those come last whether or not they're settled, or the order
// of two items with the same time would tell.
fn candidates(db: State, absence_id: Str, absence: Absence) -> List<Text> {
  claim every due: Text {
    if due_outcome(db, absence_id, absence, due) is not none and promises.is_open(db, due) {
      result.count(it => it == due) == 1
    }
  }

  id = absence.person_id
  settled = db.settled_since(id, absence.starts)

  // So no conversation is in both lists.
  prove every due: Text {
    if settled.has(due) { not promises.is_open(db, due) }
  }

  handed = db.handed_from(id)
  prove every due: Text {
    handed.keys().count(it => it == due) == if handed.has(due) { 1 } else { 0 }
  }

  current = db.open_for(id) + settled
  kept = current.filter(it => not handed.has(it))
  prove every due: Text {
    if promises.conversation(db, due)?.owner_id == id and promises.is_open(db, due) {
      current.count(it => it == due) == 1
    }
  }

  prove every due: Text {
    kept.count(it => it == due) == if handed.has(due) { 0 } else { current.count(it => it == due) }
  }

  kept + handed.keys()
}

// Returns none if the conversation doesn't belong in the account.
fn recall_if_due(
  db: State,
  viewer: Viewer,
  absence_id: Str,
  absence: Absence,
  id: Str,
) -> Recalled? {
  proved require viewer.id == absence.person_id and db.is_on_team(viewer.id)
  spec due = due_outcome(db, absence_id, absence, id)
  claim (result is none) == (due is none)
  claim if result is some(past) {
    past.id == id
      and due == outcome_of(
        past.kind,
        last_message(past.entries)?.effect == :settles,
        past.handed_on is not none,
      )
  }

  past = try history.recall(db, viewer, absence_id, absence, id)
  if past.handed_on is not none { return past }
  last = try last_message(past.entries)
  if last.effect is :settles and last.at < absence.starts { return none }
  past
}

fn last_message(entries: [Entry]) -> Entry? { entries.last_where(it => it.handover is none) }

fn item_of(db: State, viewer: Viewer, past: Recalled, absence: Absence) -> Item {
  claim result.id == past.id
  claim result.outcome == outcome_of(
    past.kind,
    last_message(past.entries)?.effect == :settles,
    past.handed_on is not none,
  )
  claim (result.is_settled_now is not none)
    == promises.may_open(db, viewer.rota, past.id, viewer.id, viewer.now)

  last = last_message(past.entries) else panic("it begins with a message")
  was_settled = last.effect is :settles
  opened = access.try_open(db, viewer, past.id)
  Item {
    id: past.id,
    outcome: outcome_of(past.kind, was_settled, past.handed_on is not none),
    subject: past.subject,
    requester: db.name_of(past.requester_id),
    is_new: past.entries[0].at >= absence.starts,
    last_author: db.name_of(last.author_id),
    last_text: last.text else "",
    last_at: last.at,
    handover: if past.handed_on is some(entry) { routing.handover_line(db, entry) } else { none },
    changed_at: past.handed_on?.at else past.entries[past.entries.size - 1].at,
    notes: past.notes(db)
      .filter(note => absence.starts <= note.at and note.at <= absence.ends)
      .map(note => notes.signed(db, note)),
    awaits_answer: not was_settled and last.author_id == past.requester_id,
    was_settled,
    is_settled_now: opened.map(it => it.conversation.settled is not none),
    is_handed_on_since: past.handed_on is none and opened?.part != :owner,
  }
}

table outcome_of(kind: Kind, was_settled: Bool, was_handed_on: Bool) -> Outcome {
  _         | _     | true  => :handed_on
  :personal | _     | false => :held
  :work     | true  | false => :settled
  :work     | false | false => :still_open
}

// A stand-in who started the conversation is only counted for settling it.
fn add_help(edit helpers: Map<Text, Helper>, db: State, past: Recalled, absence: Absence) {
  owner_ids = conversation.owners_at(past.entries, absence.person_id)
  for i, Entry { author_id: id, at, effect, text, handover } in past.entries {
    if at < absence.starts or owner_ids[i] != absence.person_id { continue }
    is_asking = id == past.requester_id and effect is not :settles
    if id == absence.person_id or is_asking or handover is not none { continue }
    edit counts = helpers.get_or_insert(id, Helper { id, name: db.name_of(id) })
    if text is not none { counts.replies += 1 }
    if effect is :settles { counts.settled += 1 }
  }
}

// How the account should list a conversation. That's none unless it was both open and the person's
// at some time in the absence.
spec fn due_outcome(db: State, absence_id: Str, absence: Absence, id: Str) -> Outcome? {
  opaque

  saved = try promises.conversation(db, id)
  was_ever_theirs =
    saved.owner_id == absence.person_id or promises.was_handed_from(db, id, absence.person_id)
  if not was_ever_theirs or saved.requester_id == absence.person_id { return none }
  outcome_by(absence_id, absence, saved.kind, saved.owner_id, promises.entries(db, id))
}

spec fn outcome_by(
  absence_id: Str,
  absence: Absence,
  kind: Kind,
  owner_id: Str,
  all: [Entry],
) -> Outcome? {
  end = all.find_where(it => is_later_handover(it, absence_id, absence)) else all.size
  if (all.get(end)?.handover?.from_id else owner_id) != absence.person_id {
    was_theirs =
      all[..end].any(it => it.handover?.from_id == absence.person_id and it.at >= absence.starts)
    return if was_theirs { :handed_on } else { none }
  }

  last = try all[..end].filter(it => it.at <= absence.ends).last_where(it => it.handover is none)
  if last.effect is :settles and last.at < absence.starts { return none }
  if kind is :personal { :held } else if last.effect is :settles { :settled } else { :still_open }
}

spec fn is_later_handover(entry: Entry, absence_id: Str, absence: Absence) -> Bool {
  handover = entry.handover else return false
  absence.ends < entry.at or handover.ended_absence_ids.has(absence_id)
}

// Whoever it's from and whoever it's to, a handover after an absence changes nothing that's due.
pub proof fn later_handover_changes_nothing(
  absence_id: Str,
  absence: Absence,
  kind: Kind,
  all: [Entry],
  line: Entry,
) {
  claim if line.handover is some(it) and is_later_handover(line, absence_id, absence) {
    outcome_by(absence_id, absence, kind, it.to_id, all + [line])
      == outcome_by(absence_id, absence, kind, it.from_id, all)
  }
}
