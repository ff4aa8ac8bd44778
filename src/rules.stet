// The tests behind `State.rules`. Each compares the State before a change with the State after it.
import server/private_rows { Private }
import server/saved_state { Tx }
import ./conversation { Conversation, Settlement }
import ./cover { Absence }
import ./names
import ./roles { Role }
import ./state { State }

// ## People

pub fn only_admins_change_others(before: State, after: State, tx: Tx) -> Bool {
  tx.role >= Role.admin.rank()
    or after.people.all_changes(before.people, (id, _, _) => id == tx.user_id)
}

pub fn own_role_is_fixed(before: State, after: State, tx: Tx) -> Bool {
  was = before.people.get(tx.user_id) else return true
  person = after.people.get(tx.user_id) else return true
  person.role == was.role
}

// The rule above leaves out someone's first row. The first admin's account has its role by then.
pub fn joiners_are_colleagues(before: State, after: State, tx: Tx) -> Bool {
  tx.role > Role.colleague.rank()
    or after.people.all_new_values(before.people, person => person.role, role => role is :colleague)
}

// The server appoints the first admin by itself, before it takes any requests.
pub fn only_admins_appoint(before: State, after: State, tx: Tx) -> Bool {
  after.supervisor_id == before.supervisor_id
    or tx.role >= Role.admin.rank()
    or not before.has_supervisor()
}

// The supervisor's inbox finds a leaver's work by their row, so only an invitation can be removed.
pub fn members_keep_rows(before: State, after: State) -> Bool {
  after.people.all_changes(before.people, (_, old_row, new_row) => {
    old_row?.is_invited != false or new_row?.is_invited == false
  })
}

// A name that's already saved can stay.
pub fn new_names_are_allowed(before: State, after: State) -> Bool {
  after.people.all_new_values(before.people, person => person.name, name => names.is_allowed(name))
}

// ## Absences

pub fn only_planners_change_absences(before: State, after: State, tx: Tx) -> Bool {
  after.absences.all_changes(before.absences, (_, old_row, new_row) => {
    person_id = old_row?.person_id else new_row?.person_id else return true
    (new_row is none or new_row?.person_id == person_id)
      and (tx.user_id == person_id
        or (tx.user_id == before.supervisor_id and before.has_supervisor()))
  })
}

// Each end of an absence either stays where it is, or moves between times that haven't passed.
pub fn past_is_fixed(before: State, after: State, now: Moment) -> Bool {
  after.absences.all_changes(before.absences, (_, old_row, new_row) => match (old_row, new_row) {
    (some(was), some(changed)) => may_move(was.starts, changed.starts, now)
      and may_move(was.ends, changed.ends, now)
      and (was.ends > now or changed.stand_in_id == was.stand_in_id)
    (none, some(added)) => added.starts >= now
    (some(removed), none) => removed.starts > now
    (none, none) => true
  })
}

fn may_move(from: Moment, to: Moment, now: Moment) -> Bool {
  to == from or (from > now and to >= now)
}

// The clock may be set back. So an absence that's ended on the spot can't include even its start,
// and from then on it can only be reviewed.
pub fn early_returns_are_final(before: State, after: State, now: Moment) -> Bool {
  after.absences.all_changes(before.absences, (_, old_row, new_row) => {
    was = old_row else return new_row?.is_ended_early != true
    changed = new_row else return not was.is_ended_early
    if was.is_ended_early {
      return changed == Absence { ..was, is_reviewed: changed.is_reviewed }
    }

    is_ending = changed.ends != was.ends and changed.ends <= now
    if is_ending { not changed.includes(changed.starts) } else { not changed.is_ended_early }
  })
}

// An absence that only shrinks can't come to overlap another.
pub fn absences_are_apart(before: State, after: State) -> Bool {
  after.absences.all_changes(before.absences, (id, old_row, new_row) => {
    absence = new_row else return true
    has_shrunk = old_row is some(was) and was.starts <= absence.starts and absence.ends <= was.ends
    has_shrunk or not after.has_clash(id, absence)
  })
}

// Nobody can put someone else's account away before they've seen it.
pub fn only_absentees_review(before: State, after: State, tx: Tx) -> Bool {
  after.absences.all_changes(before.absences, (_, old_row, new_row) => {
    absence = new_row else return true
    if not absence.is_reviewed or old_row?.is_reviewed == true { return true }
    tx.user_id == absence.person_id and before.is_on_team(tx.user_id) and absence.is_over(tx.now)
  })
}

// ## Starting and handing over

// A conversation is started in its requester's own name. It's never removed, and all that changes
// is its owner and whether it's settled.
pub fn conversations_keep_terms(before: State, after: State, tx: Tx) -> Bool {
  after.conversations.all_changes(before.conversations, (id, old_row, new_row) => {
    saved = inside(new_row, id) else return false
    was = inside(old_row, id) else return saved.requester_id == tx.user_id
    saved == Conversation { ..was, owner_id: saved.owner_id, settled: saved.settled }
  })
}

// Accounts and bylines tell who had a conversation from its lines, so those have to match its row.
pub fn owners_change_by_handover(before: State, after: State, now: Moment) -> Bool {
  after.conversations.all_changes(before.conversations, (id, old_row, new_row) => {
    was = inside(old_row, id) else return true
    saved = inside(new_row, id) else return true
    saved.owner_id == was.owner_id
      or inside(after.entries.get((id, before.entries.count_under(id))), id)?.handover is not none
  })
    and after.entries.all_changes(before.entries, (key, _, new_row) => {
      handover = inside(new_row, key.0)?.handover else return true
      inside(before.conversations.get(key.0), key.0)?.owner_id == handover.from_id
        and inside(after.conversations.get(key.0), key.0)?.owner_id == handover.to_id
        and after.entries.count_under(key.0) == before.entries.count_under(key.0) + 1
        and handover.note_count == after.notes.count_under(key.0)
        and handover.ended_absence_ids == before.just_ended(now)
    })
}

pub fn only_answerers_hand_over(before: State, after: State, tx: Tx) -> Bool {
  after.entries.all_changes(before.entries, (key, _, new_row) => {
    to_id = inside(new_row, key.0)?.handover?.to_id else return true
    was = inside(before.conversations.get(key.0), key.0) else return false
    was.kind is :work
      and was.settled is none
      and answers_for(before, was, tx.user_id, tx.now)
      and after.is_on_team(to_id)
      and to_id != was.owner_id
      and to_id != tx.user_id
  })
}

pub fn owners_begin_on_team(before: State, after: State) -> Bool {
  after.conversations.all_changes(before.conversations, (id, old_row, new_row) => {
    saved = inside(new_row, id) else return true
    old_row is not none or after.is_on_team(saved.owner_id)
  })
}

// ## Writing and settling

pub fn only_answerers_settle(before: State, after: State, tx: Tx) -> Bool {
  after.conversations.all_changes(before.conversations, (id, _, new_row) => {
    saved = inside(new_row, id) else return true
    settlement = saved.settled else return true
    settlement.by_id == tx.user_id and answers_for(before, saved, tx.user_id, tx.now)
  })
}

pub fn only_parties_reopen(before: State, after: State, tx: Tx) -> Bool {
  after.conversations.all_changes(before.conversations, (id, _, _) => may_revisit(before, id, tx))
}

pub fn archive_is_closed(before: State, after: State, tx: Tx) -> Bool {
  after.entries.all_changes(before.entries, (key, _, _) => may_revisit(before, key.0, tx))
    and after.notes.all_changes(before.notes, (key, _, _) => may_revisit(before, key.0, tx))
}

// A settled conversation is only for its two people, and for the stand-in who settled it, until
// that cover ends. This is true of any that isn't settled.
fn may_revisit(db: State, id: Str, tx: Tx) -> Bool {
  saved = inside(db.conversations.get(id), id) else return true
  Settlement { by_id, at } = saved.settled else return true
  if tx.user_id == saved.requester_id or tx.user_id == saved.owner_id { return true }
  if tx.user_id != by_id or not answers_for(db, saved, by_id, tx.now) { return false }

  begun = db.absences_of(saved.owner_id).map(row => row.1).filter(it => it.starts <= at)
  begun.any(it => not it.is_over(tx.now))
    or (not db.is_on_team(saved.owner_id) and begun.all(it => it.ends < at))
}

pub fn only_parties_write(before: State, after: State, tx: Tx) -> Bool {
  after.entries.all_changes(before.entries, (key, _, new_row) => {
    entry = inside(new_row, key.0) else return new_row is none
    saved = as_found(before, after, key.0) else return false
    entry.author_id == tx.user_id
      and (tx.user_id == saved.requester_id or answers_for(before, saved, tx.user_id, tx.now))
  })
}

pub fn only_answerers_leave_notes(before: State, after: State, tx: Tx) -> Bool {
  after.notes.all_changes(before.notes, (key, _, new_row) => {
    note = inside(new_row, key.0) else return new_row is none
    saved = as_found(before, after, key.0) else return false
    note.author_id == tx.user_id and answers_for(before, saved, tx.user_id, tx.now)
  })
}

// A conversation before any handover in this change, or as it's started if it's new.
fn as_found(before: State, after: State, id: Str) -> Conversation? {
  inside(before.conversations.get(id), id) else inside(after.conversations.get(id), id)
}

// Whether the person owns the conversation, or it's work and its owner's chain ends at them.
pub fn answers_for(db: State, saved: Conversation, person_id: Str, now: Moment) -> Bool {
  person_id == saved.owner_id
    or (saved.kind is :work and db.rota(now).chain(saved.owner_id, now).responsible_id == person_id)
}

pub fn work_stays_with_team(before: State, after: State, tx: Tx) -> Bool {
  if before.is_on_team(tx.user_id) { return true }
  after.conversations.all_changes(
    before.conversations,
    (id, _, _) => not is_others_work(after, id, tx),
  )
    and after.entries.all_changes(
      before.entries,
      (key, _, _) => not is_others_work(after, key.0, tx),
    )
    and after.notes.all_changes(before.notes, (key, _, _) => not is_others_work(after, key.0, tx))
    and after.read_counts.all_changes(
      before.read_counts,
      (key, _, _) => not is_others_work(after, key.1, tx),
    )
}

fn is_others_work(db: State, id: Str, tx: Tx) -> Bool {
  inside(db.conversations.get(id), id) is some(it)
    and it.kind is :work
    and it.requester_id != tx.user_id
}

// ## Reading

pub fn deciders_have_read(before: State, after: State) -> Bool {
  after.entries.all_changes(before.entries, (key, _, new_row) => {
    entry = inside(new_row, key.0) else return true
    is_deciding = entry.effect is :settles or entry.handover is not none
    not is_deciding or after.read_count(entry.author_id, key.0) >= key.1
  })
}

// A count that ran ahead would pass off the next message as read.
pub fn reads_are_own_and_real(before: State, after: State, tx: Tx) -> Bool {
  after.read_counts.all_changes(before.read_counts, (key, _, count) => {
    key.0 == tx.user_id and (count else 0) <= after.entries.count_under(key.1)
  })
}

// ## History
// An account goes by entries' times and effects, but finds its conversations by their settlements.

pub fn writing_is_dated_now(before: State, after: State, now: Moment) -> Bool {
  after.entries.all_changes(before.entries, (key, _, row) => inside(row, key.0)?.at == now)
    and after.notes.all_changes(before.notes, (key, _, row) => inside(row, key.0)?.at == now)
}

pub fn reopening_is_marked(before: State, after: State) -> Bool {
  after.entries.all_changes(before.entries, (key, _, new_row) => {
    entry = inside(new_row, key.0) else return true
    was = inside(before.conversations.get(key.0), key.0)
    (entry.effect is :reopens) == (was?.settled is not none)
  })
}

// No two rows share a key, so if each position is below their count, none is skipped.
pub fn positions_have_no_gaps(before: State, after: State) -> Bool {
  State { entries, notes, .. } = after
  entries.all_changes(before.entries, (key, _, _) => 0 <= key.1 < entries.count_under(key.0))
    and notes.all_changes(before.notes, (key, _, _) => 0 <= key.1 < notes.count_under(key.0))
}

pub fn settlements_match_entries(before: State, after: State) -> Bool {
  after.conversations.all_changes(before.conversations, (id, _, _) => matches_last_entry(after, id))
    and after.entries.all_changes(before.entries, (key, _, _) => matches_last_entry(after, key.0))
}

fn matches_last_entry(db: State, id: Str) -> Bool {
  saved = inside(db.conversations.get(id), id) else return false
  last = inside(db.entries.get((id, db.entries.count_under(id) - 1)), id) else return false
  if last.effect is not :settles { return saved.settled is none }
  saved.settled == Settlement { by_id: last.author_id, at: last.at }
}

// ## The daily allowance

const messages_a_day = 300
const bytes_a_day = 1_000_000

// Anyone may join, and nothing that's said is ever removed. Without this, one stranger could write
// more in a minute than its reader's screens can load.
pub fn colleagues_keep_to_allowance(before: State, after: State, tx: Tx) -> Bool {
  if before.is_on_team(tx.user_id) or after.entries.size() == before.entries.size() { return true }
  sizes = sizes_written(after, tx.user_id, tx.now - 24h)
  sizes.size <= messages_a_day and sizes.sum() <= bytes_a_day
}

// A conversation that has been written in since then is open, was settled since or was handed on.
fn sizes_written(db: State, author_id: Str, since: Moment) -> List<Int> {
  settled = db.settled_since(author_id, since)
  var sizes = List<Int>()
  for id in Set.of(db.open_for(author_id) + settled).union(db.handed_from(author_id)) {
    for row in db.entries.all().under(id).reversed() {
      entry = row.value().read(private_rows.read_as(id)) else panic("it's in its conversation")
      if entry.at <= since { break }
      if entry.author_id == author_id and entry.handover is none {
        sizes.push(entry.text?.size else 0)
      }
    }
  }

  sizes
}

// ## Private rows

fn inside<T: Copy + Owned>(row: Private<T>?, conversation_id: Str) -> T? {
  stored = try row
  copy stored.read(private_rows.read_as(conversation_id))
}
