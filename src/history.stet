// The part of a conversation that someone may look back on in the account of their absence, even
// if they've since lost it by a handover.
import server/private_rows { Reader }
import ./access { Viewer }
import ./conversation { Conversation, Entry, Kind, Note }
import ./cover { Absence }
import ./promises
import ./state { State }

// A conversation as it stood when the absence ended, or when it was last handed from the person
// during it. It has nothing that was written after a handover took it from them.
pub check Recalled {
  pub readonly id: Text,
  pub readonly requester_id: Text,
  pub readonly kind: Kind,
  pub readonly subject: Text,
  pub readonly entries: List<Entry>,
  pub readonly handed_on: Entry?,  // The handover that follows those, if it was in the absence.
  note_count: Int,
  reader: Reader,
}

// Returns none unless it was the viewer's when the absence ended, or was handed from them in it.
pub fn recall(db: State, viewer: Viewer, absence_id: Str, absence: Absence, id: Str) -> Recalled? {
  // Whoever has lost it is given nothing from after a handover that took it from them.
  spec all = promises.entries(db, id)
  claim if result is some(past) {
    any stop: Int {
      0 <= stop <= all.size
        and past.entries
          == if past.handed_on is none {
            all[..stop].filter(it => it.at <= absence.ends)
          } else {
            all[..stop]
          }
        and if all.get(stop) is some(next) {
          next.handover is some(it) and it.from_id == viewer.id and past.note_count == it.note_count
        } else {
          promises.conversation(db, id)?.owner_id == viewer.id
        }
    }
  }

  claim if result is not none {
    promises.conversation(db, id)?.owner_id == viewer.id
      or promises.was_handed_from(db, id, viewer.id)
  }

  (stored, reader) = (try db.conversations.get(id), private_rows.read_as(id))
  Conversation { requester_id, owner_id, kind, subject, .. } = try stored.read(reader)
  if viewer.id == requester_id or not db.is_on_team(viewer.id) { return none }
  var entries = access.entries_of(db, id, reader)

  // The first handover after the absence says whose it was when that ended. If there's none, it's
  // still that person's.
  first_later =
    entries.find_where(it => it.is_handover_after(absence_id, absence)) else entries.size
  was_theirs_at_return = (entries.get(first_later)?.handover?.from_id else owner_id) == viewer.id

  // This is the position of the handover that took it from them, or the end if none did.
  lost_at = if was_theirs_at_return {
    first_later
  } else {
    try entries[..first_later].find_last_where(
      it => it.handover?.from_id == viewer.id and it.at >= absence.starts
    )
  }

  losing_line = copy entries.get(lost_at)
  entries.truncate(lost_at)

  // An entry that's saved just before an early return can have the same time as it.
  if was_theirs_at_return { entries.retain(it => it.at <= absence.ends) }
  Recalled {
    id,
    requester_id,
    kind,
    subject,
    entries,
    handed_on: if was_theirs_at_return { none } else { losing_line },
    note_count: losing_line?.handover?.note_count else db.notes.count_under(id),
    reader,
  }
}

// Those that were left before a handover took it from the person, even outside the absence.
pub fn Recalled.notes(self, db: State) -> List<Note> {
  db.notes.all()
    .under(@id)
    .limit(@note_count)
    .values()
    .filter_map(stored => copy stored.read(@reader))
}
