// The part of a conversation that someone may look back on in the account of their absence, even
// if they've since lost it by a handover.
import server/private_rows { Reader }
import ./access { Viewer }
import ./conversation { Conversation, Entry, Kind, Note }
import ./cover { Absence }
import ./promises
import ./state { State }

// A conversation as its owner had it in an absence, which they may since have lost. It stops at a
// handover that took it from them, if there's one, so it has nothing that was written afterward.
pub check Recalled {
  pub readonly id: Text,
  pub readonly requester_id: Text,
  pub readonly kind: Kind,
  pub readonly subject: Text,
  pub readonly entries: List<Entry>,
  pub readonly handed_on: Entry?,  // The handover that follows those, if it was in the absence.
  note_count: Int,
  reader: Reader,
}

// Returns none unless it was the viewer's when the absence ended, or was handed from them in it.
pub fn recall(db: State, viewer: Viewer, absence_id: Str, absence: Absence, id: Str) -> Recalled? {
  // Whoever has lost it is given nothing from after a handover that took it from them.
  spec all = promises.entries(db, id)
  claim if result is some(past) {
    past.entries.size <= all.size
      and past.entries == all[..past.entries.size]
      and if all.get(past.entries.size) is some(next) {
        next.handover is some(it) and it.from_id == viewer.id and past.note_count == it.note_count
      } else {
        promises.conversation(db, id)?.owner_id == viewer.id
      }
  }

  claim if result is not none {
    promises.conversation(db, id)?.owner_id == viewer.id
      or promises.was_handed_from(db, id, viewer.id)
  }

  (stored, reader) = (try db.conversations.get(id), private_rows.read_as(id))
  Conversation { requester_id, owner_id, kind, subject, .. } = try stored.read(reader)
  if viewer.id == requester_id or not db.is_on_team(viewer.id) { return none }

  var entries = access.entries_of(db, id, reader)
  end = entries.find_where(it => it.is_handover_after(absence_id, absence)) else entries.size
  was_kept = (entries.get(end)?.handover?.from_id else owner_id) == viewer.id
  count = if was_kept {
    end
  } else {
    try entries[..end].find_last_where(
      it => it.handover?.from_id == viewer.id and it.at >= absence.starts
    )
  }

  next = copy entries.get(count)
  note_count = next?.handover?.note_count else db.notes.count_under(id)
  entries.truncate(count)
  Recalled {
    id,
    requester_id,
    kind,
    subject,
    entries,
    handed_on: if was_kept { none } else { next },
    note_count,
    reader,
  }
}

pub fn Recalled.notes(self, db: State) -> List<Note> {
  db.notes.all()
    .under(@id)
    .limit(@note_count)
    .values()
    .filter_map(stored => copy stored.read(@reader))
}
