// How long an asker has waited for an answer. That's worked out from the entries, and never saved.
import server/private_rows { Reader }
import ./access { Viewer }
import ./promises
import ./state { State }

// Returns whole days, or 0 if the asker isn't waiting or the viewer may not know.
pub fn days_waiting(db: State, viewer: Viewer, id: Str) -> Int {
  claim if promises.may_know_wait(db, id, viewer.id) {
    promises.is_wait(db, id, viewer.now, result)
  } else {
    result == 0
  }

  // Nothing shows as waiting if it's settled, or if someone else's message is its last.
  claim if result > 0 {
    promises.is_open(db, id) and every position: Int {
      if promises.writer(db, id, position) is some(writer_id)
          and writer_id != promises.conversation(db, id)?.requester_id {
        any later: Int {
          later > position and promises.writer(db, id, later) is not none
        }
      }
    }
  }

  (stored, reader) = (db.conversations.get(id) else return 0, private_rows.read_as(id))
  saved = stored.read(reader) else return 0
  if not viewer.may_know_wait(db, saved) or saved.settled is not none { return 0 }
  since = waiting_since(db, id, reader, saved.requester_id) else return 0
  max(viewer.now - since, 0s) / 24h  // The clock may have been set back.
}

// Open screens keep asking for this, so it reads back no further than the last answer.
fn waiting_since(db: State, id: Str, reader: Reader, requester_id: Str) -> Moment? {
  proved require reader.owner == id
  claim if result is some(since) {
    any position: Int {
      promises.begins_wait(db, id, requester_id, position)
        and promises.entry(db, (id, position))?.at == since
    }
  } else {
    every position: Int { not promises.is_unanswered(db, id, requester_id, position) }
  }

  var since: Moment? = none
  for row in db.entries.all().under(id).reversed() {
    // The entries that have been read come after the rest, and none of them is an answer.
    invariant every done: Int, left: Int {
      if db.entries.row((id, done)) is not none and not _rest.rows_left().has((id, done)) {
        not promises.is_answer(db, id, requester_id, done)
          and (left < done or not _rest.rows_left().has((id, left)))
      }
    }

    invariant if since is some(at) {
      any first: Int {
        promises.is_unanswered(db, id, requester_id, first)
          and promises.entry(db, (id, first))?.at == at
          and not _rest.rows_left().has((id, first))
          and every earlier: Int {
            earlier >= first
              or _rest.rows_left().has((id, earlier))
              or not promises.is_unanswered(db, id, requester_id, earlier)
          }
      }
    } else {
      every position: Int {
        _rest.rows_left().has((id, position))
          or not promises.is_unanswered(db, id, requester_id, position)
      }
    }

    change = row.read(stored => stored.read(reader)?.wait_change(requester_id))
      else panic("an entry belongs to its conversation")
    match change {
      :asks(at) => since = at
      :ends => {
        prove promises.is_answer(db, id, requester_id, row.key().1)
        prove every position: Int {
          position > row.key().1 or not promises.is_unanswered(db, id, requester_id, position)
        }

        return since
      }
      :neither => {}
    }
  }

  since
}
