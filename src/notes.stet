// Handover notes, which a conversation's owner and its stand-ins leave for each other. The
// colleague who asked never sees them.
import calls
import server/backend { Tx, User }
import server/private_rows { Private }
import ./access
import ./conversation { Message, Note }
import ./promises
import ./rules
import ./state { State }

pub data SignedNote { author: Text, at: Moment, text: Text }

pub fn signed(db: State, note: Note) -> SignedNote {
  SignedNote { author: db.name_of(note.author_id), at: note.at, text: note.text }
}

export mutation add(user: User, edit db: State, edit tx: Tx, id: Text, note: Message) {
  // The sender can't leave one even as its stand-in, and nobody can on a personal conversation.
  claim succeeds
    == (promises.conversation(old db, id) is some(it)
      and it.kind is :work
      and user.id != it.requester_id
      and promises.may_read(old db, (old db).rota((old tx).now), it, user.id, (old tx).now))

  opened = access.open(db, access.viewer_for(db, user, tx.now), id)
  if not opened.allows_notes() {
    fail calls.forbidden("Notes are only for those who answer a work conversation.")
  }

  prove rules.answers_for(db, opened.conversation, user.id, tx.now)

  append(edit db, id, Note { author_id: user.id, at: tx.now, text: note })
}

pub fn append(edit db: State, id: Str, take note: Note) {
  db.notes.insert((id, db.notes.count_under(id)), Private(id, note))
}
