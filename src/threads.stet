// Starting, reading, answering, settling and handing over one conversation.
import calls { Seen }
import server/backend { Now, ServerZone, Tx, User }
import server/private_rows { Private }
import ./access
import ./conversation {
  Conversation, Effect, Entry, Handover, Kind, Message, Note, Progress, Settlement, Subject,
}
import ./notes { SignedNote }
import ./promises
import ./routing { Availability, HandoverLine, Named, Route }
import ./rules
import ./state { State }

pub data Post {
  author: Named,
  at: Moment,
  effect: Effect,
  text: Text,
  handover: HandoverLine?,
  owner: Text,  // Whose the conversation was then.
  is_by_stand_in: Bool,
  is_mine: Bool,
}

pub data Thread {
  progress: Progress,
  subject: Text,
  kind: Kind,
  requester: Named,
  requester_email: Text,
  owner: Named,
  owner_email: Text,
  owner_is: Availability,
  is_settled: Bool,
  is_covered: Bool,  // Whether the user only has it as a stand-in. Earlier pages go by this.
  may_settle: Bool,
  may_hand_over: Bool,
  route: Route,  // Where the owner's work goes today.
  posts: List<Post>,
  notes: List<SignedNote>?,
}

export query show(user: User, db: State, now: Now, zone: ServerZone, id: Text) -> Thread {
  // Anyone but its two people is shown a conversation only if it's work, its owner isn't here, and
  // the owner's chain ends at them.
  claim if succeeds and user.id != result.requester.id and user.id != result.owner.id {
    result.kind is :work
      and db.rota(now).presence(result.owner.id, now) != :here
      and db.rota(now).chain(result.owner.id, now).responsible_id == user.id
  }

  // Someone who is off the team is shown no work but their own requests.
  claim if succeeds and result.kind is :work and not db.is_on_team(user.id) {
    result.requester.id == user.id
  }

  // A personal conversation is for just its two people, whoever is on the team.
  claim if promises.conversation(db, id) is some(it) and it.kind is :personal {
    succeeds == (user.id == it.requester_id or user.id == it.owner_id)
  }

  // It's shown to everyone who may read it, which keeps a stand-in out of the owner's archive.
  claim succeeds == promises.may_open(db, db.rota(now), id, user.id, now)

  claim if succeeds and user.id == result.requester.id { result.notes is none }

  // The addresses are those of its two people, each in their place.
  claim if succeeds {
    promises.conversation(db, id) is some(it)
      and result.requester_email == (db.people.row(it.requester_id)?.email else "")
      and result.owner_email == (db.people.row(it.owner_id)?.email else "")
  }

  // Settling goes by the count in `progress`, so each entry that it counts has to be shown.
  claim if succeeds {
    result.progress == Progress { id, entry_count: result.posts.size }
      and result.posts.map(it => (it.author.id, it.text))
        == promises.entries(db, id).map(it => (it.author_id, it.text else ""))
  }

  viewer = access.viewer_for(db, user, now)
  opened = access.open(db, viewer, id)
  Conversation { requester_id, owner_id, kind, subject, settled } = opened.conversation
  entries = opened.entries(db)
  owner_ids = conversation.owners_at(entries, owner_id)
  posts = List.filled_by(entries.size, i => {
    entry = entries[i]
    Post {
      author: routing.named(db, entry.author_id),
      at: entry.at,
      effect: entry.effect,
      text: entry.text else "",
      handover: routing.handover_line(db, entry),
      owner: db.name_of(owner_ids[i]),
      is_by_stand_in: entry.author_id != requester_id and entry.author_id != owner_ids[i],
      is_mine: entry.author_id == user.id,
    }
  })

  Thread {
    progress: Progress { id, entry_count: posts.size },
    subject,
    kind,
    requester: routing.named(db, requester_id),
    requester_email: db.email_of(requester_id),
    owner: routing.named(db, owner_id),
    owner_email: db.email_of(owner_id),
    owner_is: routing.availability(viewer.rota, owner_id, now, zone),
    is_settled: settled is not none,
    is_covered: opened.part is :cover,
    may_settle: viewer.may_settle(opened),
    may_hand_over: viewer.may_hand_over(opened),
    route: routing.route(db, viewer.rota.chain(owner_id, now)),
    posts,
    notes: opened.notes(db).map(all => all.map(note => notes.signed(db, note))),
  }
}

export mutation start(
  user: User,
  edit db: State,
  edit tx: Tx,
  owner_id: Text,
  kind: Kind,
  subject: Subject,
  text: Message,
) -> Text {
  // What's sent as personal is saved as personal, and for the person who was chosen.
  claim succeeds == (owner_id != user.id and (old db).is_on_team(owner_id))
  claim if succeeds {
    promises.conversation(db, result) is some(it)
      and (it.requester_id, it.owner_id, it.kind) == (user.id, owner_id, kind)
  }

  if owner_id == user.id or not db.is_on_team(owner_id) {
    fail calls.invalid("Choose someone else who is on the team.", field: "owner_id")
  }

  id = tx.new_id()
  db.conversations.insert(id, Private(id, Conversation {
    requester_id: user.id,
    owner_id,
    kind,
    subject,
  }))

  append(edit db, id, Entry { author_id: user.id, at: tx.now, effect: :continues, text })
  id
}

// A reply reopens a settled conversation, so one that crosses with the settling isn't overlooked.
export mutation reply(user: User, edit db: State, edit tx: Tx, id: Text, text: Message) {
  claim succeeds
    == promises.may_open(old db, (old db).rota((old tx).now), id, user.id, (old tx).now)
  claim if succeeds {
    promises.conversation(db, id) is some(it) and it.settled is none
  }

  saved = access.open(db, access.viewer_for(db, user, tx.now), id).conversation

  // This step, like the one in `settle`, leads the proof of the rules on who may write.
  prove user.id == saved.requester_id or rules.answers_for(db, saved, user.id, tx.now)

  effect = if saved.settled is none { Effect.continues } else { Effect.reopens }
  append(edit db, id, Entry { author_id: user.id, at: tx.now, effect, text })
  if effect is :reopens {
    db.conversations.put(id, Private(id, Conversation { ..saved, settled: none }))
  }
}

// Settles a conversation, with a last reply if there is one.
export mutation settle(
  user: User,
  edit db: State,
  edit tx: Tx,
  seen: Seen<Progress>,
  text: Message?,
) {
  // It's settled just if it's open, the user answers for it, and their screen had every entry.
  claim succeeds
    == (promises.conversation(old db, seen.value.id) is some(it)
      and promises.may_settle(old db, (old db).rota((old tx).now), it, user.id, (old tx).now)
      and seen.value.entry_count == (old db).entries.count_under(seen.value.id))
  claim if succeeds {
    promises.conversation(db, seen.value.id)?.settled is not none
  }

  id = seen.value.id
  saved = access.conversation_to_settle(db, access.viewer_for(db, user, tx.now), seen)
  prove rules.answers_for(db, saved, user.id, tx.now)

  db.record_reading(user.id, seen)
  append(edit db, id, Entry { author_id: user.id, at: tx.now, effect: :settles, text })
  settled = Settlement { by_id: user.id, at: tx.now }
  db.conversations.put(id, Private(id, Conversation { ..saved, settled }))
}

// Gives a conversation to a new owner for good, with a note if there is one. The claim on when
// that's allowed is in src/access.stet, since one here puts the rules' proofs beyond the prover's
// limit.
export mutation hand_over(
  user: User,
  edit db: State,
  edit tx: Tx,
  seen: Seen<Progress>,
  to_id: Text,
  note: Message?,
) {
  (id, viewer) = (seen.value.id, access.viewer_for(db, user, tx.now))
  saved = access.conversation_to_hand_over(db, viewer, seen, to_id, note is not none)
  prove rules.answers_for(db, saved, user.id, tx.now)

  ended_absence_ids = db.just_ended(tx.now)
  db.record_reading(user.id, seen)
  if note is some(text) {
    notes.append(edit db, id, Note { author_id: user.id, at: tx.now, text })
  }

  handover = Handover {
    from_id: saved.owner_id,
    to_id,
    note_count: db.notes.count_under(id),
    ended_absence_ids,
  }

  append(edit db, id, Entry {
    author_id: user.id,
    at: tx.now,
    effect: :continues,
    text: none,
    handover,
  })

  db.conversations.put(id, Private(id, Conversation { ..saved, owner_id: to_id }))
}

export mutation mark_read(user: User, edit db: State, edit tx: Tx, shown: Seen<Progress>) {
  _ = access.open(db, access.viewer_for(db, user, tx.now), shown.value.id)
  db.record_reading(user.id, shown)
}

fn append(edit db: State, id: Str, take entry: Entry) {
  db.entries.insert((id, db.entries.count_under(id)), Private(id, entry))
}
