// The lists of conversations that a person sees.
import text_search
import server/backend { Now, ServerZone, User }
import ./access { Opened, Viewer }
import ./conversation { Kind }
import ./cover { Rota }
import ./promises
import ./routing { Availability, HandoverLine, Named, Route }
import ./state { State }
import ./waits

pub data Summary {
  key id: Text,
  subject: Text,
  kind: Kind,
  requester: Named,
  owner: Named,
  responsible: Named?,
  is_held: Bool,
  is_settled: Bool,
  is_unread: Bool,
  preview: Text,
  handover: HandoverLine?,  // If that's the last entry, it takes the preview's place.
  changed_at: Moment,
  days_waiting: Int = 0,  // Only the inbox says, and not Sent, Settled or a search.
}

// The work that the user has on someone else's behalf.
pub data Cover {
  owner: Named,
  route: Route,
  owner_is: Availability,
  briefing: Text,
  conversations: List<Summary>,
}

// The user's open conversations. `sent` also has those that were settled lately and are unread, or
// else an answer would vanish from the list just as it came.
pub data Inbox { own: List<Summary>, covers: List<Cover>, sent: List<Summary> }

pub data Found { conversations: List<Summary>, has_more: Bool }

// Each word is looked for in every message, so their number has to be small.
pub type Words = Text where it.char_count() <= 200, "Search for up to 200 characters."

const preview_bytes = 160
const unread_answers_stay = 24h * 30

export query open(user: User, db: State, now: Now, zone: ServerZone) -> Inbox {
  spec rota = db.rota(now)
  claim succeeds
  claim if succeeds {
    are_readable(db, rota, result.own + result.sent, user.id, now)
  }

  // A cover has the owner's briefing, so it's only for the person at whom their chain ends.
  claim if succeeds {
    every it in result.covers {
      rota.chain(it.owner.id, now).responsible_id == user.id
        and are_readable(db, rota, it.conversations, user.id, now)
    }
  }

  // That briefing is from the absence that they're covering, and no other.
  claim if succeeds {
    every it in result.covers {
      it.briefing == "" or rota.absences.any(away => {
        away.person_id == it.owner.id and away.includes(now) and away.briefing == it.briefing
      })
    }
  }

  // No open work is missing from the inbox of the person who is responsible for it.
  claim if succeeds {
    every id: Text {
      if promises.open_work_owner(db, id) is some(owner_id)
          and db.people.has(owner_id)
          and db.is_on_team(user.id)
          and rota.chain(owner_id, now).responsible_id == user.id {
        lists(result.own, id) or result.covers.any(it => lists(it.conversations, id))
      }
    }
  }

  // Each conversation there has its own wait, and none that's in Sent has one.
  claim if succeeds {
    have_waits(db, result.own, now) and have_no_waits(result.sent)
  }

  claim if succeeds and db.is_on_team(user.id) {
    every it in result.covers { have_waits(db, it.conversations, now) }
  }

  viewer = access.viewer_for(db, user, now)
  mine = summaries(db, viewer, db.open_for(user.id))
  Inbox {
    own: with_waits(db, viewer, mine.filter(it => it.owner.id == user.id)),
    covers: covers(db, viewer, zone),
    sent: unread_answers(db, viewer) + mine.filter(it => it.requester.id == user.id),
  }
}

fn unread_answers(db: State, viewer: Viewer) -> List<Summary> {
  ids = db.settled_since(viewer.id, viewer.now - unread_answers_stay)
  summaries(db, viewer, ids).filter(it => it.requester.id == viewer.id and it.is_unread)
}

// The `count` conversations that were settled last.
export query settled(user: User, db: State, now: Now, count: u16) -> Found {
  claim succeeds and are_readable(db, db.rota(now), result.conversations, user.id, now)
  claim succeeds and have_no_waits(result.conversations)

  viewer = access.viewer_for(db, user, now)
  var found = Found { conversations: [], has_more: false }
  for row in db.settled_for(user.id).reversed() {
    opened = access.try_open(db, viewer, row.key()) else continue
    if found.conversations.size == count { return Found { ..found, has_more: true } }
    found.conversations.push(summary(db, viewer, opened))
  }

  found
}

// The latest `count` conversations that have every word, in their subject, names or messages.
export query search(user: User, db: State, now: Now, words: Words, count: u16) -> Found {
  claim succeeds and are_readable(db, db.rota(now), result.conversations, user.id, now)
  claim succeeds and have_no_waits(result.conversations)

  viewer = access.viewer_for(db, user, now)
  var ids = db.open_for(user.id) + db.settled_for(user.id).keys()
  for owner_id in covered_ids(db, viewer) { ids += db.open_work_of(owner_id) }

  wanted = text_search.fold(words)
  var matches = List<Text>()
  for id in Set.of(ids) {
    if access.try_open(db, viewer, id) is some(opened) and has_words(db, opened, wanted) {
      matches.push(id)
    }
  }

  var conversations = summaries(db, viewer, matches)
  conversations.truncate(min(Int(count), conversations.size))
  Found { conversations, has_more: matches.size > count }
}

fn has_words(db: State, opened: Opened, folded_words: Str) -> Bool {
  saved = opened.conversation
  var text = "{saved.subject} {db.name_of(saved.requester_id)} {db.name_of(saved.owner_id)}"
  for entry in opened.entries(db) { text += " {entry.text else ""}" }
  folded = text_search.fold(text)
  folded_words.split(' ').all(word => folded.contains(word))
}

// The others whose work is with the viewer. They're away, or have left the team with work open.
fn covered_ids(db: State, viewer: Viewer) -> List<Text> {
  db.owner_ids()
    .filter(id => id != viewer.id and viewer.rota.chain(id, viewer.now).responsible_id == viewer.id)
}

fn covers(db: State, viewer: Viewer, zone: ServerZone) -> List<Cover> {
  claim every id: Text {
    if promises.open_work_owner(db, id) is some(owner_id)
        and db.people.has(owner_id)
        and owner_id != viewer.id
        and db.is_on_team(viewer.id)
        and viewer.rota.chain(owner_id, viewer.now).responsible_id == viewer.id {
      result.any(it => lists(it.conversations, id))
    }
  }

  claim if db.is_on_team(viewer.id) {
    every it in result { have_waits(db, it.conversations, viewer.now) }
  }

  claim every it in result {
    viewer.rota.chain(it.owner.id, viewer.now).responsible_id == viewer.id
      and are_readable(db, viewer.rota, it.conversations, viewer.id, viewer.now)
      and it.briefing == (viewer.rota.absence_of(it.owner.id, viewer.now)?.briefing else "")
  }

  covered_ids(db, viewer).map(id => Cover {
    owner: routing.named(db, id),
    route: routing.route(db, viewer.rota.chain(id, viewer.now)),
    owner_is: routing.availability(viewer.rota, id, viewer.now, zone),
    briefing: viewer.rota.absence_of(id, viewer.now)?.briefing else "",
    conversations: with_waits(db, viewer, summaries(db, viewer, db.open_work_of(id))),
  })
}

fn with_waits(db: State, viewer: Viewer, listed: [Summary]) -> List<Summary> {
  claim every it in listed { lists(result, it.id) }
  claim every it in result { lists(listed, it.id) }
  claim every it in result {
    if promises.may_know_wait(db, it.id, viewer.id) {
      promises.is_wait(db, it.id, viewer.now, it.days_waiting)
    }
  }

  listed.map(it => Summary { ..it, days_waiting: waits.days_waiting(db, viewer, it.id) })
}

// Leaves out any that the viewer may not see, and puts the latest first.
fn summaries(db: State, viewer: Viewer, ids: [Text]) -> List<Summary> {
  claim are_readable(db, viewer.rota, result, viewer.id, viewer.now)
  claim every it in result { promises.conversation(db, it.id)?.owner_id == it.owner.id }
  claim have_no_waits(result)
  claim every id in ids {
    if promises.may_open(db, viewer.rota, id, viewer.id, viewer.now) { lists(result, id) }
  }

  var listed = List<Summary>()
  for done, id in ids {
    invariant every it in listed { promises.conversation(db, it.id)?.owner_id == it.owner.id }
    invariant every it in ids[..done] {
      if promises.may_open(db, viewer.rota, it, viewer.id, viewer.now) { lists(listed, it) }
    }

    if access.try_open(db, viewer, id) is some(opened) { listed.push(summary(db, viewer, opened)) }
  }

  listed.sorted_by(it => it.changed_at).reversed()
}

fn summary(db: State, viewer: Viewer, opened: Opened) -> Summary {
  claim result.id == opened.id and result.owner.id == opened.conversation.owner_id
  claim result.days_waiting == 0

  (saved, last) = (opened.conversation, opened.last_entry(db))
  read_count = db.read_count(viewer.id, opened.id)
  is_owner_away = viewer.rota.presence(saved.owner_id, viewer.now) is :away(_)
  Summary {
    id: opened.id,
    subject: saved.subject,
    kind: saved.kind,
    requester: routing.named(db, saved.requester_id),
    owner: routing.named(db, saved.owner_id),
    responsible: saved.responsible_id(viewer.rota, viewer.now).map(id => routing.named(db, id)),
    is_held: saved.kind is :personal and saved.settled is none and is_owner_away,
    is_settled: saved.settled is not none,
    is_unread: last.author_id != viewer.id and read_count < db.entries.count_under(opened.id),
    preview: (last.text else "").first_bytes(preview_bytes),
    handover: routing.handover_line(db, last),
    changed_at: last.at,
  }
}

spec fn lists(listed: [Summary], id: Str) -> Bool {
  any it in listed { it.id == id }
}

spec fn are_readable(db: State, rota: Rota, listed: [Summary], by_id: Str, now: Moment) -> Bool {
  every it in listed { promises.may_open(db, rota, it.id, by_id, now) }
}

spec fn have_waits(db: State, listed: [Summary], now: Moment) -> Bool {
  every it in listed { promises.is_wait(db, it.id, now, it.days_waiting) }
}

spec fn have_no_waits(listed: [Summary]) -> Bool {
  every it in listed { it.days_waiting == 0 }
}
