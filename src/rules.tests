// These tests break each rule on purpose. The mutations never do, so nothing else would notice if
// one were weakened or removed.
import ./conversation { Effect, Entry, Handover, Kind, Note }
import ./cover { Absence }
import ./state { Person, put_read_count, supervised_by }

const now = Moment.from_ms(1_800_000_000_000)

// Sue is an admin and the supervisor. Ann, Bo and Cy are staff, and Kim is a colleague. Ann is
// away with Bo standing in, and has been away once before. Kim has a conversation of each kind
// with her, whose id is the kind's name.
fn sample() -> State {
  var db = supervised_by("sue")
  db.people.put("sue", Person { name: "Sue", role: :admin })
  for id in ["ann", "bo", "cy"] { db.people.put(id, Person { name: "Someone", role: :staff }) }
  db.people.put("kim", Person { name: "Kim" })
  db.absences.put("past", anns_absence(-9h, -5h))
  db.absences.put("current", anns_absence(-1h, 1h))
  for kind in Kind.all { begin(edit db, kind.name, kims_request(kind)) }

  db
}

fn after_ann_left() -> State {
  var db = sample()
  db.people.put("ann", Person { name: "Ann" })
  db
}

fn kims_request(kind: Kind) -> Conversation {
  Conversation { requester_id: "kim", owner_id: "ann", kind, subject: "Help" }
}

fn put(edit db: State, id: Str, saved: Conversation) {
  db.conversations.put(id, Private(id, saved))
}

fn begin(edit db: State, id: Str, saved: Conversation) {
  put(edit db, id, saved)
  write(edit db, id, saved.requester_id, position: 0)
}

fn write(
  edit db: State,
  id: Str,
  author_id: Str,
  position: Int = 1,
  effect: Effect = :continues,
  at: Moment = now,
) {
  db.entries.put((id, position), Private(id, Entry { author_id, at, effect, text: "Hi" }))
}

fn leave_note(edit db: State, id: Str, author_id: Str, position: Int = 0, at: Moment = now) {
  db.notes.put((id, position), Private(id, Note { author_id, at, text: "Psst" }))
}

fn settle(edit db: State, kind: Kind, by_id: Str, at: Moment = now) {
  put_read_count(edit db, by_id, kind.name, 1)
  write(edit db, kind.name, by_id, effect: :settles, at: at)
  put(edit db, kind.name, Conversation { ..kims_request(kind), settled: Settlement { by_id, at } })
}

fn anns_absence(starts_in: Duration, ends_in: Duration) -> Absence {
  Absence { person_id: "ann", starts: now + starts_in, ends: now + ends_in, stand_in_id: "bo" }
}

fn early_return() -> Absence { Absence { ..anns_absence(-1h, 0h), is_ended_early: true } }

// Returns the name of the rule that this edit of the sample breaks, or "" if it's allowed.
fn broken_by(user_id: Str, at: Moment = now, make_edit: fn(edit State)) -> Text {
  broken_in(sample(), user_id, at: at, make_edit)
}

fn broken_in(before: State, user_id: Str, at: Moment = now, make_edit: fn(edit State)) -> Text {
  role = before.people.get(user_id)?.role else :colleague
  var after = copy before, tx = saved_state.fake_tx(user_id, at, role.rank())
  make_edit(edit after)
  saved_state.run_rules(before, after, edit tx)
  if tx.broken_rule is some(rule) { "{rule.text()}" } else { "" }
}

// ## People

test "only an admin changes someone else" {
  renamed = Person { name: "Kimberly" }
  expect broken_by(each("kim", "sue"), db => db.people.put("kim", renamed)) == ""
  expect broken_by("ann", db => db.people.put("kim", renamed))
    == "only an admin changes someone else"
}

test "nobody changes their own role" {
  promoted = Person { name: "Kim", role: :staff }
  expect broken_by("kim", db => db.people.put("kim", promoted)) == "nobody changes their own role"
}

test "nobody joins the team by themselves" {
  expect broken_by("lee", db => db.people.put("lee", Person { name: "Lee" })) == ""
  hired = Person { name: "Lee", role: each(:staff, :admin) }
  expect broken_by("sue", db => db.people.put("lee", hired)) == ""
  expect broken_by("lee", db => db.people.put("lee", hired))
    == "nobody joins the team by themselves"
}

test "nobody who has joined is removed" {
  rule = "nobody who has joined is removed"
  expect broken_by("sue", db => db.people.remove("ann")) == rule
  expect broken_by("sue", db => db.people.put("ann", Person { name: "Ann", is_invited: true }))
    == rule
}

test "nobody is given a name that could disguise an address" {
  disguised = Person { name: "Kim (sue@example.com)" }
  expect broken_by("sue", db => db.people.put(each("kim", "lee"), disguised))
    == "nobody is given a name that could disguise an address"

  var earlier = sample()
  earlier.people.put("kim", disguised)
  expect broken_in(earlier, "sue", db => db.people.put("kim", Person { ..disguised, role: :staff }))
    == ""
}

test "only an admin appoints the supervisor" {
  expect broken_by("sue", db => { db.supervisor_id = "ann" }) == ""
  expect broken_by("ann", db => { db.supervisor_id = "ann" })
    == "only an admin appoints the supervisor"
}

test "a team never loses its supervisor" {
  rule = "a team never loses its supervisor"
  disabled = Person { name: "Sue", role: :admin, is_disabled: true }
  expect broken_by("sue", db => { db.supervisor_id = "kim" }) == rule
  expect broken_by("sue", db => db.people.put("sue", disabled)) == rule
  expect broken_by("sue", db => db.people.remove("sue")) == rule
}

// ## Absences

test "only the person or the supervisor changes an absence" {
  rule = "only the person or the supervisor changes an absence"
  expect broken_by(each("ann", "sue"), db => db.absences.put("next", anns_absence(1h, 3h))) == ""
  expect broken_by("bo", db => db.absences.put("next", anns_absence(2h, 3h))) == rule
  expect broken_by("bo", db => db.absences.put("current", anns_absence(-1h, 3h))) == rule
  given_away = Absence { ..anns_absence(-1h, 1h), person_id: "cy" }
  expect broken_by("ann", db => db.absences.put("current", given_away)) == rule
}

test "time that has passed isn't rewritten" {
  rule = "time that has passed isn't rewritten"
  expect broken_by("ann", db => db.absences.put("current", early_return())) == ""
  expect broken_by("ann", db => db.absences.put("current", anns_absence(-1h, -1m))) == rule
  expect broken_by("ann", db => db.absences.put("current", anns_absence(0h, 1h))) == rule
  expect broken_by("ann", db => db.absences.put("past", anns_absence(-9h, -4h))) == rule
  expect broken_by("ann", db => db.absences.put("forgotten", anns_absence(-3h, -2h))) == rule
  expect broken_by("ann", db => db.absences.remove("current")) == rule
}

test "an early return is final, whatever the clock says" {
  rule = "an early return is final, whatever the clock says"
  expect broken_by("ann", db => db.absences.put("current", anns_absence(-1h, 0h))) == rule
  for (id, absence) in [("current", anns_absence(-1h, 1h)), ("next", anns_absence(2h, 3h))] {
    expect broken_by("ann", db => db.absences.put(id, Absence { ..absence, is_ended_early: true }))
      == rule
  }

  var back = sample()
  back.absences.put("current", early_return())
  for revived in [anns_absence(-1h, 0h), Absence { ..early_return(), ends: now + 1h }] {
    expect broken_in(back, "ann", at: now - 30m, db => db.absences.put("current", revived)) == rule
  }

  expect broken_in(back, "ann", at: now - 2h, db => db.absences.remove("current")) == rule
}

test "nobody has two absences at once" {
  expect broken_by("ann", db => db.absences.put("next", anns_absence(59m, 3h)))
    == "nobody has two absences at once"
}

test "only the person who is back puts their account away" {
  rule = "only the person who is back puts their account away"
  for (user_id, id, broken) in [
    ("ann", "past", ""),
    ("sue", "past", rule),
    ("ann", "current", rule),
  ] {
    expect broken_by(user_id, db => {
      _ = db.absences.update(id, it => { it.is_reviewed = true })
    }) == broken
  }

  expect broken_in(after_ann_left(), "ann", db => {
    _ = db.absences.update("past", it => { it.is_reviewed = true })
  }) == rule
}

// ## Starting and handing over

test "a conversation keeps its asker and its kind" {
  rule = "a conversation keeps its asker and its kind"
  expect broken_by("kim", db => begin(edit db, "new", kims_request(:work))) == ""
  expect broken_by("bo", db => begin(edit db, "new", kims_request(:work))) == rule
  expect broken_by("kim", db => put(edit db, "personal", kims_request(:work))) == rule
  expect broken_by("kim", db => db.conversations.remove("work")) == rule
  taken_over = Conversation { ..kims_request(:work), requester_id: "bo" }
  expect broken_by("bo", db => put(edit db, "work", taken_over)) == rule
}

fn write_line(edit db: State, id: Str, author_id: Str, handover: Handover) {
  position = db.entries.count_under(id)
  put_read_count(edit db, author_id, id, position)
  line = Entry { author_id, at: now, effect: :continues, text: none, handover }
  db.entries.put((id, position), Private(id, line))
}

fn hand_over(edit db: State, by_id: Str, to_id: Str, kind: Kind = :work) {
  note_count = db.notes.count_under(kind.name)
  write_line(edit db, kind.name, by_id, Handover { from_id: "ann", to_id, note_count })
  put(edit db, kind.name, Conversation { ..kims_request(kind), owner_id: to_id })
}

test "a conversation changes hands just as a handover's line says" {
  rule = "a conversation changes hands just as a handover's line says"
  (to_cy, cys) = (
    Handover { from_id: "ann", to_id: "cy", note_count: 0 },
    Conversation { ..kims_request(:work), owner_id: "cy" },
  )

  expect broken_by("bo", db => put(edit db, "work", cys)) == rule
  expect broken_by("bo", db => write_line(edit db, "work", "bo", to_cy)) == rule
  for (line, broken) in [
    (copy to_cy, ""),
    (Handover { ..to_cy, from_id: "bo" }, rule),
    (Handover { ..to_cy, to_id: "sue" }, rule),
    (Handover { ..to_cy, note_count: 1 }, rule),
    (Handover { ..to_cy, ended_absence_ids: ["current"] }, rule),
  ] {
    expect broken_by("bo", db => {
      write_line(edit db, "work", "bo", line)
      put(edit db, "work", cys)
    }) == broken
  }

  expect broken_by("bo", db => {
    hand_over(edit db, "bo", "cy")
    write(edit db, "work", "bo", position: 2)
  }) == rule

  var back = sample()
  back.absences.put("current", early_return())
  expect broken_in(back, "ann", db => hand_over(edit db, "ann", "cy")) == rule
}

test "only open work is handed over, by someone who answers for it, to another on the team" {
  rule = "only open work is handed over, by someone who answers for it, to another on the team"
  for (by_id, to_id) in [("ann", "bo"), ("ann", "cy"), ("bo", "cy")] {
    expect broken_by(by_id, db => {
      leave_note(edit db, "work", by_id)
      hand_over(edit db, by_id, to_id)
    }) == ""
  }

  for (by_id, to_id) in [("kim", "cy"), ("sue", "cy"), ("bo", "bo"), ("bo", "ann"), ("bo", "lee")] {
    expect broken_by(by_id, db => hand_over(edit db, by_id, to_id)) == rule
  }

  expect broken_by("ann", db => hand_over(edit db, "ann", "cy", kind: :personal)) == rule
  expect broken_in(settled_by("ann"), "ann", db => hand_over(edit db, "ann", "cy")) == rule
}

test "after a handover, the former owner and their stand-in write nothing" {
  var db = sample()
  hand_over(edit db, "ann", "cy")
  expect broken_in(db, "cy", it => write(edit it, "work", "cy", position: 2)) == ""
  for id in ["ann", "bo"] {
    expect broken_in(db, id, it => write(edit it, "work", id, position: 2))
      == "only its two people or today's stand-in write in a conversation"
    expect broken_in(db, id, it => leave_note(edit it, "work", id))
      == "only the owner or today's stand-in leaves a note"
  }
}

test "a conversation is started with someone on the team" {
  misdirected = Conversation {
    ..kims_request(:work),
    requester_id: "bo",
    owner_id: each("kim", "nobody"),
  }

  expect broken_by("bo", db => begin(edit db, "new", misdirected))
    == "a conversation is started with someone on the team"
}

// ## Writing and settling

test "only the owner or whoever is responsible settles" {
  rule = "only the owner or whoever is responsible settles"
  for id in ["ann", "bo"] { expect broken_by(id, db => settle(edit db, :work, id)) == "" }
  for id in ["kim", "sue"] {
    expect broken_by(id, db => settle(edit db, :work, id)) == rule
  }

  expect broken_by("bo", db => settle(edit db, :work, "ann")) == rule
  expect broken_by("bo", db => settle(edit db, :personal, "bo")) == rule
  expect broken_by("bo", at: now + 1h, db => settle(edit db, :work, "bo")) == rule
}

test "only its two people or today's stand-in write in a conversation" {
  rule = "only its two people or today's stand-in write in a conversation"
  for id in ["kim", "ann", "bo"] { expect broken_by(id, db => write(edit db, "work", id)) == "" }
  for id in ["cy", "sue"] {
    expect broken_by(id, db => write(edit db, "work", id)) == rule
  }

  expect broken_by("bo", db => write(edit db, "work", "ann")) == rule
  expect broken_by("bo", db => write(edit db, "personal", "bo")) == rule
  expect broken_by("bo", at: now + 1h, db => write(edit db, "work", "bo")) == rule
}

test "only the owner or today's stand-in leaves a note" {
  for id in ["ann", "bo", "kim", "sue"] {
    rule = if id is "ann" | "bo" { "" } else { "only the owner or today's stand-in leaves a note" }
    expect broken_by(id, db => leave_note(edit db, "work", id)) == rule
  }
}

fn settled_by(by_id: Str, at: Moment = now, kind: Kind = :work) -> State {
  var db = sample()
  settle(edit db, kind, by_id, at: at)
  db
}

// Returns the rule that's broken if this user reopens the conversation.
fn reopening(before: State, user_id: Str, at: Moment = now, kind: Kind = :work) -> Text {
  broken_in(before, user_id, at: at, db => {
    write(edit db, kind.name, user_id, position: 2, effect: :reopens, at: at)
    put(edit db, kind.name, kims_request(kind))
  })
}

const reopening_rule =
  "only its two people, or the stand-in who settled it in this cover, reopen a conversation"

test "only its two people, or the stand-in who settled it in this cover, reopen a conversation" {
  for id in ["kim", "ann", "bo"] { expect reopening(settled_by("bo"), id) == "" }
  for id in ["cy", "sue"] { expect reopening(settled_by("bo"), id) == reopening_rule }
  expect reopening(settled_by("ann"), "bo") == reopening_rule
  expect reopening(settled_by("ann", kind: :personal), "bo", kind: :personal) == reopening_rule
  expect reopening(settled_by("cy"), "cy") == reopening_rule
  expect reopening(settled_by("bo", at: now - 6h), "bo") == reopening_rule
  expect reopening(settled_by("bo"), "bo", at: now + 1h) == reopening_rule
}

test "the supervisor reopens what they settled for a leaver, unless an absence handed it back" {
  for (ago, rule) in [(6h, reopening_rule), (5h, reopening_rule), (4h, "")] {
    var db = settled_by("sue", at: now - ago)
    db.people.put("ann", Person { name: "Ann" })
    expect reopening(db, "sue") == rule
  }
}

test "a stand-in adds nothing to the owner's archive" {
  rule = "a stand-in adds nothing to the owner's archive"
  expect broken_in(settled_by("bo"), "bo", db => leave_note(edit db, "work", "bo")) == ""
  for archive in [settled_by("ann"), settled_by("bo", at: now - 6h)] {
    expect broken_in(archive, "bo", db => leave_note(edit db, "work", "bo")) == rule
    expect broken_in(archive, "bo", db => write(edit db, "work", "bo", position: 2)) == rule
  }
}

test "someone who is off the team changes no work but their own requests" {
  (rule, left) =
    ("someone who is off the team changes no work but their own requests", after_ann_left())
  for (kind, broken) in [(Kind.work, rule), (Kind.personal, "")] {
    expect broken_in(left, "ann", db => write(edit db, kind.name, "ann")) == broken
    expect broken_in(left, "ann", db => settle(edit db, kind, "ann")) == broken
    expect broken_in(left, "ann", db => put_read_count(edit db, "ann", kind.name, 1)) == broken
    expect broken_in(left, "kim", db => write(edit db, kind.name, "kim")) == ""
  }

  expect broken_in(left, "ann", db => leave_note(edit db, "work", "ann")) == rule
}

test "nothing that was said is changed" {
  rule = "nothing that was said is changed"
  expect broken_by("ann", db => write(edit db, "work", "ann", position: 0)) == rule
  expect broken_by("kim", db => db.entries.remove(("work", 0))) == rule
}

// ## Reading

test "nobody settles or hands over with a message unread" {
  is_settling = each(true, false)
  expect broken_by("ann", db => {
    if is_settling { settle(edit db, :work, "ann") } else { hand_over(edit db, "ann", "cy") }
    put_read_count(edit db, "ann", "work", 0)
  }) == "nobody settles or hands over with a message unread"
}

test "people only mark as read what's there, and only for themselves" {
  rule = "people only mark as read what's there, and only for themselves"
  expect broken_by("ann", db => put_read_count(edit db, "ann", "work", 1)) == ""
  expect broken_by("ann", db => put_read_count(edit db, "ann", "work", 2)) == rule
  expect broken_by("kim", db => put_read_count(edit db, "ann", "work", 1)) == rule
}

// ## History

test "what's written is dated when it's saved" {
  (rule, at) = ("what's written is dated when it's saved", now + each(-48h, -1ms, 1ms))
  expect broken_by("ann", db => write(edit db, "work", "ann", at: at)) == rule
  expect broken_by("ann", db => leave_note(edit db, "work", "ann", at: at)) == rule
  expect broken_by("ann", db => settle(edit db, :work, "ann", at: at)) == rule
}

test "an entry reopens a conversation just if that was settled" {
  rule = "an entry reopens a conversation just if that was settled"
  expect broken_by("kim", db => write(edit db, "work", "kim", effect: :reopens)) == rule
  expect broken_in(settled_by("ann"), "kim", db => {
    write(edit db, "work", "kim", position: 2)
    put(edit db, "work", kims_request(:work))
  }) == rule
}

test "entries and notes are numbered without gaps" {
  (rule, position) = ("entries and notes are numbered without gaps", each(-1, 2))
  expect broken_by("ann", db => write(edit db, "work", "ann", position: position)) == rule
  expect broken_by("ann", db => leave_note(edit db, "work", "ann", position: position)) == rule
}

test "a conversation is settled or open as its last entry says" {
  rule = "a conversation is settled or open as its last entry says"
  backdated = Conversation {
    ..kims_request(:work),
    settled: Settlement { by_id: "ann", at: now - 48h },
  }

  expect broken_by("ann", db => put(edit db, "work", backdated)) == rule
  expect broken_in(settled_by("ann"), "ann", db => put(edit db, "work", backdated)) == rule
  expect broken_in(settled_by("bo", at: now - 48h), "ann", db => put(edit db, "work", backdated))
    == rule
  expect broken_in(settled_by("ann"), "kim", db => put(edit db, "work", kims_request(:work)))
    == rule
  expect broken_in(settled_by("ann"), "kim", db => {
    write(edit db, "work", "kim", position: 2, effect: :reopens)
  }) == rule

  expect broken_by("kim", db => put(edit db, "empty", kims_request(:work))) == rule
}

// ## The daily allowance

test "a colleague writes no more than a day's allowance" {
  var db = sample()  // Kim has two messages there.
  for position in 1..298 { write(edit db, "work", "kim", position: position) }
  expect broken_in(db, "kim", it => write(edit it, "personal", "kim")) == ""

  write(edit db, "work", "kim", position: 298)
  settled: Settlement? = each(none, some(Settlement { by_id: "ann", at: now }))
  put(edit db, "work", Conversation { ..kims_request(:work), settled })
  expect broken_in(db, "kim", it => write(edit it, "personal", "kim")).contains("in a day")
  tomorrow = now + 24h
  expect broken_in(db, "kim", at: tomorrow, it => write(edit it, "personal", "kim", at: tomorrow))
    == ""
}

test "a handover's line isn't counted in the allowance" {
  var db = after_ann_left()
  for position in 1..300 { write(edit db, "work", "ann", position: position) }
  hand_over(edit db, "ann", "cy")
  expect broken_in(db, "ann", it => write(edit it, "personal", "ann")) == ""
  write(edit db, "personal", "ann")
  expect broken_in(db, "ann", it => write(edit it, "personal", "ann", position: 2))
    .contains("in a day")
}
