// The people whom the scenes share, and shorthand for what they do. A scene starts on Monday,
// March 1, 2027, just after 09:00 UTC.
import calls { Seen }
import time { Date }
import server/scenarios { TestClient, wait }
import ./absences { Booking, Plan }
import ./account { signed_in }
import ./conversation { Kind, Message, Progress, Subject }
import ./handback { Account }
import ./inbox { Inbox, Summary }
import ./people { invited }
import ./roles { Role }
import ./threads { Thread }
import ./notes

// ## People

pub data Actor { client: TestClient, id: Text }

fn actor(name: Str, role: Role) -> Actor {
  (client, id) = invited(name, role)
  Actor { client, id }
}

pub fn staff(name: Str) -> Actor { actor(name, :staff) }
pub fn colleague(name: Str) -> Actor { actor(name, :colleague) }

// Sue, who is there from the start, and is also the only admin.
pub fn supervisor() -> Actor {
  client = signed_in("sue")
  Actor { id: client.send(Server.account.me()).id, client }
}

// Ann, Bo and Cy, who are staff, Kim, who is a colleague, and Sue, who is the supervisor.
pub fn everyone() -> (Actor, Actor, Actor, Actor, Actor) {
  (staff("Ann"), staff("Bo"), staff("Cy"), colleague("Kim"), supervisor())
}

// Has Sue change their role.
pub fn Actor.becomes(self, role: Role) { signed_in("sue").send(Server.people.set_role(@id, role)) }

// ## Days and absences

pub fn march(day: Int) -> Date { Date.of(2027, 3, day) else panic("March has no such day") }

// Lets time pass until `offset` after the midnight, in UTC, that begins this day of March.
pub fn wait_until(day: Int, offset: Duration = 9h) {
  wait(march(day).start_of_day() + offset - Clock.now())
}

pub fn plan(first: Int, last: Int, stand_in_id: Text?) -> Plan {
  Plan { first_day: march(first), last_day: march(last), stand_in_id }
}

// Enters an absence for those days of March, and returns its id.
pub fn Actor.goes_away(self, first: Int, last: Int, stand_in_id: Text?) -> Text {
  @client.send(Server.absences.add(@id, plan(first, last, stand_in_id)))
}

pub fn Actor.bookings(self) -> List<Booking> {
  @client.send(Server.absences.schedule(@id)).absences.map(it => it.booking)
}

pub fn Actor.account(self, absence_id: Str) -> Account {
  @client.send(Server.handback.account(absence_id))
}

// Each item of an account, as in "VPN: still_open".
pub fn outcomes(full: Account) -> List<Text> {
  full.items.map(it => "{it.subject}: {it.outcome.name}")
}

// ## Conversations

// Starts a conversation, and returns its id.
pub fn Actor.asks(self, owner: Actor, subject: Subject, kind: Kind = :work) -> Text {
  @client.send(Server.threads.start(owner.id, kind, subject, "About {subject}"))
}

pub fn Actor.reads(self, id: Str) -> Thread { @client.send(Server.threads.show(id)) }

pub fn Actor.marks_read(self, id: Str) {
  @client.send(Server.threads.mark_read(Seen.of(@reads(id).progress)))
}

pub fn Actor.replies(self, id: Str, text: Message) { @client.send(Server.threads.reply(id, text)) }

pub fn Actor.leaves_note(self, id: Str, text: Message) { @client.send(Server.notes.add(id, text)) }

pub fn Actor.settles(self, id: Str, text: Message? = none) {
  @client.send(Server.threads.settle(Seen.of(@reads(id).progress), text))
}

pub fn Actor.hands(self, id: Str, to: Actor, note: Message? = none) {
  @client.send(Server.threads.hand_over(Seen.of(@reads(id).progress), to.id, note))
}

// Expects the server to act as if there were no such conversation.
pub fn Actor.expect_shut_out(self, id: Str) {
  expect @reads(id) fails e and e.kind is :not_found
  expect @replies(id, "Let me in.") fails e and e.kind is :not_found
  expect @leaves_note(id, "Psst") fails e and e.kind is :not_found
  shown = Seen.of(Progress { id, entry_count: 1 })
  for call in [
    Server.threads.mark_read(shown),
    Server.threads.settle(shown, none),
    Server.threads.hand_over(shown, "anyone", none),
  ] {
    expect @client.send(call) fails e and e.kind is :not_found
  }
}

// ## Lists

pub fn Actor.inbox(self) -> Inbox { @client.send(Server.inbox.open()) }

pub fn subjects(listed: [Summary]) -> List<Text> { listed.map(it => it.subject) }

// The open work that they have for others, as in "Ann: VPN".
pub fn Actor.covered(self) -> List<Text> {
  @inbox().covers
    .flat_map(cover => cover.conversations.map(it => "{cover.owner.name}: {it.subject}"))
}
