// Takes generated steps on the real server and in a plain model of NOTES.md, and compares what each
// person is then shown. The model shares no code with the server. It keeps who has what as that
// changes, where the server works it out afterward.
import server/scenarios { wait }
import ./absences
import ./conversation { Kind }
import ./handback { Account }
import ./inbox { Summary }
import ./main { play }
import ./office { Actor, colleague, march, plan, staff, supervisor, wait_until }
import ./team

// Sue is the supervisor, and Kim is a colleague.
table Name | shown: Str {
  ann      | "Ann"
  bo       | "Bo"
  cy       | "Cy"
  sue      | "Sue"
  kim      | "Kim"
}

type Few = Int where 0 <= it <= 2

// A step's `Few` counts back from the newest conversation, or else is a number of days.
type Step =
  | ask(from: Name, to: Name, kind: Kind)
  | reply(Name, Few)
  | settle(Name, Few)
  | holder_settles(Few)
  | hand(Name, Few, to: Name)
  | holder_hands(Few, to: Name)
  | book(Name, stand_in: Name?, days_ahead: Few, extra_days: Few)
  | come_back(Name)
  | leave_or_rejoin(Name)
  | next_day

type Steps = List<Step> where it.size <= 24

data Request {
  id: Text,
  from: Name,
  to: Name,
  kind: Kind,
  waiting_from: Int?,  // The day on which its wait began.
  is_open: Bool = true,
  kept_by: Name? = none,       // Who settled it for its owner, until that's handed back.
  is_inherited: Bool = false,  // Whether that was for a leaver, outside any absence.
}

type Stage = planned | under_way | over

data Leave {
  id: Text,
  who: Name,
  stand_in: Name?,
  first: Int,
  last: Int,
  stage: Stage = :planned,
  account: Map<Text, Text> = Map(),
  help: List<Text> = [],  // A line for each reply or settling by someone else.
}

data Office {
  actors: List<Actor>,
  team: List<Name> = [:ann, :bo, :cy, :sue],
  day: Int = 1,
  requests: List<Request> = [],
  leaves: List<Leave> = [],
}

// ## Who has what

fn Office.leave_of(self, who: Name) -> Leave? {
  @leaves.first_where(it => it.who == who and it.stage is :under_way)
}

fn Office.holder(self, owner: Name) -> Name {
  var who = owner
  for _ in Name.all {
    if not @team.has(who) { return :sue }
    leave = @leave_of(who) else return who
    who = leave.stand_in else return :sue
  }

  :sue
}

fn Office.has_work(self, who: Name, request: Request) -> Bool {
  request.kind is :work and @holder(request.to) == who
}

fn Office.sees(self, who: Name, request: Request) -> Bool {
  if who == request.from { return true }
  if who == request.to { return request.kind is :personal or @team.has(who) }
  is_kept = request.kept_by == who and not (request.is_inherited and @team.has(request.to))
  @has_work(who, request) and (request.is_open or is_kept)
}

// ## Taking a step in both

fn Office.actor(self, who: Name) -> read Actor { @actors[Int(who)] }

fn Office.take_step(edit self, step: Step) {
  newest = @requests.size - 1
  match step {
    :ask(from, to, kind) => {
      id = @actor(from).asks(@actor(to), "Help", kind) catch _ { "" }
      expect (id != "") == (from != to and @team.has(to))
      if id != "" {
        @requests.push(Request { id, from, to, kind, waiting_from: @day })
      }
    }
    :reply(who, back) => @reply(who, newest - back)
    :settle(who, back) => @settle(who, newest - back)
    :holder_settles(back) => @settle(@holder(@requests[newest - back].to), newest - back)
    :hand(who, back, to) => @hand(who, newest - back, to)
    :holder_hands(back, to) => @hand(@holder(@requests[newest - back].to), newest - back, to)
    :book(who, stand_in, ahead, extra) => @book(who, stand_in, @day + ahead, @day + ahead + extra)
    :come_back(who) => if @leave_of(who) is some(leave) {
      @actor(:sue).client.send(Server.absences.end_now(leave.id))
      @hand_back(who)
    }
    :leave_or_rejoin(who) => if who is not :sue {
      if @team.has(who) { @team.retain(it => it != who) } else { @team.push(who) }
      @actor(who).becomes(if @team.has(who) { :staff } else { :colleague })
    }
    :next_day => {
      for who in Name.all {
        if @leave_of(who)?.last == @day { @hand_back(who) }
      }

      // Each day's steps come later than the last's, so a wait is as long as its dates say.
      @day += 1
      wait_until(@day, 9h + 20m * @day)
    }
  }

  @keep_accounts()
  wait(1s)
}

fn Office.reply(edit self, who: Name, index: Int) {
  request = copy @requests[index]
  if not @sees(who, request) { return @actor(who).expect_shut_out(request.id) }
  @actor(who).replies(request.id, "More")
  if who != request.from { @credit(who, request, "replied") }
  waiting_from = if who == request.from { some(request.waiting_from else @day) } else { none }
  @requests[index] = Request { ..request, is_open: true, kept_by: none, waiting_from }
}

fn Office.settle(edit self, who: Name, index: Int) {
  request = copy @requests[index]
  if not @sees(who, request) { return @actor(who).expect_shut_out(request.id) }
  if not request.is_open or (who != request.to and not @has_work(who, request)) {
    expect @actor(who).settles(request.id) fails e and e.kind is :forbidden | :invalid
    return
  }

  @actor(who).settles(request.id)
  @credit(who, request, "settled")
  is_inherited = @leave_of(request.to) is none
  @requests[index] = Request {
    ..request,
    is_open: false,
    kept_by: who,
    is_inherited,
    waiting_from: none,
  }
}

fn Office.credit(edit self, who: Name, request: Request, deed: Str) {
  line = "{@actor(who).id} {deed}"
  for edit leave in @leaves {
    if leave.who == request.to and leave.who != who and leave.stage is :under_way {
      leave.help.push(line)
    }
  }
}

fn Office.hand(edit self, who: Name, index: Int, to: Name) {
  request = copy @requests[index]
  if not @sees(who, request) { return @actor(who).expect_shut_out(request.id) }
  may_hand =
    request.kind is :work and request.is_open and (who == request.to or @has_work(who, request))
  if not may_hand or not @team.has(to) or [who, request.from, request.to].has(to) {
    expect @actor(who).hands(request.id, @actor(to)) fails e and e.kind is :forbidden | :invalid
    return
  }

  @actor(who).hands(request.id, @actor(to))
  @requests[index].to = to
}

fn Office.book(edit self, who: Name, stand_in: Name?, first: Int, last: Int) {
  clashes = @leaves.any(
    it => it.who == who and it.stage is not :over and it.first <= last and first <= it.last
  )
  is_valid = @team.has(who) and stand_in != who and @team.has(stand_in else :sue) and not clashes
  id = @actor(who).goes_away(first, last, stand_in.map(it => copy @actor(it).id)) catch _ { "" }
  expect (id != "") == is_valid
  if is_valid { @leaves.push(Leave { id, who, stand_in, first, last }) }
}

fn Office.hand_back(edit self, who: Name) {
  for edit leave in @leaves {
    if leave.who == who and leave.stage is :under_way { leave.stage = :over }
  }

  for edit request in @requests {
    if request.to == who and not request.is_inherited { request.kept_by = none }
  }
}

fn Office.keep_accounts(edit self) {
  for edit leave in @leaves {
    if leave.stage is :planned and leave.first == @day { leave.stage = :under_way }
    if leave.stage is not :under_way { continue }
    for it in @requests {
      if it.to != leave.who and leave.account.has(it.id) { leave.account[it.id] = "handed_on" }
      if it.to != leave.who or not (it.is_open or leave.account.has(it.id)) { continue }
      leave.account[it.id] = if it.kind is :personal {
        "held"
      } else if it.is_open {
        "still_open"
      } else {
        "settled"
      }
    }
  }
}

// ## Comparing them

fn ids_of(listed: [Summary]) -> List<Text> { listed.map(it => it.id).sorted() }

fn Office.ids_where(self, is_wanted: fn(Request) -> Bool) -> List<Text> {
  @requests.filter(it => is_wanted(it)).map(it => it.id).sorted()
}

fn Office.days_waited(self, request: Request) -> Int { @day - (request.waiting_from else @day) }

fn Office.expect_same_lists(self, who: Name) {
  client = @actor(who).client
  open = client.send(Server.inbox.open())
  expect ids_of(open.own) == @ids_where(it => it.is_open and it.to == who and @sees(who, it))
  expect ids_of(open.sent.filter(it => not it.is_settled))
    == @ids_where(it => it.is_open and it.from == who)
  expect ids_of(open.covers.flat_map(it => it.conversations))
    == @ids_where(it => it.is_open and it.to != who and @has_work(who, it))
  settled = client.send(Server.inbox.settled(99)).conversations
  expect ids_of(settled) == @ids_where(it => not it.is_open and @sees(who, it))
  found = client.send(Server.inbox.search("help", 99)).conversations
  expect ids_of(found) == @ids_where(it => @sees(who, it))

  for listed in open.own + open.covers.flat_map(it => it.conversations) {
    request = @requests.first_where(it => it.id == listed.id) else never
    expect listed.days_waiting == @days_waited(request)
  }

  expect (open.sent + settled + found).all(it => it.days_waiting == 0)
}

fn Office.expect_same_longest_waits(self, who: Name) {
  members = @actor(who).client.send(Server.team.today())
  for owner in Name.all {
    owned = @requests.filter(it => it.to == owner and it.kind is :work)
    has_row = @team.has(owner) or owned.any(it => it.is_open)
    longest = owned.map(it => @days_waited(it)).max() else 0
    expect members.first_where(it => it.id == @actor(owner).id)?.longest_wait
      == if has_row { some(longest) } else { none }
  }
}

// How things will stand on a later day, if nobody changes their plans.
fn Office.on_day(self, day: Int) -> Office {
  var later = Office { ..self, day }
  for edit leave in later.leaves {
    if leave.stage is :over { continue }
    leave.stage = if leave.first <= day <= leave.last { :under_way } else { :planned }
  }

  later
}

// People are told only of work that an absence will bring them, and of all that they don't have
// today. A step books at most four days ahead.
fn Office.expect_same_notice(self, who: Name) {
  turns = @actor(who).client.send(Server.team.upcoming())
  for day in @day + 1..=@day + 5 {
    (later, date) = (@on_day(day), march(1).plus_days(day - 1) else never)
    for owner in Name.all {
      is_told =
        turns.any(it => it.owner == owner.shown and it.days.first <= date and date <= it.days.last)
      is_coming = @team.has(owner)
        and later.leave_of(owner) is not none
        and later.holder(owner) == who
        and later.leave_of(who) is none
      if is_told { expect is_coming }
      if is_coming and @holder(owner) != who { expect is_told }
    }
  }
}

fn Office.expect_same(self) {
  members = @actor(:sue).client.send(Server.team.today())
  for who in Name.all {
    @expect_same_lists(who)
    @expect_same_notice(who)
    if @team.has(who) { @expect_same_longest_waits(who) }
    load = members.first_where(it => it.id == @actor(who).id)?.responsible_for else 0
    expect load == @requests.count(it => it.is_open and @has_work(who, it))
  }

  for leave in @leaves.filter(it => it.stage is not :planned) {
    (client, opening) = (copy @actor(leave.who).client, Server.handback.account(leave.id))
    if not @team.has(leave.who) {
      expect client.send(opening) fails e and e.kind is :forbidden
      expect client.send(Server.handback.status()) is :here(none)
      continue
    }

    Account { items, helpers, .. } = client.send(opening)
    expect items.map(it => "{it.id} {it.outcome.name}").sorted()
      == leave.account.map((id, outcome) => "{id} {outcome}").sorted()
    expect helpers
        .flat_map(
          it => List.filled(it.replies, "{it.id} replied")
            + List.filled(it.settled, "{it.id} settled")
        )
        .sorted()
      == leave.help.sorted()
    for item in items {
      request = @requests.first_where(it => it.id == item.id) else never
      expect item.is_settled_now
        == if @sees(leave.who, request) { some(not request.is_open) } else { none }
      expect item.is_handed_on_since == (request.to != leave.who and item.outcome is not :handed_on)
    }
  }
}

// Ann begins with conversations and a stand-in, so that few steps are needed to reach a handback.
fn compare(steps: List<Step>) {
  opening: List<Step> = [
    :ask(:kim, :ann, :personal), :ask(:bo, :ann, :work), :ask(:kim, :ann, :work),
    :book(:ann, :bo, 0, 0),
  ]
  play(() => {
    var model = Office {
      actors: [staff("Ann"), staff("Bo"), staff("Cy"), supervisor(), colleague("Kim")],
    }

    for step in opening + steps {
      model.take_step(step)
      model.expect_same()
    }
  })
}

test "the server agrees with a plain model" (steps: Steps) with scenarios {
  set_time_limit(10m)
  compare(steps)
}

test "they agree as an owner leaves, rejoins and is away again" with scenarios {
  compare([
    :book(:bo, :ann, 0, 0), :holder_settles(0), :book(:ann, :cy, 2, 0), :next_day,
    :leave_or_rejoin(:ann), :holder_settles(1), :reply(:sue, 0), :next_day,
    :reply(:kim, 0), :holder_settles(0), :next_day,
    :leave_or_rejoin(:ann), :book(:ann, none, 0, 1), :reply(:sue, 1), :reply(:bo, 1),
    :come_back(:ann),
  ])
}

test "they agree as work is handed on, back, to someone who is away and from a leaver"
    with scenarios {
  set_time_limit(2m)
  compare([
    :book(:cy, :ann, 0, 1), :reply(:bo, 0), :holder_hands(0, :cy), :holder_hands(1, :sue),
    :holder_settles(0), :reply(:sue, 1), :hand(:sue, 1, :ann), :holder_hands(2, :cy), :next_day,
    :reply(:kim, 0), :reply(:ann, 0), :hand(:ann, 1, :cy), :holder_settles(1), :next_day,
    :hand(:cy, 0, :ann), :leave_or_rejoin(:ann), :holder_hands(0, :sue), :holder_hands(0, :bo),
    :leave_or_rejoin(:ann), :holder_settles(0),
  ])
}

test "they agree as requests are chased, answered, settled by their asker and handed on"
    with scenarios {
  set_time_limit(2m)
  compare([
    :ask(:cy, :ann, :personal), :book(:ann, :bo, 1, 2), :next_day,
    :reply(:kim, 1), :reply(:bo, 2), :next_day,
    :reply(:bo, 1), :holder_settles(2), :reply(:bo, 2), :reply(:kim, 1), :next_day,
    :holder_hands(2, :cy), :holder_hands(1, :sue), :next_day,
    :leave_or_rejoin(:cy), :reply(:ann, 0), :next_day, :reply(:sue, 2),
  ])
}

test "they agree that a personal conversation's wait gives a leaver no row" with scenarios {
  compare([:leave_or_rejoin(:kim), :ask(:ann, :kim, :personal), :next_day, :leave_or_rejoin(:kim)])
}
