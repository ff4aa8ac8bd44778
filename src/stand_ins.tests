// What a stand-in can and can't do as absences begin, change and end.
import calls { Edit, Seen }
import tasks
import server/scenarios { anonymous, kill, start }
import ./absences
import ./handback
import ./inbox
import ./main { play }
import ./office { Actor, colleague, plan, staff, supervisor, wait_until }
import ./people
import ./threads
import ./notes

with scenarios

test "work moves along the chain day by day, and is with one stand-in at a time" {
  play(() => {
    (ann, bo, cy, kim, sue) =
      (staff("Ann"), staff("Bo"), staff("Cy"), colleague("Kim"), supervisor())
    (work, personal) = (kim.asks(ann, "Printer"), kim.asks(ann, "Lunch", :personal))
    _ = (ann.goes_away(2, 6, bo.id), bo.goes_away(3, 5, cy.id))
    _ = (cy.goes_away(4, 4, ann.id), cy.goes_away(5, 5, none))
    for index, holder_id in [ann.id, bo.id, cy.id, sue.id, sue.id, bo.id, ann.id] {
      wait_until(index + 1, 10h)
      expect kim.reads(work).route.responsible.id == holder_id
      for other in [copy bo, copy cy, copy sue] {
        other.expect_shut_out(personal)
        if other.id == holder_id {
          expect other.covered() == ["Ann: Printer"]
          other.replies(work, "I have it today.")
        } else {
          expect other.covered().is_empty()
          other.expect_shut_out(work)
        }
      }
    }
  })
}

type Handback = at_midnight | while_server_is_down | early_return | new_stand_in | demotion

test "a stand-in is shut out, however their cover ends" {
  play(() => {
    (ann, bo, kim) = (staff("Ann"), staff("Bo"), colleague("Kim"))
    absence = ann.goes_away(1, 1, bo.id)
    (open, settled) = (kim.asks(ann, "Printer"), kim.asks(ann, "Mouse"))
    bo.settles(settled)
    wait_until(2, -2s)
    bo.replies(open, "Just in time.")
    expect bo.reads(settled).is_settled

    match each(Handback.all) {
      :at_midnight => wait_until(2, 0s)
      :while_server_is_down => {
        kill()
        wait_until(2, 1m)
        start([])
      }
      :early_return => ann.client.send(Server.absences.end_now(absence))
      :new_stand_in => _ = ann.client.send(
        Server.absences.change(absence, Edit.of(plan(1, 1, bo.id), plan(1, 1, none)))
      )
      :demotion => bo.becomes(:colleague)
    }

    for id in [open, settled] { bo.expect_shut_out(id) }
    expect bo.inbox().covers.is_empty()
    expect bo.client.send(Server.inbox.settled(9)).conversations.is_empty()
    expect bo.client.send(Server.inbox.search("about", 9)).conversations.is_empty()
  })
}

test "setting the server's clock back doesn't undo an early return" {
  play(() => {
    (ann, bo, kim) = (staff("Ann"), staff("Bo"), colleague("Kim"))
    absence_id = ann.goes_away(1, 5, bo.id)
    wait_until(2)
    (open, settled) = (kim.asks(ann, "Printer"), kim.asks(ann, "Mouse"))
    bo.settles(settled)
    ann.client.send(Server.absences.end_now(absence_id))
    ann.replies(open, "Between you and me, Bo broke it.")

    // A change's time stands still through a step of up to a minute, and follows a larger one.
    scenarios.move_clock(each(-5s, -1h))
    for id in [copy open, settled] { bo.expect_shut_out(id) }
    expect kim.reads(open).route.responsible.id == ann.id
    expect ann.bookings()[0].phase is :over
    expect ann.client.send(Server.handback.status()) is :here(_)
    expect ann.account(absence_id).is_over
    ann.client.send(Server.handback.mark_reviewed(absence_id))
  })
}

test "a settling that crosses with the handback is either refused or in the account" {
  play(() => {
    (ann, bo) = (staff("Ann"), staff("Bo"))
    (absence_id, id) = (ann.goes_away(1, 1, bo.id), supervisor().asks(ann, "Printer"))
    moves = [
      (copy bo.client, Server.threads.settle(Seen.of(bo.reads(id).progress), none)),
      (copy ann.client, Server.absences.end_now(absence_id)),
    ]
    simulate(only: [], () => {
      status = tasks.map_index(2, i => moves[i].0.post_call(moves[i].1))[0].status()
      [item] = ann.account(absence_id).items else panic("it's listed once")
      expect (status, item.outcome, item.is_settled_now) is (200, :settled, some(true))
        | (404, :still_open, some(false))
      bo.expect_shut_out(id)
    })
  })
}

test "a stand-in doesn't get what was settled before this absence, unless it's reopened" {
  play(() => {
    (ann, bo, kim) = (staff("Ann"), staff("Bo"), colleague("Kim"))
    (by_ann, by_bo) = (kim.asks(ann, "Printer"), kim.asks(ann, "Mouse"))
    ann.settles(by_ann)
    _ = (ann.goes_away(1, 1, bo.id), ann.goes_away(3, 3, bo.id))
    bo.settles(by_bo)
    wait_until(3)
    for id in [copy by_ann, by_bo] { bo.expect_shut_out(id) }
    kim.replies(by_ann, "It's jammed again.")
    expect bo.covered() == ["Ann: Printer"]
  })
}

test "a leaver's work, and what they covered, goes to whoever is the supervisor" {
  play(() => {
    (ann, bo, cy, kim, sue) =
      (staff("Ann"), staff("Bo"), staff("Cy"), colleague("Kim"), supervisor())
    _ = (ann.goes_away(1, 5, bo.id), kim.asks(ann, "Printer"), kim.asks(bo, "Mouse"))
    personal = kim.asks(bo, "Lunch", :personal)
    sue.client.send(Server.people.set_disabled(bo.id, true))
    expect sue.covered() == ["Ann: Printer", "Bo: Mouse"]
    sue.expect_shut_out(personal)
    sue.client.send(Server.people.appoint_supervisor(cy.id))
    expect cy.covered() == ["Ann: Printer", "Bo: Mouse"] and sue.covered().is_empty()
  })
}

test "what the supervisor settled in an absence doesn't come back when its owner leaves" {
  play(() => {
    (ann, kim, sue) = (staff("Ann"), colleague("Kim"), supervisor())
    (handed_back, inherited) = (kim.asks(ann, "Printer"), kim.asks(ann, "Mouse"))
    _ = ann.goes_away(1, 1, none)
    sue.settles(handed_back)
    wait_until(3)
    sue.client.send(Server.people.set_disabled(ann.id, true))
    sue.settles(inherited)
    sue.expect_shut_out(handed_back)
    expect sue.client.send(Server.inbox.settled(9)).conversations.map(it => it.subject) == ["Mouse"]
  })
}

test "a stand-in can settle their own request, but doesn't see its notes" {
  play(() => {
    (ann, bo) = (staff("Ann"), staff("Bo"))
    id = bo.asks(ann, "Printer")
    ann.client.send(Server.notes.add(id, "He broke it himself."))
    expect bo.settles(id) fails e and e.kind is :forbidden
    _ = ann.goes_away(1, 1, bo.id)
    expect bo.covered() == ["Ann: Printer"] and bo.reads(id).notes is none
    bo.settles(id)
  })
}
