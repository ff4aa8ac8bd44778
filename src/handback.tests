import test_tabs { css }
import server/scenarios
import ./absences
import ./busy_week { busy_week }
import ./main { play }
import ./office { colleague, everyone, outcomes, staff, supervisor, wait_until }

with scenarios

test "only the person who was away gets the account, once there is one" {
  play(() => {
    (ann, bo) = (staff("Ann"), staff("Bo"))
    id = ann.goes_away(2, 2, bo.id)
    expect ann.account(id) fails e and e.message.contains("hasn't begun")
    wait_until(2)
    expect ann.client.send(Server.handback.mark_reviewed(id)) fails e
      and e.message == "That absence isn't over yet."
    wait_until(3)
    for other in [bo, supervisor()] {
      expect other.account(id) fails e and e.kind is :not_found
      expect other.client.send(Server.handback.mark_reviewed(id)) fails e and e.kind is :not_found
    }
  })
}

test "someone with several accounts waiting is offered each in turn" {
  play(() => {
    ann = staff("Ann")
    ids = [ann.goes_away(1, 1, none), ann.goes_away(2, 2, none)]
    wait_until(3)
    for id in ids {
      expect ann.client.send(Server.handback.status()) is :here(some(it)) and it.absence_id == id
      ann.client.send(Server.handback.mark_reviewed(id))
    }

    expect ann.client.send(Server.handback.status()) is :here(none)
  })
}

// Each conversation is named for how many moves it gets before, during and after the absence. The
// first move starts it, and the rest settle and reopen it in turn, so it's open after an odd
// number.
test "whatever its history, a conversation is listed once if it was open during the absence" {
  set_time_limit(2m)
  play(() => {
    (ann, bo, kim) = (staff("Ann"), staff("Bo"), colleague("Kim"))
    (absence_id, kind) = (ann.goes_away(2, 2, bo.id), each(Kind.all))
    histories = List.filled_by(27, n => [n / 9, n / 3 % 3, n % 3])
    var ids = Map<Text, Text>(), expected = List<Text>()
    _ = ann.asks(bo, "Sent by Ann", kind)
    for period in 0..3 {
      wait_until(period + 1, 10h)
      settler = if period == 1 and kind is :work { copy bo } else { copy ann }
      for moves in histories {
        name = "{moves[0]}{moves[1]}{moves[2]}"
        for _ in 0..moves[period] {
          match copy ids.get(name) {
            none => ids[name] = kim.asks(ann, name, kind)
            some(id) => if kim.reads(id).is_settled {
              kim.replies(id, "Again")
            } else {
              settler.settles(id)
            }
          }
        }
      }
    }

    for [before, during, after] in histories {
      if before != 1 and during == 0 { continue }
      outcome = if kind is :personal {
        "held"
      } else if (before + during) % 2 == 1 {
        "still_open"
      } else {
        "settled"
      }

      expected.push("{before}{during}{after}: {outcome}")
    }

    expect outcomes(ann.account(absence_id)).sorted() == expected
  })
}

test "an account leaves out the replies and notes from an earlier absence" {
  play(() => {
    week = busy_week()
    week.cy.client.send(Server.notes.add(week.vpn_id, "Chase the network team."))
    wait_until(8)
    second = week.ann.account(week.ann.goes_away(8, 9, none))
    expect second.items.map(it => it.subject) == ["VPN", "Lunch", "Badge"]
    expect second.helpers.is_empty() and second.items[0].notes.is_empty()
  })
}

test "an account has what was done in the very millisecond that the absence ended" {
  play(() => {
    (ann, bo, kim) = (staff("Ann"), staff("Bo"), colleague("Kim"))
    absence_id = ann.goes_away(1, 1, bo.id)
    wait_until(1, 10h)
    id = kim.asks(ann, "Printer")

    // Every change now gets the last one's time, until the clock has caught up.
    scenarios.move_clock(-30s)
    bo.leaves_note(id, "It was the fuse.")
    bo.settles(id)
    _ = kim.asks(ann, "Mouse")
    ann.client.send(Server.absences.end_now(absence_id))
    expect bo.replies(id, "Too late.") fails e and e.kind is :not_found

    wait_until(2)
    expect outcomes(ann.account(absence_id)).sorted() == ["Mouse: still_open", "Printer: settled"]
    expect ann.account(absence_id).items.sum(it => it.notes.size) == 1
  })
}

test "Ann comes back to an account, which stays as it was when she did" with test_tabs {
  play(() => {
    week = busy_week()
    (ann, kim) = (week.ann, week.kim)
    (cable_id, _) = (kim.asks(ann, "Cable"), kim.asks(ann, "Desk"))
    week.cy.settles(cable_id)
    wait_until(8)

    tab = ann.client.open_tab("/")
    expect tab.is_visible(
      "Welcome back. Tue, Mar 2 – Fri, Mar 5: 2 settled, 3 still open, 1 held as personal."
    )
    ann.settles(week.vpn_id)
    kim.replies(cable_id, "It's too short.")
    tab.reload()
    tab.click("See what happened")
    expect tab.texts(css(".helpers strong, .helpers small"))
      == ["Bo", "2 replies, 1 settled", "Cy", "0 replies, 1 settled"]
    expect tab.texts(css("h2, h3, .card small, .card p, .badge")) == [
      "3 Still open",
      "VPN", "From Kim, before you left", "“I've asked for a new certificate.”",
      "Last from Bo on Mar 2", "Settled since",
      "Badge", "From Kim", "“About Badge”", "Last from Kim on Mar 3", "Left unanswered",
      "Desk", "From Kim", "“About Desk”", "Last from Kim on Mar 3", "Left unanswered",
      "1 Held as personal",
      "Lunch", "From Kim", "“About Lunch”", "Last from Kim on Mar 2", "Left unanswered",
      "2 Settled",
      "Toner", "From Kim", "“I've replaced it.”", "Settled by Bo on Mar 2",
      "Cable", "From Kim", "Settled by Cy on Mar 3", "Reopened since",
    ]

    tab.click("I'm caught up")
    expect tab.address() == "/" and not tab.screen().contains("Welcome back")
    tab.click("Absences")
    tab.click("See what happened")
    expect tab.is_visible("3 Still open")
  })
}

test "someone who is away is told who has their work, and can come back early" with test_tabs {
  play(() => {
    week = busy_week()
    tab = week.ann.client.open_tab("/")
    expect tab.is_visible("You're away, and back on Sat, Mar 6. Cy has your work today.")
    tab.click("I'm back")
    tab.click("End it")
    expect tab.is_visible(
      "Welcome back. Tue, Mar 2 – Wed, Mar 3: 1 settled, 2 still open, 1 held as personal."
    )
    week.cy.expect_shut_out(week.vpn_id)
  })
}

test "someone whose work has nobody is told so, and can read the account so far" with test_tabs {
  play(() => {
    (ann, _, _, kim, sue) = everyone()
    _ = (ann.goes_away(1, 5, none), sue.goes_away(1, 5, none), kim.asks(ann, "VPN"))
    tab = ann.client.open_tab("/")
    expect tab.is_visible(
      "You're away, and back on Sat, Mar 6. Nobody is here to cover your work today."
    )
    tab.click("See what's happened so far")
    expect tab.texts(css("h1, h2, h3, .badge")) == [
      "Your absence so far",
      "1 Still open",
      "VPN",
      "Left unanswered",
      "0 Held as personal",
      "0 Settled",
    ]
    expect not tab.is_visible("I'm caught up")
  })
}

test "coming back early ends only the first of two absences that touch" with test_tabs {
  play(() => {
    (ann, bo, cy, kim, _) = everyone()
    _ = (ann.goes_away(1, 5, bo.id), ann.goes_away(6, 12, cy.id))
    id = kim.asks(ann, "VPN")
    wait_until(3)
    tab = ann.client.open_tab("/")
    expect tab.is_visible("You're away, and back on Sat, Mar 13. Bo has your work today.")
    tab.click("I'm back")
    tab.click("End it")
    tab.close()
    expect kim.reads(id).route.responsible.id == ann.id
    bo.expect_shut_out(id)
    expect ann.bookings().map(it => it.phase) == [:over, :planned]

    wait_until(8)
    expect kim.reads(id).route.responsible.id == cy.id
  })
}
