import tasks
import test_tabs { css }
import server/scenarios
import ./main { play, play_in_zone }
import ./office { colleague, march, plan, staff, supervisor, wait_until }

with scenarios

test "a plan that makes no sense is refused, with the reason" {
  play(() => {
    (ann, kim) = (staff("Ann"), colleague("Kim"))
    _ = ann.goes_away(10, 12, none)
    wait_until(3)
    forever = Plan { ..plan(20, 20, none), last_day: Date.of(9999, 12, 31) else never }
    mistakes: List<(Plan, Text)> = [
      (plan(2, 5, none), "That day has passed. Choose today or later."),
      (plan(6, 5, none), "The last day can't be before the first."),
      (forever, "That's too far ahead."),
      (plan(4, 5, ann.id), "Choose someone else who is on the team."),
      (plan(4, 5, kim.id), "Choose someone else who is on the team."),
      (plan(12, 14, none), "Those days overlap another absence. Change that one instead."),
      (plan(8, 14, none), "Those days overlap another absence. Change that one instead."),
    ]

    for (mistake, reason) in mistakes {
      expect ann.client.send(Server.absences.add(ann.id, mistake)) fails e and e.message == reason
    }

    _ = (ann.goes_away(13, 13, none), ann.goes_away(3, 9, none))
    expect ann.bookings().map(it => it.plan.first_day.day) == [3, 10, 13]
  })
}

test "only the person or the supervisor manages an absence" {
  play(() => {
    (ann, bo, kim) = (staff("Ann"), staff("Bo"), colleague("Kim"))
    id = supervisor().client.send(Server.absences.add(ann.id, plan(1, 5, bo.id)))
    booking = ann.bookings()[0]
    longer = Edit.of(booking.plan, plan(1, 30, bo.id))
    for other in [bo.client, kim.client] {
      expect other.send(Server.absences.schedule(ann.id)) fails e and e.kind is :forbidden
      expect other.send(Server.absences.add(ann.id, plan(8, 9, bo.id))) fails e
        and e.kind is :forbidden
      expect other.send(Server.absences.change(id, longer)) fails e and e.kind is :forbidden
      expect other.send(Server.absences.cancel(Seen.of(booking))) fails e and e.kind is :forbidden
      expect other.send(Server.absences.end_now(id)) fails e and e.kind is :forbidden
    }

    expect kim.goes_away(1, 2, none) fails e and e.kind is :forbidden
  })
}

test "an absence that has begun keeps its start, and one that's over can't be revived" {
  play(() => {
    ann = staff("Ann")
    id = ann.goes_away(2, 4, none)
    as_planned = ann.bookings()[0]
    wait_until(3)
    expect ann.client.send(Server.absences.cancel(Seen.of(as_planned))) fails e
      and e.message.contains("has begun")
    moved = Edit.of(as_planned.plan, plan(3, 4, none))
    expect ann.client.send(Server.absences.change(id, moved)) fails e and e.field == "first_day"
    _ = ann.client.send(Server.absences.change(id, Edit.of(as_planned.plan, plan(2, 9, none))))

    ann.client.send(Server.absences.end_now(id))
    expect ann.bookings() == [Booking { id, plan: plan(2, 3, none), phase: :over }]
    revived = Edit.of(plan(2, 3, none), plan(2, 9, none))
    expect ann.client.send(Server.absences.change(id, revived)) fails e
      and e.message.contains("is over")
  })
}

test "an absence isn't canceled from a screen that shows an older plan" {
  play(() => {
    ann = staff("Ann")
    id = ann.goes_away(2, 4, none)
    seen = ann.bookings()[0]
    _ = ann.client.send(Server.absences.change(id, Edit.of(seen.plan, plan(8, 9, none))))
    expect ann.client.send(Server.absences.cancel(Seen.of(seen))) fails e
      and e.code == "changed_elsewhere"
    expect ann.client.send(Server.absences.end_now(id)) fails e
      and e.message.contains("hasn't begun")
    ann.client.send(Server.absences.cancel(Seen.of(ann.bookings()[0])))
    expect ann.bookings().is_empty()
  })
}

test "if someone and the supervisor enter the same days at once, one of them is refused" {
  play(() => {
    ann = staff("Ann")
    clients = [copy ann.client, supervisor().client]
    simulate(only: [], () => {
      replies = tasks.map_index(
        2,
        i => clients[i].post_call(Server.absences.add(ann.id, plan(2 + i, 5, none))),
      )
      expect replies.count(reply => reply.status() == 200) == 1 and ann.bookings().size == 1
    })
  })
}

test "days are the team's, even as the clocks change" {
  // Berlin is an hour ahead of UTC until March 28, and then two.
  play_in_zone("CET-1CEST,M3.5.0,M10.5.0/3", () => {
    ann = staff("Ann")
    _ = ann.goes_away(27, 28, none)
    for (day, offset, phase) in [
      (27, -61m, Phase.planned),
      (27, -59m, Phase.under_way),
      (29, -121m, Phase.under_way),
      (29, -119m, Phase.over),
    ] {
      wait_until(day, offset)
      expect ann.bookings().map(it => (it.phase, it.plan.last_day)) == [(phase, march(28))]
    }
  })
}

// ## Through the page

test "someone sees who would cover each day, and saves, changes and cancels" with test_tabs {
  play(() => {
    (ann, bo) = (staff("Ann"), staff("Bo"))
    _ = (bo.goes_away(10, 11, ann.id), supervisor().goes_away(11, 11, none))
    tab = ann.client.open_tab("/")
    tab.click("Absences")
    tab.click("Enter an absence")
    tab.type("First day away", "2027-03-08")
    tab.type("Last day away", "2027-03-05")
    tab.type("Stand-in", "Bo (bo@example.com)")
    tab.click("Save")
    expect tab.is_visible("The last day can't be before the first.")

    tab.type("Last day away", "2027-03-12")
    expected: List<Text> = [
      "Mon, Mar 8 – Tue, Mar 9", "Ann", "Bo",
      "Wed, Mar 10", "Ann", "Bo", "Ann", "Chain loops", "Sue (supervisor)",
      "Thu, Mar 11", "Ann", "Bo", "Ann", "Chain loops", "Sue (supervisor)",
      "Away too, so nobody is here",
      "Fri, Mar 12", "Ann", "Bo",
    ]
    expect tab.texts(css("dialog dt, dialog li")) == expected
    tab.click("Save")
    expect tab.texts(css(".card dt, .card li")) == expected
      and tab.is_visible("5 days · Stand-in: Bo")

    tab.click("Change Mon, Mar 8 – Fri, Mar 12")
    tab.type("Last day away", "2027-03-08")
    tab.type("Stand-in", "Nobody (it goes to the supervisor)")
    tab.click("Save")
    expect tab.texts(css(".card li")) == ["Ann", "Chain runs out", "Sue (supervisor)"]
    tab.click("Cancel Mon, Mar 8")
    tab.click("Cancel it")
    expect tab.is_visible("No absence is planned.")
  })
}

test "the supervisor ends someone else's absence early" with test_tabs {
  play(() => {
    ann = staff("Ann")
    _ = ann.goes_away(1, 9, none)
    wait_until(3)
    tab = supervisor().client.open_tab("/absences/{ann.id}")
    expect tab.texts(css("h1")) == ["Ann's absences ann@example.com"]
    expect tab.texts(css("dt")) == ["Wed, Mar 3 – Tue, Mar 9"]
    tab.click("End now")
    tab.click("End it")
    expect tab.texts(css(".list li")) == ["Mon, Mar 1 – Wed, Mar 3 3 days · Stand-in: nobody"]
  })
}

test "a return in another year says which" with test_tabs {
  play(() => {
    ann = staff("Ann")
    long_leave = Plan { ..plan(1, 1, none), last_day: Date.of(2028, 3, 5) else never }
    _ = ann.client.send(Server.absences.add(ann.id, long_leave))
    expect ann.client.open_tab("/")
      .is_visible("You're away, and back on Mon, Mar 6, 2028. Sue has your work today.")
  })
}
