// What someone keeps and loses while they're off the team.
import calls { Seen }
import tasks
import test_tabs { css }
import server/scenarios { becomes_true, wait }
import ./handback
import ./inbox
import ./main { play }
import ./office { colleague, everyone, staff, subjects, supervisor, wait_until }
import ./threads
import ./people

with scenarios

test "a leaver keeps only their personal conversations, and gets their work back on rejoining" {
  play(() => {
    (ann, kim, sue) = (staff("Ann"), colleague("Kim"), supervisor())
    (refund, badge) = (kim.asks(ann, "Refund"), kim.asks(ann, "Badge"))
    lunch = kim.asks(ann, "Lunch", :personal)
    ann.settles(badge)
    ann.becomes(:colleague)
    sue.leaves_note(refund, "Ann got this wrong.")

    for id in [copy refund, badge] { ann.expect_shut_out(id) }
    expect subjects(ann.inbox().own) == ["Lunch"]
    expect subjects(ann.client.send(Server.inbox.settled(9)).conversations) == []
    expect subjects(ann.client.send(Server.inbox.search("Kim", 9)).conversations) == ["Lunch"]
    kept = sue.reads(refund)
    expect not kept.is_settled and kept.route.responsible.id == sue.id and kept.notes?.size == 1

    ann.replies(lunch, "Gladly.")
    ann.settles(lunch)
    expect kim.reads(lunch).is_settled and kim.reads(lunch).posts[1].text == "Gladly."
    sue.expect_shut_out(lunch)

    ann.becomes(:staff)
    expect subjects(ann.inbox().own) == ["Refund"]
    expect (ann.reads(refund).notes else []).map(it => it.text) == ["Ann got this wrong."]
    expect subjects(ann.client.send(Server.inbox.settled(9)).conversations) == ["Lunch", "Badge"]
    for id in [refund, lunch] { sue.expect_shut_out(id) }
  })
}

test "the asker and the supervisor are told that the owner has left" with test_tabs {
  play(() => {
    (ann, _, _, kim, sue) = everyone()
    (refund, lunch) = (kim.asks(ann, "Refund"), kim.asks(ann, "Lunch", :personal))
    sue.client.send(Server.people.set_disabled(ann.id, true))

    tab = kim.client.open_tab("/conversations/{refund}")
    expect tab.texts(css(".whereabouts p, .whereabouts li"))
      == ["Sue is responsible. Ann has left the team.", "Ann", "Chain runs out", "Sue (supervisor)"]
    tab.visit("/conversations/{lunch}")
    expect tab.is_visible(
      "Only you two can see this. Ann has left the team, and it won't be passed on."
    )
    expect sue.client.open_tab("/").texts(css(".covering h2, .covering small, .subject"))
      == ["Covering for Ann", "Has left the team", "Refund"]
  })
}

test "work goes from a leaver's open screen, and a reply that was on its way is refused"
    with test_tabs {
  play(() => {
    (ann, bo, kim) = (staff("Ann"), staff("Bo"), colleague("Kim"))
    (refund, sent) = (kim.asks(ann, "Refund"), ann.asks(bo, "Monitor"))
    tab = ann.client.open_tab("/conversations/{refund}")
    tab.type("Message", "Too late.")
    if each(false, true) {
      tab.set_network(:late_request(2s))
      tab.click("Reply")
    }

    ann.becomes(:colleague)
    wait(5s)
    expect not (tab.title() + tab.screen()).contains("Refund")
    expect kim.reads(refund).posts.size == 1

    tab.set_network(:ok)
    tab.click("Back to your conversations")
    expect becomes_true(3s, () => tab.texts(css("[role=tab]")) == ["Sent 1", "Settled"])
    tab.click(css(".subject", text: "Monitor"))
    tab.type("Message", "Any news?")
    tab.click("Reply")
    expect bo.reads(sent).posts.map(it => it.text) == ["About Monitor", "Any news?"]
  })
}

// The 403 is Stet's, for any call whose caller's role changes between its arrival and its turn.
test "a settling that crosses with its owner's leaving is either saved first or refused" {
  play(() => {
    (ann, sue) = (staff("Ann"), supervisor())
    id = sue.asks(ann, "Refund")
    moves = [
      (copy ann.client, Server.threads.settle(Seen.of(ann.reads(id).progress), none)),
      (copy sue.client, Server.people.set_role(ann.id, :colleague)),
    ]
    simulate(only: [], () => {
      statuses = tasks.map_index(2, i => moves[i].0.post_call(moves[i].1)).map(it => it.status())
      expect (statuses[0], statuses[1], sue.reads(id).is_settled) is (200, 200, true)
        | (403 | 404, 200, false)
      ann.expect_shut_out(id)
    })
  })
}

// Each of these replies has 40,000 bytes, so 25 make the day's megabyte.
test "a leaver answers personal conversations within a colleague's allowance" {
  play(() => {
    ann = staff("Ann")
    lunch = supervisor().asks(ann, "Lunch", :personal)
    ann.becomes(:colleague)
    for _ in 0..25 { ann.replies(lunch, "😀".repeat(10_000)) }
    expect ann.replies(lunch, "One more.") fails e and e.message.contains("in a day")
  })
}

test "handing over a leaver's work doesn't give them back their allowance" {
  play(() => {
    (ann, bo, sue) = (staff("Ann"), staff("Bo"), supervisor())
    (refund, lunch) = (colleague("Kim").asks(ann, "Refund"), sue.asks(ann, "Lunch", :personal))
    for _ in 0..25 { ann.replies(refund, "😀".repeat(10_000)) }
    ann.becomes(:colleague)
    sue.hands(refund, bo)
    expect ann.replies(lunch, "One more.") fails e and e.message.contains("in a day")
  })
}

test "a leaver's account waits until they rejoin" with test_tabs {
  play(() => {
    (ann, bo, kim) = (staff("Ann"), staff("Bo"), colleague("Kim"))
    absence_id = ann.goes_away(1, 5, bo.id)
    bo.settles(kim.asks(ann, "Refund"))
    wait_until(8)
    ann.becomes(:colleague)

    tab = ann.client.open_tab("/")
    expect not tab.screen().contains("Welcome back")
    tab.visit("/handback/{absence_id}")
    expect tab.is_visible("That's only for the support team.")
    expect ann.client.send(Server.handback.mark_reviewed(absence_id)) fails e
      and e.kind is :forbidden

    ann.becomes(:staff)
    tab.visit("/")
    expect tab.is_visible(
      "Welcome back. Mon, Mar 1 – Fri, Mar 5: 1 settled, 0 still open, 0 held as personal."
    )
  })
}
