import tasks
import test_tabs { css, open_tab }
import server/scenarios { anonymous, kill, wait }
import ./busy_week { busy_week }
import ./forms { join_by_form }
import ./main { play }
import ./office { colleague, staff, supervisor, wait_until }
import ./absences

with scenarios

test "a colleague asks, the staff member answers and settles, and a reply reopens it" {
  play(() => {
    (ann, kim) = (staff("Ann"), colleague("Kim"))
    id = kim.asks(ann, "Printer")
    ann.replies(id, "Is it on?")
    expect kim.settles(id) fails e
      and e.message == "Only the person who is answering can settle this."
    ann.settles(id, "It is now.")
    expect kim.reads(id).is_settled
    expect ann.settles(id) fails e and e.message == "Ann has already settled this."

    kim.replies(id, "It's off again.")
    expect not ann.reads(id).is_settled
    expect ann.reads(id).posts.map(it => "{it.author.name} {it.effect.name}: {it.text}") == [
      "Kim continues: About Printer",
      "Ann continues: Is it on?",
      "Ann settles: It is now.",
      "Kim reopens: It's off again.",
    ]
  })
}

test "a conversation can only be started with someone else who is on the team" {
  play(() => {
    (ann, kim) = (staff("Ann"), colleague("Kim"))
    for owner in [copy ann, kim] {
      expect ann.asks(owner, "Hello") fails e
        and e.message == "Choose someone else who is on the team."
    }
  })
}

test "while its owner is here, nobody else can read, answer or settle a conversation" {
  play(() => {
    (ann, kim) = (staff("Ann"), colleague("Kim"))
    id = kim.asks(ann, "Printer")
    for other in [staff("Bo"), colleague("Lee"), supervisor()] { other.expect_shut_out(id) }
    expect anonymous().send(Server.threads.show(id)) fails e and e.kind is :signed_out
  })
}

test "a message that crosses with the settling always leaves the conversation open" {
  play(() => {
    (ann, kim) = (staff("Ann"), colleague("Kim"))
    id = kim.asks(ann, "Printer")
    settling = Server.threads.settle(Seen.of(ann.reads(id).progress), none)
    moves = [
      (copy ann.client, copy settling),
      (kim.client, Server.threads.reply(id, "And the scanner.")),
    ]
    simulate(only: [], () => {
      _ = tasks.map_index(2, i => moves[i].0.post_call(moves[i].1))
      expect not ann.reads(id).is_settled
    })

    expect ann.client.send(settling) fails e
      and e.message == "There's a new message. Read it before you settle this."
  })
}

// This finds each call by itself, and gives it all that Ann's screen knows.
test "no call settles a conversation, hands it over or marks it as read, past what the screen has shown" {
  play(() => {
    (ann, kim) = (staff("Ann"), colleague("Kim"))
    id = kim.asks(ann, "Printer")
    shown = ann.reads(id).progress
    ann.marks_read(id)
    kim.replies(id, "Wait, there's more")
    expect ann.client.send(Server.threads.settle(Seen.of(shown), none)) fails e
      and e.message == "There's a new message. Read it before you settle this."

    progress = "\{\"id\": \"{id}\", \"entry_count\": {shown.entry_count}}"
    to = "\"to_id\": \"{supervisor().id}\""
    bodies = ["\"id\": \"{id}\"", "\"seen\": {progress}", "\"shown\": {progress}"].flat_map(it => [
      "\{{it}}",
      "\{{it}, {to}}",
    ])
    for (method, path) in scenarios.served_routes() {
      if method != "POST" or path == "/_calls/sign_out" { continue }
      for body in bodies { _ = ann.client.post(path, body) }
      expect (path, ann.inbox().own.map(it => it.is_unread)) == (path, [true])
    }
  })
}

test "a reply is saved once, even if the server crashes and it's sent again" {
  play(() => {
    (ann, kim) = (staff("Ann"), colleague("Kim"))
    id = kim.asks(ann, "Printer")
    (same_call, replying) =
      (ann.client.with_header("idempotency-key", "k1"), Server.threads.reply(id, "On it."))
    _ = simulate(() => same_call.post_call(replying))
    kill()
    scenarios.start([])
    same_call.send(replying)
    expect kim.reads(id).posts.map(it => it.text) == ["About Printer", "On it."]
  })
}

// ## Through the page

const handed_back =
  "This conversation isn't with you. If you were covering it, it has been handed back or passed on."

test "a stand-in reads, replies and settles, and the colleague reopens" with test_tabs {
  play(() => {
    week = busy_week()
    address = "/conversations/{week.vpn_id}"
    (cy, kim) = (week.cy.client.open_tab(address), week.kim.client.open_tab(address))
    expect kim.texts(css(".whereabouts p, .whereabouts li"))
      == ["Cy is responsible. Ann is back on Sat, Mar 6.", "Ann", "Bo", "Cy"]
    expect not kim.is_visible("Mark settled")
    expect kim.texts(css(".unread .subject")) == ["Toner", "Keyboard"]
    expect cy.is_visible("From Kim (kim@example.com) to Ann (ann@example.com)")

    cy.click("Reply")
    expect cy.is_visible("Write something first.")
    cy.type("Message", "It has come.")
    cy.click("Reply")
    cy.type("Message", "And it's installed.")
    cy.click("Mark settled")
    wait(3s)
    kim.type("Message", "Not on my phone.")
    kim.click("Reply and reopen")
    expect kim.texts(css(".byline strong, .byline .badge, .post p, .event")) == [
      "Kim", "About VPN",
      "Bo", "for Ann", "I've asked for a new certificate.",
      "Cy", "for Ann", "It has come.",
      "Cy", "for Ann", "And it's installed.", "Cy settled this on Mar 3, 2027",
      "Kim reopened this", "Kim", "Not on my phone.",
    ]

    kim.visit("/conversations/{week.lunch_id}")
    expect kim.is_visible("Only you two can see this. It's held until Ann is back on Sat, Mar 6.")
  })
}

test "at midnight, a conversation goes from the stand-in's open screen" with test_tabs {
  play(() => {
    week = busy_week()
    wait_until(6, -10s)
    tab = week.bo.client.open_tab("/conversations/{week.vpn_id}")
    expect tab.is_visible("About VPN")
    wait_until(6, 3s)
    expect tab.is_visible(handed_back) and not tab.screen().contains("VPN")
  })
}

test "a reply that arrives after the handback is refused, and the stand-in is told" with test_tabs {
  play(() => {
    week = busy_week()
    tab = week.cy.client.open_tab("/conversations/{week.vpn_id}")
    tab.type("Message", "Too late.")
    tab.set_network(:late_request(2s))
    tab.click(each("Reply", "Mark settled"))
    week.ann.client.send(Server.absences.end_now(week.absence_id))
    wait(5s)
    expect tab.screen().contains(handed_back) and week.ann.reads(week.vpn_id).posts.size == 2
  })
}

test "a reply is posted once, whatever the network does" with test_tabs {
  play(() => {
    (ann, kim) = (staff("Ann"), colleague("Kim"))
    tab = ann.client.open_tab("/conversations/{kim.asks(ann, "Printer")}")
    tab.type("Message", "On it.")
    tab.set_network(each(:lost_request(1), :lost_reply(1), :repeat(5s)))
    tab.click("Reply")
    wait(45s)
    expect tab.texts(css(".post p")) == ["About Printer", "On it."] and tab.value("Message") == ""
  })
}

test "a colleague joins, is told who will get a conversation, and starts it" with test_tabs {
  play(() => {
    (week, tab) = (busy_week(), open_tab("/"))
    join_by_form(tab, "lee")
    tab.click("New conversation")
    expect tab.texts(css("[name=owner_id] small:last-child"))
      == ["Back Sat, Mar 6", "Back Fri, Mar 5", "Here today", "Here today"]
    tab.click("Ann (ann@example.com)")
    tab.type("Subject", "Birthday")
    tab.type("Message", "Will you sign the card?")
    tab.click("Send")
    expect tab.address() == "/conversations/new"

    tab.click("Work")
    expect tab.is_visible("Ann is back on Sat, Mar 6, so this goes to Cy today.")
    _ = (week.cy.goes_away(3, 3, none), supervisor().goes_away(3, 3, none))
    wait(3s)
    expect tab.is_visible("Ann is back on Sat, Mar 6. This goes to Sue, who is away too.")
    tab.click("Personal")
    expect tab.is_visible("This will wait until Ann is back on Sat, Mar 6.")
    tab.click("Send")
    expect tab.texts(css(".post p")) == ["Will you sign the card?"]
    expect tab.is_visible("From lee (lee@example.com) to Ann (ann@example.com)")
    supervisor().expect_shut_out(tab.address().cut_last('/').1 else never)
  })
}

test "a subject or a reply that's too long is refused, and what was written stays" with test_tabs {
  play(() => {
    (ann, kim) = (staff("Ann"), colleague("Kim"))
    tab = kim.client.open_tab("/conversations/new")
    for choice in ["Ann (ann@example.com)", "Work"] { tab.click(choice) }
    tab.type("Subject", "s".repeat(121))
    tab.type("Message", "Hello")
    tab.click("Send")
    expect tab.is_visible("Enter a subject of up to 120 characters.")
    expect tab.value("Message") == "Hello"
    tab.type("Subject", "s".repeat(120))
    tab.click("Send")

    tab.paste("Message", "m".repeat(10_001))
    tab.click("Reply")
    expect tab.is_visible("Write something, in up to 10,000 characters.")
    expect tab.value("Message") == "m".repeat(10_001)
    expect ann.inbox().own.map(it => (it.subject.size, it.preview)) == [(120, "Hello")]
  })
}

test "settling is stopped once if a message has come while the screen was open" with test_tabs {
  play(() => {
    (ann, kim) = (staff("Ann"), colleague("Kim"))
    id = kim.asks(ann, "Printer")
    tab = ann.client.open_tab("/conversations/{id}")
    tab.type("Message", "Fixed.")
    kim.replies(id, "And the scanner.")
    wait(3s)
    tab.click("Mark settled")
    expect tab.screen().contains("has changed since") and not kim.reads(id).is_settled
    wait(1s)
    tab.click("Mark settled")
    expect kim.reads(id).is_settled and kim.reads(id).posts[2].text == "Fixed."
  })
}
