import calls { Seen }
import test_tabs { css }
import server/scenarios { becomes_true, wait }
import ./account { signed_in }
import ./busy_week { busy_week }
import ./main { play }
import ./office { Actor, colleague, everyone, staff, subjects, wait_until }
import ./threads

with scenarios

fn found_by(actor: Actor, words: Words) -> List<Text> {
  subjects(actor.client.send(Server.inbox.search(words, 10)).conversations)
}

test "the inbox has what's open, latest first, and the archive has the rest" {
  play(() => {
    (ann, bo, kim) = (staff("Ann"), staff("Bo"), colleague("Kim"))
    ids = ["A", "B", "C", "D", "E"].map(subject => kim.asks(ann, subject))
    _ = ann.asks(bo, "F")
    for i in [3, 1, 2] { ann.settles(ids[i]) }
    kim.replies(ids[0], "Any news?")

    inbox = ann.inbox()
    expect subjects(inbox.own) == ["A", "E"] and subjects(inbox.sent) == ["F"]
    for client in [ann.client, kim.client] {
      (two, three) = (client.send(Server.inbox.settled(2)), client.send(Server.inbox.settled(3)))
      expect subjects(two.conversations) == ["C", "B"] and two.has_more
      expect subjects(three.conversations) == ["C", "B", "D"] and not three.has_more
    }
  })
}

test "a stand-in keeps what they've settled, but doesn't get what another has" {
  play(() => {
    week = busy_week()
    week.cy.settles(week.vpn_id)
    expect subjects(week.cy.client.send(Server.inbox.settled(9)).conversations) == ["VPN"]
    wait_until(5)
    expect subjects(week.bo.client.send(Server.inbox.settled(9)).conversations) == ["Toner"]
    week.bo.expect_shut_out(week.vpn_id)
  })
}

test "a search needs every word, and finds only what the person may read" {
  play(() => {
    (ann, bo, kim) = (staff("Ann"), staff("Bo"), colleague("Kim"))
    ann.settles(kim.asks(ann, "Old laptop"), "It was the Café's wifi.")
    _ = (kim.asks(ann, "New laptop"), kim.asks(ann, "My own laptop", :personal))
    _ = ann.goes_away(1, 5, bo.id)
    expect found_by(ann, "LAPTOP") == ["My own laptop", "New laptop", "Old laptop"]
    expect found_by(ann, "kim  cafe") == ["Old laptop"]
    expect found_by(bo, "laptop") == ["New laptop"]
  })
}

test "a message that comes after the screen was drawn stays unread" {
  play(() => {
    (ann, kim) = (staff("Ann"), colleague("Kim"))
    id = kim.asks(ann, "Printer")
    shown = Seen.of(ann.reads(id).progress)
    kim.replies(id, "And the scanner.")
    ann.client.send(Server.threads.mark_read(shown))
    expect ann.inbox().own[0].is_unread
    ann.marks_read(id)
    ann.client.send(Server.threads.mark_read(shown))
    expect not ann.inbox().own[0].is_unread
    expect not kim.inbox().sent[0].is_unread
  })
}

// ## Through the page

test "a stand-in's inbox has each person's work under their name" with test_tabs {
  play(() => {
    week = busy_week()
    tab = week.cy.client.open_tab("/")
    expect tab.texts(css("[role=tab]")) == ["Inbox 4", "Sent", "Settled"]
    expect tab.texts(css(".listing h2, .group small, blockquote, .subject")) == [
      "Sent to you", "Headset",
      "Covering for Ann", "Back Sat, Mar 6", "Spare toner is in room 4.", "Badge", "VPN",
      "Covering for Bo", "Back Fri, Mar 5", "Monitor",
    ]
    expect tab.texts(css(".chain li")) == ["Ann", "Bo", "Cy"]

    _ = week.kim.asks(week.ann, "Scanner")
    expect becomes_true(3s, () => tab.is_visible("Inbox 5"))
    tab.type("Search", "certificate")
    expect tab.texts(css(".subject")) == ["VPN"]
    expect not tab.received_text().contains("Lunch")
    tab.paste("Search", " certificate".repeat(20))
    expect tab.is_visible("That's too long to search for.")
  })
}

test "a colleague sees who has each conversation, and an answer until they've read it"
    with test_tabs {
  play(() => {
    tab = busy_week().kim.client.open_tab("/")
    expect tab.texts(css(".unread .subject")) == ["Toner", "Keyboard", "VPN"]
    for subject in ["Toner", "Keyboard"] { tab.click(css(".subject", text: subject)) }

    expect tab.texts(css("[role=tab]")) == ["Sent 5", "Settled"]
    expect tab.texts(css(".subject, .listing .badge")) == [
      "Headset", "Monitor", "With Cy", "Badge", "With Cy", "Lunch", "Personal, held", "VPN",
      "With Cy",
    ]
    expect tab.texts(css(".unread .subject")) == ["VPN"]
    tab.click(css("[role=tab]", text: "Settled"))
    expect tab.texts(css(".subject")) == ["Toner", "Keyboard"]
  })
}

test "an answer that's never read leaves Sent after 30 days, and stays in Settled" with test_tabs {
  play(() => {
    (ann, _, _, kim, _) = everyone()
    wait_until(1, 10h)
    ann.settles(kim.asks(ann, "Toner"), "I've replaced it.")

    wait_until(31, 10h - 1m)
    tab = signed_in("kim").open_tab("/")
    expect tab.is_visible("Sent 1") and tab.texts(css(".unread .subject")) == ["Toner"]
    wait(2m)
    expect tab.count(css(".subject")) == 0
    tab.click(css("[role=tab]", text: "Settled"))
    expect tab.texts(css(".unread .subject")) == ["Toner"]
  })
}

test "Settled and a search show the latest 30, and older ones when asked" with test_tabs {
  set_time_limit(2m)
  play(() => {
    (ann, _, _, kim, _) = everyone()
    for number in 1..=31 { ann.settles(kim.asks(ann, "Job {number}")) }
    latest_first = List.filled_by(31, i => "Job {31 - i}")

    tab = ann.client.open_tab("/")
    tab.click(css("[role=tab]", text: "Settled"))
    for is_searching in [false, true] {
      if is_searching { tab.type("Search", "job") }
      expect tab.texts(css(".subject")) == latest_first[..30]
      tab.click("Show older")
      expect tab.texts(css(".subject")) == latest_first and not tab.is_visible("Show older")
    }

    tab.type("Search", "zebra")
    expect tab.is_visible("Nothing matches.")
  })
}

test "someone is told of the work that will come to them, even by way of others" with test_tabs {
  play(() => {
    week = busy_week()
    _ = (week.ann.goes_away(10, 12, week.bo.id), week.bo.goes_away(9, 10, week.cy.id))
    _ = (week.bo.goes_away(22, 30, week.cy.id), week.ann.goes_away(29, 30, week.cy.id))
    expect week.cy.client.open_tab("/").texts(css(".turn")) == [
      "Bo's work: Tue, Mar 9 – Wed, Mar 10",
      "Ann's work: Wed, Mar 10",
      "Bo's work: Mon, Mar 22 – Tue, Mar 30",
    ]
  })
}
