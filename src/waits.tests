// How long an asker has waited, as the screens show it.
import test_tabs { BrowserTab, css }
import server/scenarios { becomes_true, kill, start, wait }
import ./absences
import ./main { play }
import ./office { Actor, everyone, wait_until }
import ./inbox
import ./people
import ./threads

with scenarios

// The list's subjects, each followed by its mark if it has one, and any headings between them.
fn listing(tab: BrowserTab) -> List<Text> { tab.texts(css(".listing h2, .subject, .waiting")) }

fn inbox_of(actor: Actor) -> List<Text> {
  tab = actor.client.open_tab("/")
  listed = listing(tab)
  tab.close()
  listed
}

test "a mark comes to an open screen after 24 hours, though nothing is saved" with test_tabs {
  play(() => {
    (ann, _, _, kim, _) = everyone()
    asked_at = ann.reads(kim.asks(ann, "VPN")).posts[0].at
    wait(asked_at + 24h - 10s - Clock.now())
    inbox = ann.client.open_tab("/")
    wait(asked_at + 24h - 1s - Clock.now())
    expect listing(inbox) == ["VPN"]
    wait(asked_at + 24h - Clock.now())
    expect inbox_of(ann) == ["VPN", "Waiting 1 day"]
    expect becomes_true(3s, () => listing(inbox) == ["VPN", "Waiting 1 day"])
  })
}

test "a wait outlasts reading, a note and chasing, and ends with a reply" with test_tabs {
  play(() => {
    (ann, _, _, kim, _) = everyone()
    id = kim.asks(ann, "VPN")
    wait_until(3)
    ann.marks_read(id)
    ann.leaves_note(id, "Ask the network team.")
    wait_until(4)
    kim.replies(id, "Any news?")

    wait_until(9, 12h)
    inbox = ann.client.open_tab("/")
    expect listing(inbox) == ["VPN", "Waiting 8 days"] and inbox_of(kim) == ["VPN"]
    inbox.type("Search", "VPN")
    expect listing(inbox) == ["VPN"]
    inbox.type("Search", "")
    expect listing(inbox) == ["VPN", "Waiting 8 days"]

    ann.replies(id, "Try it now.")
    expect becomes_true(3s, () => listing(inbox) == ["VPN"])
    inbox.close()

    for day in [10, 11] {
      wait_until(day)
      kim.replies(id, "It's still down.")
    }

    wait_until(12, 12h)
    expect inbox_of(ann) == ["VPN", "Waiting 2 days"]
  })
}

test "settling ends a wait, and only the asker's reopening begins another" with test_tabs {
  play(() => {
    (ann, _, _, kim, _) = everyone()
    id = kim.asks(ann, "Toner")
    wait_until(2)
    ann.settles(id)
    wait_until(3, 12h)
    tab = ann.client.open_tab("/")
    tab.click(css("[role=tab]", text: "Settled"))
    expect listing(tab) == ["Toner"]
    tab.close()

    wait_until(4)
    is_by_asker = each(true, false)
    (if is_by_asker { kim } else { copy ann }).replies(id, "It's empty again.")
    wait_until(5, 12h)
    expect inbox_of(ann) == if is_by_asker { ["Toner", "Waiting 1 day"] } else { ["Toner"] }
  })
}

test "a stand-in sees the waits that they cover, and their reply ends one" with test_tabs {
  play(() => {
    (ann, bo, _, kim, _) = everyone()
    _ = ann.goes_away(1, 5, bo.id)
    vpn = kim.asks(ann, "VPN")
    wait_until(2)
    _ = kim.asks(ann, "Badge")
    wait_until(3)
    _ = kim.asks(bo, "Monitor")

    wait_until(4, 12h)
    expect inbox_of(bo) == [
      "Sent to you", "Monitor", "Waiting 1 day",
      "Covering for Ann", "Badge", "Waiting 2 days", "VPN", "Waiting 3 days",
    ]
    bo.replies(vpn, "Try it now.")

    wait_until(8, 12h)
    expect inbox_of(ann) == ["VPN", "Badge", "Waiting 6 days"]
  })
}

test "a wait outlasts a handover and a restart" with test_tabs {
  play(() => {
    (ann, _, cy, kim, _) = everyone()
    id = kim.asks(ann, "Refund")
    wait_until(3)
    ann.hands(id, cy, "Billing is yours")
    kill()
    start([])
    wait_until(4, 12h)
    expect inbox_of(cy) == ["Refund", "Waiting 3 days"]
  })
}

test "a stand-in doesn't end the wait on their own request, unless they settle it" with test_tabs {
  play(() => {
    (ann, bo, _, _, _) = everyone()
    _ = ann.goes_away(1, 5, bo.id)
    id = bo.asks(ann, "Monitor")
    wait_until(2)
    bo.replies(id, "A wide one, please.")
    wait_until(3, 12h)
    tab = bo.client.open_tab("/")
    expect listing(tab) == ["Sent to you", "Covering for Ann", "Monitor", "Waiting 2 days"]
    tab.click(css("[role=tab]", text: "Sent 1"))
    expect listing(tab) == ["Monitor"]
    tab.close()

    bo.settles(id, "I've found one.")
    wait_until(4)
    bo.replies(id, "It flickers.")
    wait_until(5, 12h)
    expect inbox_of(bo) == ["Sent to you", "Covering for Ann", "Monitor", "Waiting 1 day"]
  })
}

test "an asker who hands over their own answered request doesn't begin a wait" with test_tabs {
  play(() => {
    (ann, bo, cy, _, _) = everyone()
    id = bo.asks(ann, "Monitor")
    ann.replies(id, "Which size?")
    _ = ann.goes_away(1, 5, bo.id)
    bo.hands(id, cy)
    wait_until(3)
    expect inbox_of(cy) == ["Monitor"]
    bo.replies(id, "A wide one, please.")
    wait_until(4, 12h)
    expect inbox_of(cy) == ["Monitor", "Waiting 1 day"]
  })
}

test "a leaver's work goes on waiting in the supervisor's inbox" with test_tabs {
  play(() => {
    (ann, bo, _, kim, sue) = everyone()
    _ = kim.asks(ann, "Refund")
    sue.client.send(Server.people.set_role(ann.id, :colleague))
    wait_until(9)
    _ = kim.asks(bo, "Toner")
    wait_until(11, 12h)
    expect inbox_of(sue) == ["Sent to you", "Covering for Ann", "Refund", "Waiting 10 days"]
  })
}

test "a personal conversation is marked for its owner, even once she has left" with test_tabs {
  play(() => {
    (ann, _, _, kim, sue) = everyone()
    _ = kim.asks(ann, "Lunch", :personal)
    wait_until(3, 12h)
    expect inbox_of(ann) == ["Lunch", "Waiting 2 days"]
    sue.client.send(Server.people.set_role(ann.id, :colleague))
    expect inbox_of(ann) == ["Lunch", "Waiting 2 days"]
  })
}

test "a message that's dated days ahead of the clock hasn't waited at all" {
  play(() => {
    (ann, _, _, kim, _) = everyone()
    wait_until(4)
    _ = kim.asks(ann, "VPN")
    scenarios.move_clock(-50h)
    expect ann.client.send(Server.inbox.open()).own[0].days_waiting == 0
  })
}
