// How long an asker has waited, as the screens show it.
import test_tabs { BrowserTab, css }
import server/scenarios { becomes_true, kill, start, wait }
import ./main { play }
import ./office { Actor, everyone, wait_until }

with scenarios

// The list's subjects, each followed by its mark if it has one, and any headings between them.
fn listing(tab: BrowserTab) -> List<Text> { tab.texts(css(".listing h2, .subject, .waiting")) }

fn inbox_of(actor: Actor) -> List<Text> {
  tab = actor.client.open_tab("/")
  listed = listing(tab)
  tab.close()
  listed
}

// Each row of the Team table, as its first and last cells.
fn figures(tab: BrowserTab) -> List<Text> {
  (names, waits) = (tab.texts(css("td .addressed")), tab.texts(css("td:last-child")))
  List.filled_by(names.size, i => "{names[i].cut(' ').0}: {waits[i]}".trim())
}

fn table_of(actor: Actor) -> List<Text> {
  tab = actor.client.open_tab("/team")
  rows = figures(tab)
  tab.close()
  rows
}

const nobody_waits: List<Text> = ["Ann:", "Bo:", "Cy:", "Sue:"]

test "a wait comes to an open screen after 24 hours, though nothing is saved" with test_tabs {
  play(() => {
    (ann, _, _, kim, sue) = everyone()
    asked_at = ann.reads(kim.asks(ann, "VPN")).posts[0].at
    wait(asked_at + 24h - 10s - Clock.now())
    (inbox, team) = (ann.client.open_tab("/"), sue.client.open_tab("/team"))
    wait(asked_at + 24h - 1s - Clock.now())
    expect listing(inbox) == ["VPN"] and figures(team) == nobody_waits
    expect ann.inbox().own[0].days_waiting == 0
    wait(asked_at + 24h - Clock.now())
    expect ann.inbox().own[0].days_waiting == 1
    expect becomes_true(3s, () => listing(inbox) == ["VPN", "Waiting 1 day"])
    expect becomes_true(3s, () => figures(team) == ["Ann: 1 day", "Bo:", "Cy:", "Sue:"])
  })
}

test "a wait outlasts reading, a note and chasing, and ends with a reply" with test_tabs {
  play(() => {
    (ann, _, _, kim, sue) = everyone()
    id = kim.asks(ann, "VPN")
    wait_until(3)
    ann.marks_read(id)
    ann.leaves_note(id, "Ask the network team.")
    wait_until(4)
    kim.replies(id, "Any news?")

    wait_until(9, 12h)
    inbox = ann.client.open_tab("/")
    expect listing(inbox) == ["VPN", "Waiting 8 days"] and inbox_of(kim) == ["VPN"]
    inbox.type("Search", "VPN")
    expect listing(inbox) == ["VPN"]
    inbox.type("Search", "")
    expect listing(inbox) == ["VPN", "Waiting 8 days"]

    team = sue.client.open_tab("/team")
    expect figures(team) == ["Ann: 8 days", "Bo:", "Cy:", "Sue:"]
    ann.replies(id, "Try it now.")
    expect becomes_true(3s, () => listing(inbox) == ["VPN"] and figures(team) == nobody_waits)
    for tab in [inbox, team] { tab.close() }

    for day in [10, 11] {
      wait_until(day)
      kim.replies(id, "It's still down.")
    }

    wait_until(12, 12h)
    expect inbox_of(ann) == ["VPN", "Waiting 2 days"]
  })
}

test "settling ends a wait, and only the asker's reopening begins another" with test_tabs {
  play(() => {
    (ann, _, _, kim, _) = everyone()
    id = kim.asks(ann, "Toner")
    wait_until(2)
    ann.settles(id)
    wait_until(3, 12h)
    tab = ann.client.open_tab("/")
    tab.click(css("[role=tab]", text: "Settled"))
    expect listing(tab) == ["Toner"] and table_of(ann) == nobody_waits
    tab.close()

    wait_until(4)
    is_by_requester = each(true, false)
    (if is_by_requester { kim } else { copy ann }).replies(id, "It's empty again.")
    wait_until(5, 12h)
    expect inbox_of(ann) == if is_by_requester { ["Toner", "Waiting 1 day"] } else { ["Toner"] }
  })
}

test "a stand-in sees the waits that they cover, and their reply ends one" with test_tabs {
  play(() => {
    (ann, bo, cy, kim, _) = everyone()
    _ = ann.goes_away(1, 5, bo.id)
    vpn = kim.asks(ann, "VPN")
    wait_until(2)
    _ = kim.asks(ann, "Badge")
    wait_until(3)
    _ = kim.asks(bo, "Monitor")

    wait_until(4, 12h)
    expect inbox_of(bo) == [
      "Sent to you", "Monitor", "Waiting 1 day",
      "Covering for Ann", "Badge", "Waiting 2 days", "VPN", "Waiting 3 days",
    ]
    expect table_of(cy) == ["Ann: 3 days", "Bo: 1 day", "Cy:", "Sue:"]
    bo.replies(vpn, "Try it now.")
    expect table_of(cy) == ["Ann: 2 days", "Bo: 1 day", "Cy:", "Sue:"]

    wait_until(8, 12h)
    expect inbox_of(ann) == ["VPN", "Badge", "Waiting 6 days"]
    expect table_of(bo) == ["Ann: 6 days", "Bo: 5 days", "Cy:", "Sue:"]
  })
}

test "a wait outlasts a handover and a restart" with test_tabs {
  play(() => {
    (ann, _, cy, kim, _) = everyone()
    id = kim.asks(ann, "Refund")
    wait_until(3)
    ann.hands(id, cy, "Billing is yours")
    kill()
    start([])
    wait_until(4, 12h)
    expect inbox_of(cy) == ["Refund", "Waiting 3 days"]
    expect table_of(ann) == ["Ann:", "Bo:", "Cy: 3 days", "Sue:"]
  })
}

test "a stand-in doesn't end the wait on their own request, unless they settle it" with test_tabs {
  play(() => {
    (ann, bo, _, _, _) = everyone()
    _ = ann.goes_away(1, 5, bo.id)
    id = bo.asks(ann, "Monitor")
    wait_until(2)
    bo.replies(id, "A wide one, please.")
    wait_until(3, 12h)
    tab = bo.client.open_tab("/")
    expect listing(tab) == ["Sent to you", "Covering for Ann", "Monitor", "Waiting 2 days"]
    tab.click(css("[role=tab]", text: "Sent 1"))
    expect listing(tab) == ["Monitor"]
    tab.close()

    bo.settles(id, "I've found one.")
    wait_until(4)
    bo.replies(id, "It flickers.")
    wait_until(5, 12h)
    expect inbox_of(bo) == ["Sent to you", "Covering for Ann", "Monitor", "Waiting 1 day"]
  })
}

test "an asker who hands over their own answered request doesn't begin a wait" with test_tabs {
  play(() => {
    (ann, bo, cy, _, _) = everyone()
    id = bo.asks(ann, "Monitor")
    ann.replies(id, "Which size?")
    _ = ann.goes_away(1, 5, bo.id)
    bo.hands(id, cy)
    wait_until(3)
    expect inbox_of(cy) == ["Monitor"]
    bo.replies(id, "A wide one, please.")
    wait_until(4, 12h)
    expect inbox_of(cy) == ["Monitor", "Waiting 1 day"]
  })
}

test "a leaver's work goes on waiting, and the table sorts by length" with test_tabs {
  play(() => {
    (ann, bo, _, kim, sue) = everyone()
    _ = kim.asks(ann, "Refund")
    ann.becomes(:colleague)
    wait_until(9)
    _ = kim.asks(bo, "Toner")
    wait_until(11, 12h)
    expect inbox_of(sue) == ["Sent to you", "Covering for Ann", "Refund", "Waiting 10 days"]

    tab = sue.client.open_tab("/team")
    tab.click("Longest wait")
    expect figures(tab) == ["Cy:", "Sue:", "Bo: 2 days", "Ann: 10 days"]
    tab.click("Longest wait")
    expect figures(tab) == ["Ann: 10 days", "Bo: 2 days", "Cy:", "Sue:"]
  })
}

test "a personal conversation is marked for its owner, even once she has left" with test_tabs {
  play(() => {
    (ann, _, _, kim, sue) = everyone()
    _ = kim.asks(ann, "Lunch", :personal)
    wait_until(3, 12h)
    expect inbox_of(ann) == ["Lunch", "Waiting 2 days"]
    ann.becomes(:colleague)
    expect inbox_of(ann) == ["Lunch", "Waiting 2 days"]
  })
}

test "a personal conversation isn't in the table, even for its two people" with test_tabs {
  play(() => {
    (ann, bo, cy, kim, sue) = everyone()
    _ = (ann.goes_away(1, 9, cy.id), kim.asks(ann, "Lunch", :personal))
    wait_until(2)
    _ = bo.asks(ann, "Gift", :personal)
    wait_until(3)
    _ = kim.asks(ann, "VPN")

    wait_until(4, 12h)
    for reader in [ann, bo, cy, sue] {
      expect table_of(reader) == ["Ann: 1 day", "Bo:", "Cy:", "Sue:"]
    }
  })
}

test "a personal conversation waits in the inbox, while the table goes by work" with test_tabs {
  play(() => {
    (_, _, cy, kim, sue) = everyone()
    _ = kim.asks(cy, "About my pay", :personal)
    wait_until(8, 12h)
    expect table_of(cy) == nobody_waits and table_of(sue) == nobody_waits
    expect inbox_of(cy) == ["About my pay", "Waiting 7 days"]

    wait_until(9)
    _ = kim.asks(cy, "Toner")
    wait_until(11, 12h)
    for reader in [cy, sue] {
      expect table_of(reader) == ["Ann:", "Bo:", "Cy: 2 days", "Sue:"]
    }
  })
}

test "a message that's dated days ahead of the clock hasn't waited at all" {
  play(() => {
    (ann, _, _, kim, _) = everyone()
    wait_until(4)
    _ = kim.asks(ann, "VPN")
    scenarios.move_clock(-50h)
    expect ann.inbox().own[0].days_waiting == 0
  })
}
