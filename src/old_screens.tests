// The server can only refuse a screen that asks. These tests are for one that can't reach it.
import sim { always }
import test_server
import test_tabs { BrowserTab, css }
import server/scenarios { becomes_true, consistently, kill, start, wait }
import ./absences
import ./busy_week { busy_week }
import ./first_week { FirstWeek, first_week }
import ./main { play }
import ./office { wait_until }

with scenarios

test "a conversation goes from a stand-in's screen that was offline at midnight" with test_tabs {
  play(() => {
    week = busy_week()
    wait_until(6, -10s)
    tab = week.bo.client.open_tab("/conversations/{week.vpn_id}")
    tab.set_network(:offline)
    wait_until(6, 10s)
    expect not tab.screen().contains("About VPN")
  })
}

type Outage = offline | server_down | replies_lost

fn begin(outage: Outage, tab: BrowserTab) {
  match outage {
    :offline => tab.set_network(:offline)
    :server_down => kill()
    :replies_lost => tab.set_network(:lost_reply(test_server.every_time), only: "/_calls/")
  }
}

type Place = inbox | settled | search | conversation

fn go_to(place: Place, tab: BrowserTab) {
  match place {
    :inbox => {}
    :settled => tab.click(css("[role=tab]", text: "Settled"))
    :search => tab.type("Search", "about")
    :conversation => tab.click(css(".subject", text: "VPN"))
  }
}

// These are in Ann's subjects, messages and notes, and in her briefing.
const anns_words: List<Text> = ["VPN", "Badge", "certificate", "network team", "Spare toner"]

fn anns_words_on(tab: BrowserTab) -> List<Text> {
  shown = tab.title() + tab.screen()
  anns_words.filter(word => shown.contains(word))
}

test "a stand-in's screen keeps nothing of the owner's, wherever it is and however it's cut off"
    with test_tabs {
  set_time_limit(3m)
  play(() => {
    week = busy_week()
    week.cy.leaves_note(week.vpn_id, "Chase the network team.")
    week.cy.settles(week.kim.asks(week.ann, "Badge reader"))
    tab = week.cy.client.open_tab("/")
    go_to(each(Place.all), tab)
    expect becomes_true(3s, () => not anns_words_on(tab).is_empty())

    outage = each(Outage.all)
    begin(outage, tab)
    if outage is not :server_down {
      week.ann.client.send(Server.absences.end_now(week.absence_id))
    }

    wait(1m)
    if tab.is_visible("Dismiss") { tab.click("Dismiss") }
    expect anns_words_on(tab) == []
  })
}

test "an outage hides nobody's own conversations, and a stand-in's typing outlasts it"
    with test_tabs {
  play(() => {
    week = busy_week()
    [cy, ann, kim] = [week.cy, week.ann, week.kim].map(
      it => it.client.open_tab("/conversations/{week.vpn_id}")
    ) else never
    cy.type("Message", "It has come.")
    cy.click("Hand over")
    cy.type("Handover note", "Yours")
    for tab in [cy, ann, kim] { tab.set_network(:offline) }
    wait(10s)
    expect cy.texts(css(".subject")) == ["Headset"] and not cy.is_visible("About VPN")
    expect not cy.is_visible("Handover note")
    for tab in [ann, kim] {
      expect tab.is_visible("About VPN") and tab.texts(css(".subject")).has("VPN")
    }

    cy.set_network(:ok)
    expect becomes_true(10s, () => cy.is_visible("About VPN"))
    expect cy.value("Handover note") == "Yours"
    cy.click("Cancel")
    expect cy.value("Message") == "It has come." and cy.is_visible("Inbox 4")
  })
}

test "an outage doesn't hide a stand-in's own request to the owner" with test_tabs {
  play(() => {
    week = first_week()
    _ = week.bo.asks(week.ann, "Monitor")
    tab = week.bo.client.open_tab("/")
    tab.click(css(".subject", text: "Monitor"))
    expect anns_words_on(tab) == ["VPN", "Badge", "Spare toner"]
    tab.set_network(:offline)
    wait(40s)
    expect tab.texts(css(".subject")) == ["Own", "Monitor"] and anns_words_on(tab) == []
    expect tab.title() == "Monitor"
      and tab.is_visible("About Monitor")
      and tab.is_visible("Message")
    expect tab.texts(css(".post p, .listing .empty")) == [
      "What you're covering is hidden until this page reaches the server again.",
      "About Monitor",
    ]
  })
}

// ## An outage that catches a save on its way

// Five minutes before Ann's absence ends, the server goes down just as Bo presses Reply.
fn reply_into_outage(week: FirstWeek) -> BrowserTab {
  wait_until(6, -5m)
  tab = week.bo.client.open_tab("/conversations/{week.vpn_id}")
  tab.type("Message", "A long answer")
  expect anns_words_on(tab) == ["VPN", "Badge", "network team", "Spare toner"]
  kill()
  tab.click("Reply")
  wait(40s)
  expect anns_words_on(tab) == [] and not tab.screen().contains("You are responsible")
  tab
}

test "an outage that catches a reply hides what's covered, which stays closed after the absence"
    with test_tabs {
  set_time_limit(2m)
  play(() => {
    week = first_week()
    tab = reply_into_outage(week)
    wait_until(6, 25m)
    expect anns_words_on(tab) == [] and tab.texts(css(".subject")) == ["Own"]

    wait_until(6, 30m)
    start([])
    always(() => anns_words_on(tab).is_empty(), () => wait(1m))
    expect tab.screen().contains("This conversation isn't with you.")
    expect tab.screen().contains("A long answer") and week.vpn_messages() == ["About VPN"]
  })
}

test "if that outage ends before the absence does, the conversation and the reply are back"
    with test_tabs {
  play(() => {
    week = first_week()
    tab = reply_into_outage(week)
    wait_until(6, -2m)
    start([])
    expect becomes_true(30s, () => tab.is_visible("About VPN"))
    expect tab.value("Message") == "A long answer" and week.vpn_messages() == ["About VPN"]
    tab.click("Reply")
    expect tab.value("Message") == "" and week.vpn_messages() == ["About VPN", "A long answer"]
  })
}

// The connection drops once the conversation is shown, and before it's known to be marked as read.
fn open_into_outage(tab: BrowserTab, subject: Str) {
  tab.set_network(:late_reply(1h), only: "mark_read")
  tab.click(css(".unread .subject", text: subject))
  tab.set_network(:offline)
  expect tab.is_visible("About {subject}")
}

test "an outage that catches a mark as read hides what's covered, and nothing from the asker"
    with test_tabs {
  set_time_limit(2m)
  play(() => {
    week = first_week()
    week.bo.replies(week.vpn_id, "Try it now.")
    (bo, kim) = (week.bo.client.open_tab("/"), week.kim.client.open_tab("/"))
    open_into_outage(bo, "Badge")
    open_into_outage(kim, "VPN")
    week.ann.client.send(Server.absences.end_now(week.absence_id))
    for pause in [39s, 30m] {
      wait(pause)
      expect anns_words_on(bo) == [] and kim.is_visible("Try it now.")
    }
  })
}

// ## Whatever the stand-in is doing

type Doing =
  | replying
  | settling
  | leaving_a_note
  | handing_over
  | opening_unread
  | answering_own
  | searching
  | going_back
  | leaving_and_returning
  | using_another_tab

// The screen may have hidden it by now.
fn try_clicking(tab: BrowserTab, target: Str) {
  if tab.count(target) == 1 and tab.is_visible(target) { tab.click(target) }
}

fn prepare(doing: Doing, tab: BrowserTab) {
  match doing {
    :replying | :settling => tab.type("Message", "Done")
    :leaving_a_note => tab.type("Note", "Done")
    :handing_over => {
      tab.click("Hand over")
      tab.type("New owner", "Cy (cy@example.com)")
    }
    :answering_own => {
      tab.click(css(".subject", text: "Own"))
      tab.type("Message", "Done")
    }
    :going_back => tab.click("Team")
    else => {}
  }
}

fn carry_out(doing: Doing, tab: BrowserTab) {
  match doing {
    :replying | :answering_own => try_clicking(tab, "Reply")
    :settling => try_clicking(tab, "Mark settled")
    :leaving_a_note => try_clicking(tab, "Add note")
    :handing_over => try_clicking(tab, "Hand it over")
    :opening_unread => try_clicking(tab, css(".subject", text: "Badge"))
    :searching => tab.type("Search", "about")
    :going_back => tab.back()
    :leaving_and_returning => {
      tab.click("Team")
      tab.back()
    }
    :using_another_tab => tab.hide()
  }
}

test "from 40 seconds into an outage nothing that's covered shows, whatever is done and when"
    with test_tabs {
  set_time_limit(10m)
  play(() => {
    week = first_week()
    tab = week.bo.client.open_tab("/")
    tab.click(css(".subject", text: "VPN"))
    expect anns_words_on(tab) == ["VPN", "Badge", "network team", "Spare toner"]
    doing = each(Doing.all)
    prepare(doing, tab)
    wait(20s)

    (outage, lost_at) = (each(Outage.all), Clock.now())
    begin(outage, tab)
    if outage is not :server_down {
      week.ann.client.send(Server.absences.end_now(week.absence_id))
    }

    wait(each(0s, 38s))
    carry_out(doing, tab)
    wait(lost_at + 40s - Clock.now())
    always(
      () => anns_words_on(tab).is_empty(),
      () => {
        wait(10s)
        try_clicking(tab, "Dismiss")
        tab.show()
        wait(10s)
      },
    )
  })
}

test "nothing is hidden while the server answers, even if the tab is left in the background"
    with test_tabs {
  set_time_limit(2m)
  play(() => {
    week = first_week()
    tab = week.bo.client.open_tab("/conversations/{week.vpn_id}")
    tab.type("Message", "A long answer")
    if each(true, false) { tab.hide() }
    expect consistently(90s, () => tab.title() == "VPN")
    tab.show()
    expect tab.is_visible("About VPN") and tab.is_focused("Message")
  })
}
