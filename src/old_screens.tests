// The server can only refuse a screen that asks. These tests are for one that can't reach it.
import test_server
import test_tabs { BrowserTab, css }
import server/scenarios { becomes_true, kill, wait }
import ./absences
import ./busy_week { busy_week }
import ./main { play }
import ./office { wait_until }

with scenarios

test "a conversation goes from a stand-in's screen that was offline at midnight" with test_tabs {
  play(() => {
    week = busy_week()
    wait_until(6, -10s)
    tab = week.bo.client.open_tab("/conversations/{week.vpn_id}")
    tab.set_network(:offline)
    wait_until(6, 10s)
    expect not tab.screen().contains("About VPN")
  })
}

type Outage = offline | server_down | replies_lost

fn begin(outage: Outage, tab: BrowserTab) {
  match outage {
    :offline => tab.set_network(:offline)
    :server_down => kill()
    :replies_lost => tab.set_network(:lost_reply(test_server.every_time), only: "/_calls/")
  }
}

type Place = inbox | settled | search | conversation

fn go_to(place: Place, tab: BrowserTab) {
  match place {
    :inbox => {}
    :settled => tab.click(css("[role=tab]", text: "Settled"))
    :search => tab.type("Search", "about")
    :conversation => tab.click(css(".subject", text: "VPN"))
  }
}

// These are in the subjects, messages and notes that Cy has from Ann, and in her briefing.
const anns_words: List<Text> = ["VPN", "Badge", "certificate", "network team", "Spare toner"]

fn anns_words_on(tab: BrowserTab) -> List<Text> {
  shown = tab.title() + tab.screen()
  anns_words.filter(word => shown.contains(word))
}

test "a stand-in's screen keeps nothing of the owner's, wherever it is and however it's cut off"
    with test_tabs {
  set_time_limit(3m)
  play(() => {
    week = busy_week()
    week.cy.leaves_note(week.vpn_id, "Chase the network team.")
    week.cy.settles(week.kim.asks(week.ann, "Badge reader"))
    tab = week.cy.client.open_tab("/")
    go_to(each(Place.all), tab)
    expect becomes_true(3s, () => not anns_words_on(tab).is_empty())

    outage = each(Outage.all)
    begin(outage, tab)
    if outage is not :server_down {
      week.ann.client.send(Server.absences.end_now(week.absence_id))
    }

    wait(1m)
    if tab.is_visible("Dismiss") { tab.click("Dismiss") }
    expect anns_words_on(tab) == []
  })
}

test "an outage hides nobody's own conversations, and a stand-in's typing outlasts it"
    with test_tabs {
  play(() => {
    week = busy_week()
    [cy, ann, kim] = [week.cy, week.ann, week.kim].map(
      it => it.client.open_tab("/conversations/{week.vpn_id}")
    ) else never
    cy.type("Message", "It has come.")
    cy.click("Hand over")
    cy.type("Handover note", "Yours")
    for tab in [cy, ann, kim] { tab.set_network(:offline) }
    wait(10s)
    expect cy.texts(css(".subject")) == ["Headset"] and not cy.is_visible("About VPN")
    expect not cy.is_visible("Handover note")
    for tab in [ann, kim] {
      expect tab.is_visible("About VPN") and tab.texts(css(".subject")).has("VPN")
    }

    cy.set_network(:ok)
    expect becomes_true(10s, () => cy.is_visible("About VPN"))
    expect cy.value("Handover note") == "Yours"
    cy.click("Cancel")
    expect cy.value("Message") == "It has come." and cy.is_visible("Inbox 4")
  })
}
