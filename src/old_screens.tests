// The server can only refuse a screen that asks. These tests are for one that can't reach it.
import test_tabs { BrowserTab, css }
import server/scenarios { becomes_true, kill, wait }
import ./absences
import ./busy_week { busy_week }
import ./main { play }

with scenarios

type Outage = offline | server_down | silent_line

fn begin(outage: Outage, tab: BrowserTab) {
  match outage {
    :offline => tab.set_network(:offline)
    :server_down => kill()
    :silent_line => tab.set_network(:hold_streams)
  }
}

type Place = inbox | settled | search | conversation

fn go_to(place: Place, tab: BrowserTab) {
  match place {
    :inbox => {}
    :settled => tab.click(css("[role=tab]", text: "Settled"))
    :search => tab.type("Search", "about")
    :conversation => tab.click(css(".subject", text: "VPN"))
  }
}

// These are in the subjects, messages and notes that Cy has from Ann, and in her briefing.
const anns_words: List<Text> = ["VPN", "Badge", "certificate", "network team", "Spare toner"]

fn anns_words_on(tab: BrowserTab) -> List<Text> {
  shown = tab.title() + tab.screen()
  anns_words.filter(word => shown.contains(word))
}

test "a stand-in's screen keeps nothing of the owner's, wherever it is and however it's cut off"
    with test_tabs {
  set_time_limit(3m)
  play(() => {
    week = busy_week()
    week.cy.leaves_note(week.vpn_id, "Chase the network team.")
    week.cy.settles(week.kim.asks(week.ann, "Badge reader"))
    tab = week.cy.client.open_tab("/")
    go_to(each(Place.all), tab)
    expect becomes_true(3s, () => not anns_words_on(tab).is_empty())

    outage = each(Outage.all)
    begin(outage, tab)
    if outage is not :server_down {
      week.ann.client.send(Server.absences.end_now(week.absence_id))
    }

    wait(1m)
    if tab.is_visible("Dismiss") { tab.click("Dismiss") }
    expect anns_words_on(tab) == []
  })
}
