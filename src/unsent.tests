// What someone has typed and not sent, when something hides its box.
import test_tabs { BrowserTab, css }
import server/scenarios { becomes_true, wait }
import ./first_week { FirstWeek, first_week }
import ./main { play }

with scenarios, test_tabs

fn open(tab: BrowserTab, subject: Str) { tab.click(css(".subject", text: subject)) }

type Return = by_list | by_back | by_reload

test "a stand-in's reply is back after an outage that hid it, and is sent once" {
  set_time_limit(2m)
  play(() => {
    week = first_week()
    tab = week.bo.client.open_tab("/")
    open(tab, "VPN")
    tab.type("Message", "A long answer")
    tab.set_network(:offline)
    expect becomes_true(40s, () => not tab.is_visible("About VPN"))

    way = each(Return.all)
    if way is :by_reload { tab.reload() } else { open(tab, "Own") }
    wait(each(1s, 1m))
    tab.set_network(:ok)
    wait(10s)
    match way {
      :by_list => open(tab, "VPN")
      :by_back => tab.back()
      :by_reload => {}
    }

    expect tab.value("Message") == "A long answer"
    tab.click("Reply")
    open(tab, "Own")
    open(tab, "VPN")
    expect tab.value("Message") == "" and week.vpn_messages() == ["About VPN", "A long answer"]
  })
}
