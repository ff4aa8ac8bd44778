// What someone has typed and not sent, when something hides its box.
import test_tabs { BrowserTab, css }
import server/scenarios { becomes_true, wait }
import ./account { signed_in }
import ./first_week { FirstWeek, first_week }
import ./forms { sign_in_by_form }
import ./main { play }
import ./absences
import ./people

with scenarios, test_tabs

fn open(tab: BrowserTab, subject: Str) { tab.click(css(".subject", text: subject)) }

type Return = by_list | by_back | by_reload

test "a stand-in's reply is back after an outage that hid it, and is sent once" {
  set_time_limit(2m)
  play(() => {
    week = first_week()
    tab = week.bo.client.open_tab("/")
    open(tab, "VPN")
    tab.type("Message", "A long answer")
    tab.set_network(:offline)
    expect becomes_true(40s, () => not tab.is_visible("About VPN"))

    way = each(Return.all)
    if way is :by_reload { tab.reload() } else { open(tab, "Own") }
    wait(each(1s, 1m))
    tab.set_network(:ok)
    wait(10s)
    match way {
      :by_list => open(tab, "VPN")
      :by_back => tab.back()
      :by_reload => {}
    }

    expect tab.value("Message") == "A long answer"
    tab.click("Reply")
    open(tab, "Own")
    open(tab, "VPN")
    expect tab.value("Message") == "" and week.vpn_messages() == ["About VPN", "A long answer"]
  })
}

// ## Whatever has hidden it

type Hider = outage | outage_as_it_is_sent | outage_past_handback | handover_form | end_of_session

fn hide_box(hider: Hider, tab: BrowserTab, week: FirstWeek) {
  match hider {
    :outage => tab.set_network(:offline)
    :outage_as_it_is_sent => {
      tab.set_network(:offline)
      tab.click("Reply")
    }
    :outage_past_handback => {
      tab.set_network(:offline)
      week.ann.client.send(Server.absences.end_now(week.absence_id))
    }
    :handover_form => tab.click("Hand over")
    :end_of_session => for is_disabled in [true, false] {
      signed_in("sue").send(Server.people.set_disabled(week.bo.id, is_disabled))
    }
  }
}

type Leaving = by_link | by_back | by_reload | by_closing

test "an unsent reply or note is put back or quoted, whatever hid it and however it was left" {
  set_time_limit(10m)
  play(() => {
    week = first_week()
    var tab = week.bo.client.open_tab("/")
    open(tab, "VPN")
    tab.type("Note", "A short note")
    tab.type("Message", "A long answer")
    (hider, address) = (each(Hider.all), tab.address())
    hide_box(hider, tab, week)
    wait(40s)
    expect not tab.is_visible("Message")

    leaving = each(Leaving.all)
    match leaving {
      :by_link => if hider is not :end_of_session { tab.click("Team") }
      :by_back => tab.back()
      :by_reload => tab.reload()
      :by_closing => tab.close()
    }

    wait(1m)
    if leaving is :by_closing { tab = week.bo.client.open_tab(address) }
    tab.set_network(:ok)
    wait(10s)
    if hider is :end_of_session { sign_in_by_form(tab, "bo", "a-password") }
    if tab.address() != address {
      if leaving is :by_back { tab.forward() } else { tab.back() }
    }

    // The screen's text includes what's in its fields.
    wait(5s)
    expect tab.screen().contains("A long answer") and tab.screen().contains("A short note")
    expect week.vpn_messages() == ["About VPN"]
  })
}

test "on a phone, a reply is back after the list has taken its place" {
  play(() => {
    tab = first_week().bo.client.open_tab("/")
    tab.resize(390, 844)
    open(tab, "VPN")
    tab.type("Message", "A long answer")
    tab.click("← All conversations")
    open(tab, "VPN")
    expect tab.value("Message") == "A long answer"
  })
}

test "a reply that Back returns to during an outage is there once that's over" {
  play(() => {
    tab = first_week().bo.client.open_tab("/")
    open(tab, "VPN")
    tab.type("Message", "A long answer")
    tab.click(each("Team", "Conversations"))
    tab.set_network(:offline)
    wait(40s)
    tab.back()
    wait(10s)
    expect not tab.screen().contains("VPN")
    tab.set_network(:ok)
    expect becomes_true(20s, () => tab.is_visible("About VPN"))
    expect tab.value("Message") == "A long answer"
  })
}
