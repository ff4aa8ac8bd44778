// The example in README.md, step by step.
import test_tabs { BrowserTab, css, open_tab }
import server/scenarios { checkpoint }
import ./account { mailed_code }
import ./forms { invite_by_form, join_by_form, sign_in_by_form }
import ./main { play_on_new_server }

fn sign_out(tab: BrowserTab) {
  tab.click("Account menu")
  tab.click("Sign out")
}

fn switch_to(name: Str, tab: BrowserTab) {
  sign_out(tab)
  sign_in_by_form(tab, name, "a-password")
}

test "a newcomer gets from a new server to an absence's account" with scenarios, test_tabs {
  set_time_limit(2m)
  play_on_new_server(() => {
    (tab, since) = (open_tab("/"), checkpoint())
    sign_in_by_form(tab, "sue", "a-password")
    tab.click("People")
    invite_by_form(tab, "Ann", "ann@example.com", role: :staff)
    invite_by_form(tab, "Bo", "bo@example.com", role: :staff)
    for name in ["ann", "bo"] {
      tab.visit("/reset#{mailed_code(name, since)}")
      tab.type("Password", "a-password")
      tab.click("Set password")
      tab.click("Sign in with it")
    }

    sign_in_by_form(tab, "ann", "a-password")
    tab.click("Absences")
    tab.click("Enter an absence")
    for field in ["First day away", "Last day away"] { tab.type(field, "2027-03-01") }
    tab.type("Stand-in", "Bo (bo@example.com)")
    tab.click("Save")

    sign_out(tab)
    join_by_form(tab, "Kim")
    for (subject, kind) in [("VPN", "Work"), ("Toner", "Work"), ("Lunch", "Personal")] {
      for target in ["New conversation", "Ann (ann@example.com)", kind] { tab.click(target) }
      tab.type("Subject", subject)
      tab.type("Message", "Hello")
      tab.click("Send")
    }

    switch_to("bo", tab)
    expect tab.texts(css(".covering h2, .subject")) == ["Covering for Ann", "Toner", "VPN"]
    tab.click(css(".subject", text: "Toner"))
    tab.type("Message", "I've replaced it.")
    tab.click("Mark settled")

    switch_to("ann", tab)
    for button in ["I'm back", "End it"] { tab.click(button) }
    expect tab.is_visible("Welcome back. Mon, Mar 1: 1 settled, 1 still open, 1 held as personal.")
    tab.click("See what happened")
    expect tab.texts(css("h2, h3"))
      == ["1 Still open", "VPN", "1 Held as personal", "Lunch", "1 Settled", "Toner"]
    expect tab.is_visible("Settled by Bo on Mar 1")
    tab.click("I'm caught up")
    expect not tab.screen().contains("Welcome back")

    switch_to("bo", tab)
    expect tab.is_visible("Nothing of yours is open.") and tab.count(css(".subject")) == 0
  })
}
