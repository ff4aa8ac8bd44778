// An address is what tells namesakes apart, so it mustn't look just like another.
import test_tabs { BrowserTab, css, open_tab }
import server/scenarios { anonymous, checkpoint, last_as_reply, wait }
import ./account { mailed_code, signed_in }
import ./earlier_data { play_with_earlier }
import ./forms { begin_joining, finish_joining, invite_by_form, sign_in_by_form }
import ./main { play }
import ./office { staff }
import ./people

with scenarios

const refusal = "Use an address with no accents or letters from other alphabets."

fn listed_addresses() -> List<Text> {
  signed_in("sue").send(Server.people.list()).map(it => it.email).sorted()
}

// Chromium has its own ideas about what's typed in an email field. Asking for a box moves a test
// there.
fn open_in_chromium() -> BrowserTab {
  tab = open_tab("/")
  _ = tab.bounding_box(css("html"))
  tab
}

test "nobody joins or is invited with what only looks like Bo's address" with test_tabs {
  set_time_limit(2m)
  play(() => {
    _ = staff("Bo")
    (address, since) = (each("bo@\u{435}xample.com", "b\u{43e}@example.com"), checkpoint())
    is_joining = each(true, false)
    tab = if is_joining { open_in_chromium() } else { signed_in("sue").open_tab("/people") }
    if is_joining { begin_joining(tab, "Bo", address) } else { invite_by_form(tab, "Bo", address) }
    expect tab.texts(css(".field-error")) == [refusal]
    wait(20s)
    expect since.outgoing_calls("MAIL").is_empty()
    expect listed_addresses() == ["bo@example.com", "sue@example.com"]
  })
}

test "an address whose domain is spelled in ASCII can join, and is shown just so" with test_tabs {
  play(() => {
    (ann, tab, since) = (staff("Ann"), open_in_chromium(), checkpoint())
    begin_joining(tab, "Bo", each("bo@xn--xample-2of.com", " bo@xn--xample-2of.com "))
    wait(20s)
    mail = last_as_reply(since.outgoing_calls("MAIL bo@xn--xample-2of.com"))
    finish_joining(tab, mail.body.lines()[0])
    tab.click("New conversation")
    for choice in ["Ann (ann@example.com)", "Personal"] { tab.click(choice) }
    tab.type("Subject", "Payroll")
    tab.type("Message", "Hello")
    tab.click("Send")
    expect ann.client.open_tab(tab.address())
      .is_visible("From Bo (bo@xn--xample-2of.com) to Ann (ann@example.com)")
  })
}

test "someone who joined earlier with an accent can still sign in and reset their password"
    with test_tabs {
  play_with_earlier("joé", "Joé", _ => {
    (tab, since) = (open_in_chromium(), checkpoint())
    tab.click("Forgot your password?")
    tab.type("Email", "joé@example.com")
    tab.click("Send a link")
    tab.visit("/reset#{mailed_code("joé", since)}")
    tab.type("Password", "another-password")
    tab.click("Set password")
    tab.click("Sign in with it")
    sign_in_by_form(tab, "joé", "another-password")
    expect tab.is_visible("Account menu")
  })
}
