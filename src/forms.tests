// Fills in and sends the forms for accounts, on a tab that's already at the right screen.
import test_tabs { BrowserTab }
import server/scenarios { checkpoint }
import ../share/joining { anyone_may_join }
import ./account { mailed_code }
import ./people { invited }
import ./roles { Role }

pub fn sign_in_by_form(tab: BrowserTab, name: Str, password: Str) {
  tab.type("Email", "{name}@example.com")
  tab.type("Password", password)
  tab.click("Sign in")
}

// Goes as far as asking for a code.
pub fn begin_joining(tab: BrowserTab, name: Str, address: Str) {
  tab.click("Create an account")
  tab.type("Email", address)
  tab.type("Name", name)
  tab.type("Password", "a-password")
  tab.click("Join")
}

pub fn finish_joining(tab: BrowserTab, code: Str) {
  tab.type("Code", code)
  tab.click("Join")
}

pub fn join_by_form(tab: BrowserTab, name: Str) {
  if not anyone_may_join {
    _ = invited(name)
    return sign_in_by_form(tab, name, "a-password")
  }

  since = checkpoint()
  begin_joining(tab, name, "{name}@example.com")
  finish_joining(tab, mailed_code(name, since))
}

pub fn invite_by_form(tab: BrowserTab, name: Str, address: Str, role: Role? = none) {
  tab.click("Invite someone")
  tab.type("Their name", name)
  tab.type("Their email", address)
  if role is some(chosen) { tab.type("Their role", chosen.name) }
  tab.click("Invite")
}

pub fn rename_by_form(tab: BrowserTab, name: Str) {
  tab.type("Name", name)
  tab.click("Change name")
}
