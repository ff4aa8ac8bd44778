// What handovers do to the account of an absence.
import test_tabs { BrowserTab, css }
import server/scenarios
import ./absences
import ./handback { Account }
import ./main { play }
import ./office { everyone, outcomes, wait_until }

with scenarios

fn help(full: Account) -> List<Text> {
  full.helpers.map(it => "{it.name}: {it.replies} replies, {it.settled} settled")
}

fn cards_on(tab: BrowserTab) -> List<Text> {
  tab.texts(css("h2, h3, .card small, .card p, .note, .badge"))
}

test "an account shows what was handed on as it stood then, and later handovers only mark it"
    with test_tabs {
  set_time_limit(2m)
  play(() => {
    (ann, bo, cy, kim, _) = everyone()
    absence_id = ann.goes_away(1, 5, bo.id)
    (vpn, toner, badge) = (kim.asks(ann, "VPN"), kim.asks(ann, "Toner"), kim.asks(ann, "Badge"))
    _ = kim.asks(ann, "Lunch", :personal)
    bo.settles(toner)
    bo.replies(vpn, "I've asked around.")
    bos = bo.client.open_tab("/")
    bo.hands(vpn, cy, "Needs a certificate")
    cy.replies(vpn, "Secret fix")
    cy.leaves_note(vpn, "Secret note")
    cy.settles(vpn)
    bos.visit("/conversations/{vpn}")
    expect not bos.received_text().contains("Secret")
    bos.close()
    wait_until(8)

    tab = ann.client.open_tab("/")
    welcome = "Welcome back. Mon, Mar 1 – Fri, Mar 5: 1 settled, 1 still open, 1 held as personal, 1 handed on."
    expect tab.is_visible(welcome)
    tab.click("See what happened")
    expect tab.texts(css(".helpers strong, .helpers small")) == ["Bo", "1 reply, 1 settled"]
    still_open: List<Text> = [
      "1 Still open",
      "Badge",
      "From Kim",
      "“About Badge”",
      "Last from Kim on Mar 1",
      "Left unanswered",
    ]
    the_rest: List<Text> = [
      "1 Held as personal",
      "Lunch", "From Kim", "“About Lunch”", "Last from Kim on Mar 1", "Left unanswered",
      "1 Settled",
      "Toner", "From Kim", "Settled by Bo on Mar 1",
      "1 Handed on",
      "VPN", "From Kim", "“I've asked around.”", "Last from Bo on Mar 1",
      "Bo handed this from Ann to Cy on Mar 1", "Bo's note, Mar 1: Needs a certificate",
    ]
    expect cards_on(tab) == still_open + the_rest
    expect tab.texts(css("h3 a")) == ["Badge", "Lunch", "Toner"]

    ann.hands(badge, bo)
    bo.replies(badge, "Secret badge")
    bo.settles(badge)
    tab.visit("/")
    expect tab.is_visible(welcome)
    tab.click("See what happened")
    expect cards_on(tab) == still_open + ["Handed on since"] + the_rest
    expect tab.texts(css("h3 a")) == ["Lunch", "Toner"]
    expect not tab.received_text().contains("Secret")
  })
}

test "an account has what was handed to the person during the absence, and not after it" {
  play(() => {
    (ann, bo, cy, kim, _) = everyone()
    absence_id = cy.goes_away(1, 5, bo.id)
    (refund, badge) = (kim.asks(ann, "Refund"), kim.asks(ann, "Badge"))
    wait_until(2)
    ann.hands(refund, cy)
    wait_until(8)
    ann.hands(badge, cy)
    full = cy.account(absence_id)
    expect outcomes(full) == ["Refund: still_open"] and help(full) == []
    expect full.items[0].awaits_answer and full.items[0].last_author == "Kim"
  })
}

test "work that's handed on and back is listed once, without those who had it meanwhile"
    with test_tabs {
  play(() => {
    (ann, bo, cy, kim, _) = everyone()
    absence_id = ann.goes_away(1, 5, bo.id)
    id = kim.asks(ann, "VPN")
    bo.hands(id, cy)
    cy.replies(id, "Not mine.")
    cy.hands(id, ann)
    expect kim.reads(id).route.responsible.id == bo.id
    wait_until(8)

    expect help(ann.account(absence_id)) == []
    tab = ann.client.open_tab("/")
    expect tab.is_visible(
      "Welcome back. Mon, Mar 1 – Fri, Mar 5: 0 settled, 1 still open, 0 held as personal."
    )
    tab.click("See what happened")
    expect tab.texts(css("h2, h3 a, .badge"))
      == ["1 Still open", "VPN", "0 Held as personal", "0 Settled"]
  })
}

test "work that's handed on twice is shown at the last handover, even once it has come back" {
  play(() => {
    (ann, bo, cy, kim, sue) = everyone()
    (earlier, id) = (kim.asks(ann, "Badge"), kim.asks(ann, "VPN"))
    ann.hands(earlier, cy)
    wait_until(2)
    absence_id = ann.goes_away(2, 5, bo.id)
    bo.hands(id, cy, "First")
    cy.hands(id, ann)
    bo.replies(id, "Back with me.")
    bo.hands(id, sue, "Second")
    sue.hands(id, cy, "Third")
    wait_until(8)
    cy.replies(id, "Later")

    for may_open in [false, true] {
      if may_open { cy.hands(id, ann) }
      full = ann.account(absence_id)
      expect outcomes(full) == ["VPN: handed_on"] and help(full) == ["Bo: 1 replies, 0 settled"]
      item = full.items[0]
      expect item.handover?.to.id == sue.id and item.last_text == "Back with me."
      expect item.notes.map(it => it.text) == ["First", "Second"]
      expect (item.is_settled_now is not none) == may_open and not item.is_handed_on_since
    }
  })
}

test "settled work that's reopened and handed on stays under Settled, with no word of the rest" {
  play(() => {
    (ann, bo, cy, kim, _) = everyone()
    absence_id = ann.goes_away(1, 1, bo.id)
    id = kim.asks(ann, "Toner")
    bo.settles(id)
    wait_until(2)
    kim.replies(id, "Again")
    ann.hands(id, cy)
    full = ann.account(absence_id)
    expect outcomes(full) == ["Toner: settled"]
    expect full.items[0].is_settled_now is none and full.items[0].is_handed_on_since

    // As Cy's stand-in she can open it again.
    _ = cy.goes_away(2, 2, ann.id)
    item = ann.account(absence_id).items[0]
    expect item.is_settled_now == false and item.is_handed_on_since
  })
}

test "an account has nothing that was written in the very millisecond after a handover" {
  play(() => {
    (ann, bo, cy, kim, _) = everyone()
    absence_id = ann.goes_away(1, 5, bo.id)
    id = kim.asks(ann, "VPN")
    wait_until(1, 10h)
    kim.replies(id, "Any news?")
    scenarios.move_clock(-30s)  // Every change now gets the last one's time.
    bo.hands(id, cy, "Yours")
    cy.leaves_note(id, "Secret")
    cy.settles(id, "Secret")
    wait_until(8)
    [item] = ann.account(absence_id).items else panic("it's listed once")
    expect item.last_text == "Any news?" and item.notes.map(it => it.text) == ["Yours"]
    expect item.handover?.at == cy.reads(id).posts[3].at
  })
}

type Return = at_midnight | early | early_and_clock_set_back

test "a handover just before the return is in the account, and one just after it isn't" {
  play(() => {
    (ann, bo, cy, kim, _) = everyone()
    absence_id = ann.goes_away(1, 1, bo.id)
    (before, after, incoming) = (kim.asks(ann, "VPN"), kim.asks(ann, "Badge"), kim.asks(cy, "Desk"))
    how = each(Return.all)
    wait_until(1, 9h + 10m)
    if how is :early {
      kim.replies(before, "Any news?")
      scenarios.move_clock(-30s)
    }

    ann.hands(before, cy)
    if how is :at_midnight {
      wait_until(2, 0s)
    } else {
      ann.client.send(Server.absences.end_now(absence_id))
    }

    if how is :early_and_clock_set_back { scenarios.move_clock(-1h) }
    ann.hands(after, cy)
    cy.hands(incoming, ann)
    cy.settles(after)
    wait_until(8)
    expect outcomes(ann.account(absence_id)) == ["Badge: still_open", "VPN: handed_on"]
  })
}
