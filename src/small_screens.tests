// What has to be in sight in a small window. These tests need Chromium's layout.
import test_tabs { BoundingBox, BrowserTab, css }
import time { Date }
import server/scenarios { wait }
import ./absences { Plan }
import ./conversation { Subject }
import ./main { play }
import ./office { Actor, everyone, plan, staff }

with scenarios, test_tabs

// ## A long conversation

fn long_conversation(requester: Actor, owner: Actor, subject: Subject) -> Text {
  id = requester.asks(owner, subject)
  for number in 2..=32 { requester.replies(id, "Message {number}") }
  id
}

fn message(text: Str) -> Text { css(".post p", text: text) }

// Whether all of it is inside the window, clear of the bars, and inside each box that scrolls it.
fn is_in_view(tab: BrowserTab, target: Str, window_height: Int, inside: [Str]) -> Bool {
  it = tab.bounding_box(target)
  it.y >= 0.0
    and it.y + it.height <= F64(window_height)
    and not it.overlaps(tab.bounding_box(css(".shell > header nav")))
    and inside.all(selector => {
      box = tab.bounding_box(css(selector))
      box.y <= it.y and it.y + it.height <= box.y + box.height
    })
}

fn shows_message(tab: BrowserTab, text: Str, window_height: Int) -> Bool {
  is_in_view(tab, message(text), window_height, ["article", ".posts"])
}

test "on a phone, a long conversation opens at its newest message, and keeps up until it's scrolled" {
  set_time_limit(2m)
  play(() => {
    (ann, _, _, kim, _) = everyone()
    id = long_conversation(kim, ann, "Printer")
    tab = ann.client.open_tab("/")
    tab.resize(390, 844)
    tab.click(css(".subject", text: "Printer"))
    expect shows_message(tab, "Message 32", 844)
    kim.replies(id, "Message 33")
    wait(3s)
    expect shows_message(tab, "Message 33", 844)

    tab.scroll_by(css(".posts"), 0.0, -10_000.0)
    wait(1s)
    expect shows_message(tab, "About Printer", 844)
    place = tab.bounding_box(message("About Printer"))
    kim.replies(id, "Message 34")
    wait(3s)
    expect tab.is_visible("Message 34") and tab.bounding_box(message("About Printer")) == place
    for target in [css("article h1"), "Message", "Reply", "← All conversations"] {
      expect is_in_view(tab, target, 844, ["article"])
    }
  })
}

test "the newest message is in view in any window, however much is above it" {
  set_time_limit(5m)
  play(() => {
    (ann, bo, _, kim, _) = everyone()
    is_crowded = each(false, true)
    id = long_conversation(kim, ann, if is_crowded { "Printer ".repeat(15) } else { "Printer" })
    if is_crowded {
      _ = ann.goes_away(1, 5, bo.id)
      for _ in 0..10 { ann.leaves_note(id, "Chase the supplier.") }
    }

    tab = ann.client.open_tab("/")
    for number, (width, height) in [(320, 568), (390, 844), (667, 375), (768, 1024), (1280, 720)] {
      tab.resize(width, height)
      tab.visit("/conversations/{id}")
      wait(1s)
      expect (width, shows_message(tab, "Message {32 + number}", height)) == (width, true)
      kim.replies(id, "Message {33 + number}")
      wait(3s)
      expect (width, shows_message(tab, "Message {33 + number}", height)) == (width, true)

      tab.scroll_by(css(".posts"), 0.0, -10_000.0)
      wait(1s)
      tab.focus("Message")
      expect (width, is_in_view(tab, "Message", height, ["article"])) == (width, true)
      tab.scroll_by("Reply", 0.0, -10_000.0)
      wait(1s)
      expect (width, is_in_view(tab, css("article h1"), height, ["article"])) == (width, true)
      tab.visit("/")
    }
  })
}

// ## The Team table

const warning = "Away too, so nobody is here"

fn is_within_width(inner: BoundingBox, outer: BoundingBox) -> Bool {
  outer.x <= inner.x and inner.x + inner.width <= outer.x + outer.width + 0.5
}

test "the warning in the Team table is whole, and its chain is short on a small laptop" {
  set_time_limit(2m)
  play(() => {
    (_, _, _, _, sue) = everyone()
    _ = sue.goes_away(1, 15, none)
    tab = sue.client.open_tab("/team")
    (badge, cell) = (css("td .badge", text: warning), css("td:has(.badge.danger)"))
    for width in [390, 800, 1280, 1024] {
      tab.resize(width, 1400)
      wait(1s)
      expect (width, is_within_width(tab.bounding_box(badge), tab.bounding_box(cell)))
        == (width, true)
      expect not tab.overflows_horizontally(badge)
    }

    // A line of a chain is at least 19 pixels high.
    expect tab.bounding_box(css("td .chain:has(.danger)")).height < 5.0 * 19.0
    expect tab.count(css("th")) == 6 and not tab.overflows_horizontally(css(":has(table), th *"))
  })
}

test "nothing in the Team table or in any chain is cut off, at any width" {
  set_time_limit(5m)
  play(() => {
    longest = staff("w".repeat(64))
    (ann, _, _, kim, sue) = everyone()
    _ = (ann.goes_away(1, 5, longest.id), longest.goes_away(1, 5, none))
    next_year = Date.of(2028, 9, 26) else never
    _ = sue.client.send(Server.absences.add(sue.id, Plan {
      ..plan(1, 1, none),
      last_day: next_year,
    }))

    id = kim.asks(ann, "VPN")

    tab = sue.client.open_tab(each("/team", "/", "/conversations/{id}", "/absences/{ann.id}"))
    for width in [320, 390, 600, 700, 800, 900, 1024, 1280, 1920] {
      tab.resize(width, 1400)
      wait(1s)
      expect tab.is_visible(warning)
      expect (width, tab.overflows_horizontally(css("html, th *, td, .chain, .badge")))
        == (width, false)
    }
  })
}
