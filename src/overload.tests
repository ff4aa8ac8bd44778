// Anyone who confirms an address can call the server, so nothing that they send may cost much.
import calls { Edit }
import test_tabs
import server/scenarios { wait }
import ./absences { Plan }
import ./main { play }
import ./office { colleague, plan, staff, supervisor }
import ./threads

with scenarios

test "a search for thousands of words is refused" {
  play(() => {
    kim = colleague("Kim")
    _ = kim.asks(staff("Ann"), "Printer")
    words = "printer ".repeat(5_000)
    expect kim.client.post("/_calls/inbox/search", "\{\"words\": \"{words}\", \"count\": 1}")
        .status()
      == 400
  })
}

test "no call takes a request that's much larger than the longest message" {
  play(() => {
    (admin, padding) = (supervisor().client, " ".repeat(200_000))
    paths = scenarios.served_routes().filter(route => route.0 == "POST").map(route => route.1)
    expect paths.has("/_calls/inbox/search")
    expect paths.filter(path => admin.post(path, "\{{padding}}").status() != 413) == []
  })
}

// JSON has to spell out a control character in six bytes.
test "the longest message and the longest briefing get through, whatever they're written in" {
  play(() => {
    (ann, kim, letter) = (staff("Ann"), colleague("Kim"), each("😀", "\u{1}"))
    id = kim.asks(ann, "Printer")
    kim.replies(id, letter.repeat(10_000))
    expect ann.reads(id).posts[1].text == letter.repeat(10_000)

    briefed = Plan { ..plan(2, 3, none), briefing: letter.repeat(2_000) }
    absence_id = ann.client.send(Server.absences.add(ann.id, briefed))
    expect ann.client.send(Server.absences.change(absence_id, Edit.of(briefed, briefed))) == briefed
  })
}

test "a colleague who has written too much is told so, and keeps their text" with test_tabs {
  play(() => {
    kim = colleague("Kim")
    id = kim.asks(staff("Ann"), "Printer")
    replying = Server.threads.reply(id, "😀".repeat(10_000))
    expect List.filled_by(30, _ => kim.client.post_call(replying).status()).last() == 409

    tab = kim.client.open_tab("/conversations/new")
    for choice in ["Ann (ann@example.com)", "Work"] { tab.click(choice) }
    tab.type("Subject", "More")
    tab.paste("Message", "😀".repeat(10_000))
    tab.click("Send")
    expect tab.is_visible("You've written as much as anyone can in a day. Please try again later.")
    expect tab.value("Message").char_count() == 10_000
  })
}

// Three bursts come 13 hours apart. The second goes over the allowance that NOTES.md gives, by its
// number or by its size, and the third fits because the first no longer counts.
test "however a colleague writes, they get their allowance for a day and no more" {
  set_time_limit(2m)
  play(() => {
    (ann, kim) = (staff("Ann"), colleague("Kim"))
    id = kim.client.send(Server.threads.start(ann.id, :work, "Printer", "Hello"))
    var sent: List<(Moment, Int)> = [(Clock.now(), 5)]
    starts_new = each(false, true)
    (text, times): (Text, Int) = each(("Hello", 160), ("😀".repeat(10_000), 13))
    for _ in 0..3 {
      for _ in 0..times {
        sizes = sent.filter(it => it.0 > Clock.now() - 24h).map(it => it.1) + [text.size]
        fits = sizes.size <= 300 and sizes.sum() <= 1_000_000
        reply = if starts_new {
          kim.client.post_call(Server.threads.start(ann.id, :personal, "Again", text))
        } else {
          kim.client.post_call(Server.threads.reply(id, text))
        }

        expect reply.status() == if fits { 200 } else { 409 }
        if fits { sent.push((Clock.now(), text.size)) }
        ann.replies(id, text)  // The team has no limit.
      }

      wait(13h)
    }
  })
}
