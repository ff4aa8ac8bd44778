// Handing a work conversation to a new owner. src/handover_accounts.tests has what that does to an
// account.
import calls { Seen }
import tasks
import test_tabs { BrowserTab, css }
import server/scenarios { kill, start, wait }
import ./inbox
import ./main { play, play_on_new_server }
import ./office { Actor, colleague, everyone, subjects, supervisor, wait_until }
import ./people
import ./team
import ./threads

with scenarios

fn notes_on(id: Str, reader: Actor) -> List<Text> {
  (reader.reads(id).notes else []).map(it => "{it.author}: {it.text}")
}

test "a conversation that's handed over is the new owner's, and the former one is shut out" {
  play(() => {
    (ann, _, cy, kim, sue) = everyone()
    id = kim.asks(ann, "Refund")
    ann.replies(id, "Let me see.")
    ann.leaves_note(id, "Third time")
    _ = kim.asks(cy, "Headset")
    ann.hands(id, cy, "Billing is yours")

    expect subjects(cy.inbox().own) == ["Refund", "Headset"] and subjects(ann.inbox().own) == []
    expect notes_on(id, cy) == ["Ann: Third time", "Ann: Billing is yours"]
    expect kim.reads(id).notes is none and kim.reads(id).owner_email == "cy@example.com"
    expect ann.client.send(Server.inbox.search("Refund", 9)).conversations.is_empty()
    expect cy.client.send(Server.inbox.search("Refund Cy", 9)).conversations.size == 1
    ann.expect_shut_out(id)

    cy.settles(kim.inbox().sent[1].id)
    expect sue.client.send(Server.team.today())
        .map(it => "{it.name} {it.sent_to_them} {it.responsible_for}")
      == ["Ann 0 0", "Bo 0 0", "Cy 1 1", "Sue 0 0"]
    cy.settles(id)
    kim.replies(id, "It hasn't come.")
    expect subjects(cy.inbox().own) == ["Refund"]
    ann.expect_shut_out(id)

    cy.hands(id, ann)
    expect subjects(ann.inbox().own) == ["Refund"]
    cy.expect_shut_out(id)
  })
}

test "a handover is unread for everyone but whoever made it" {
  play(() => {
    (ann, _, cy, kim, _) = everyone()
    id = kim.asks(ann, "Refund")
    _ = cy.goes_away(1, 5, ann.id)
    ann.hands(id, cy)
    expect kim.inbox().sent[0].is_unread
    expect cy.inbox().own[0].is_unread
    expect not ann.inbox().covers[0].conversations[0].is_unread
  })
}

test "work that's handed to someone who is away follows their chain until they're back" {
  play(() => {
    (ann, bo, cy, kim, sue) = everyone()
    holder = [copy bo, copy sue, copy ann][each(0..3)]
    _ = cy.goes_away(1, 5, if holder.id == sue.id { none } else { some(copy holder.id) })
    id = kim.asks(ann, "Refund")
    wait_until(2)
    ann.hands(id, cy)

    wait_until(6, -1s)
    expect holder.covered() == ["Cy: Refund"] and kim.reads(id).route.responsible.id == holder.id
    wait_until(6, 0s)
    for other in [ann, bo, sue] { other.expect_shut_out(id) }
    expect subjects(cy.inbox().own) == ["Refund"]
  })
}

test "a stand-in can't take work, but can be given it" {
  play(() => {
    (ann, bo, _, kim, _) = everyone()
    (id, _) = (kim.asks(ann, "VPN"), ann.goes_away(1, 5, bo.id))
    for to in [copy bo, copy ann] { expect bo.hands(id, to) fails e and e.kind is :invalid }
    ann.hands(id, bo)
    wait_until(8)
    expect subjects(bo.inbox().own) == ["VPN"]
    ann.expect_shut_out(id)
  })
}

test "a stand-in can hand over their own request, but with no note" {
  play(() => {
    (ann, bo, cy, _, _) = everyone()
    (id, _) = (bo.asks(ann, "Monitor"), ann.goes_away(1, 5, bo.id))
    expect bo.hands(id, cy, "Psst") fails e and e.kind is :forbidden
    bo.hands(id, cy)
    expect bo.reads(id).owner.id == cy.id and notes_on(id, cy) == []
  })
}

test "a handover that's refused saves nothing" {
  play(() => {
    (ann, bo, cy, kim, sue) = everyone()
    (refund, badge) = (kim.asks(ann, "Refund"), kim.asks(ann, "Badge"))
    (lunch, monitor) = (kim.asks(ann, "Lunch", :personal), bo.asks(ann, "Monitor"))
    ann.settles(badge)
    sue.client.send(Server.people.invite("Max", "max@example.com", :staff))
    max = sue.client.send(Server.people.list()).first_where(it => it.name == "Max") else never
    saved = [refund, badge, lunch, monitor].map(id => ann.reads(id))

    bad_choice = "Choose someone else who is on the team."
    for (id, to_id, message) in [
      (lunch, cy.id, Text("A personal conversation can't be handed over.")),
      (badge, cy.id, "Ann has already settled this."),
      (monitor, bo.id, bad_choice),
      (refund, kim.id, bad_choice),
      (refund, max.id, bad_choice),
      (refund, ann.id, bad_choice),
    ] {
      call = Server.threads.hand_over(Seen.of(ann.reads(id).progress), to_id, "Yours")
      expect ann.client.send(call) fails e and e.message == message
    }

    to_cy = Server.threads.hand_over(Seen.of(ann.reads(refund).progress), cy.id, none)
    expect kim.client.send(to_cy) fails e and e.kind is :forbidden
    expect sue.client.send(to_cy) fails e and e.kind is :not_found
    expect saved.all(it => ann.reads(it.progress.id) == it)
    expect ann.inbox().own.all(it => it.is_unread)
  })
}

test "a screen that hasn't shown a handover's line can't settle or hand over" {
  play(() => {
    (ann, bo, cy, kim, _) = everyone()
    id = kim.asks(ann, "Refund")
    seen = Seen.of(ann.reads(id).progress)
    ann.hands(id, cy)
    cy.hands(id, ann)
    for call in [Server.threads.settle(seen, none), Server.threads.hand_over(seen, bo.id, none)] {
      expect ann.client.send(call) fails e and e.message.starts_with("There's a new message.")
    }
  })
}

test "of two handovers at the same moment, just one is saved" {
  play(() => {
    (ann, bo, cy, kim, sue) = everyone()
    (id, _) = (kim.asks(ann, "VPN"), ann.goes_away(1, 5, bo.id))
    seen = Seen.of(ann.reads(id).progress)
    moves = [
      (copy ann.client, Server.threads.hand_over(seen, cy.id, "For Cy")),
      (copy bo.client, Server.threads.hand_over(seen, sue.id, "For Sue")),
    ]
    simulate(only: [], () => {
      statuses = tasks.map_index(2, i => moves[i].0.post_call(moves[i].1).status())
      expect statuses.sorted() == [200, 404]
      (by, to) = if statuses[0] == 200 { (copy ann, copy cy) } else { (copy bo, copy sue) }
      thread = to.reads(id)
      expect thread.owner.id == to.id and thread.posts.map(it => it.author.id) == [kim.id, by.id]
      expect notes_on(id, to) == ["{thread.posts[1].author.name}: For {thread.owner.name}"]
      for former in [copy ann, copy bo] { former.expect_shut_out(id) }
    })
  })
}

test "a handover is saved whole and once, even if the server crashes and it's sent again" {
  play(() => {
    (ann, _, cy, kim, _) = everyone()
    id = kim.asks(ann, "Refund")
    same_call = ann.client.with_header("idempotency-key", "k1")
    handing = Server.threads.hand_over(Seen.of(ann.reads(id).progress), cy.id, "Yours")
    _ = simulate(() => same_call.post_call(handing))
    kill()
    start([])
    same_call.send(handing)
    expect cy.reads(id).posts.size == 2 and notes_on(id, cy) == ["Ann: Yours"]
  })
}

test "a leaver's work that's handed over doesn't come back when they rejoin" {
  play(() => {
    (ann, bo, _, kim, sue) = everyone()
    (refund, badge) = (kim.asks(ann, "Refund"), kim.asks(ann, "Badge"))
    ann.becomes(:colleague)
    sue.hands(refund, bo)
    kill()
    start([])
    ann.becomes(:staff)

    expect subjects(ann.inbox().own) == ["Badge"] and subjects(bo.inbox().own) == ["Refund"]
    ann.expect_shut_out(refund)
    for id in [refund, badge] { sue.expect_shut_out(id) }
  })
}

test "an owner who has left the team can't hand over from an old screen" {
  play(() => {
    (ann, bo, _, kim, sue) = everyone()
    id = kim.asks(ann, "Refund")
    handing = Server.threads.hand_over(Seen.of(ann.reads(id).progress), bo.id, none)
    (leaving, refusal) = [
      (Server.people.set_role(ann.id, :colleague), 404),
      (Server.people.set_disabled(ann.id, true), 401),
    ][each(0, 1)]
    sue.client.send(leaving)
    expect ann.client.post_call(handing).status() == refusal and kim.reads(id).owner.id == ann.id
  })
}

// ## Through the page

fn history_on(tab: BrowserTab) -> List<Text> {
  tab.texts(css(".byline strong, .byline .badge, .post p, .event"))
}

test "a handover has a line, and each message keeps the byline that it was written with"
    with test_tabs {
  play(() => {
    (ann, bo, cy, kim, _) = everyone()
    (id, _) = (kim.asks(ann, "VPN"), ann.goes_away(1, 5, bo.id))
    ann.replies(id, "Ask Bo.")
    bo.replies(id, "Ask Cy.")
    bo.hands(id, cy, "Needs a certificate")
    wait_until(8)
    _ = cy.goes_away(8, 9, ann.id)
    ann.replies(id, "Me again.")
    cy.replies(id, "Sorry.")
    cy.hands(id, bo)

    tab = kim.client.open_tab("/conversations/{id}")
    expect history_on(tab) == [
      "Kim",
      "About VPN",
      "Ann",
      "Ask Bo.",
      "Bo",
      "for Ann",
      "Ask Cy.",
      "Bo handed this from Ann to Cy on Mar 1, 2027",
      "Ann",
      "for Cy",
      "Me again.",
      "Cy",
      "Sorry.",
      "Cy handed this to Bo on Mar 8, 2027",
    ]
    expect tab.texts(css(".preview, .whereabouts"))
      == ["Cy handed this to Bo", "Bo is responsible."]
    expect tab.is_visible("From Kim (kim@example.com) to Bo (bo@example.com)")
    expect not tab.received_text().contains("certificate")
  })
}

test "only whoever is responsible reads that they are" with test_tabs {
  play(() => {
    (ann, bo, cy, kim, sue) = everyone()
    (id, _) = (kim.asks(ann, "Refund"), bo.goes_away(1, 5, cy.id))
    ann.becomes(:colleague)
    sue.hands(id, bo)
    [bos, cys] = [bo, cy].map(it => it.client.open_tab("/conversations/{id}")) else never
    expect bos.is_visible("Cy is responsible.") and cys.is_visible("You are responsible.")
    expect bos.is_visible("Sue handed this from Ann to Bo on Mar 1, 2027")
  })
}

fn choices_on(tab: BrowserTab) -> List<Text> { tab.texts(css("option:not([value=''])")) }

// Opens the conversation and its form, and chooses Cy.
fn choose_cy(actor: Actor, id: Str) -> BrowserTab {
  tab = actor.client.open_tab("/conversations/{id}")
  tab.click("Hand over")
  tab.type("New owner", "Cy (cy@example.com)")
  tab
}

test "Ann hands a conversation to Cy, who finds it unread, with her note" with test_tabs {
  play(() => {
    (ann, _, cy, kim, _) = everyone()
    id = kim.asks(ann, "Refund")
    ann.replies(id, "Let me see.")
    anns = choose_cy(ann, id)
    expect choices_on(anns)
      == ["Bo (bo@example.com)", "Cy (cy@example.com)", "Sue (sue@example.com)"]
    expect anns.is_visible("Cy would be responsible today.")
    anns.type("Handover note", "Billing is yours")
    anns.click("Hand it over")
    expect anns.address() == "/" and anns.is_visible("Handed to Cy.")
    expect not anns.screen().contains("Refund") and not anns.screen().contains("isn't with you")

    cys = cy.client.open_tab("/")
    cys.click(css(".unread .subject", text: "Refund"))
    expect history_on(cys)
      == ["Kim", "About Refund", "Ann", "Let me see.", "Ann handed this to Cy on Mar 1, 2027"]
    expect cys.texts(css(".whereabouts, .note"))
      == ["You are responsible.", "Ann's note, Mar 1: Billing is yours"]

    kims = kim.client.open_tab("/conversations/{id}")
    expect kims.is_visible("From Kim (kim@example.com) to Cy (cy@example.com)")
    expect history_on(kims) == history_on(cys) and not kims.received_text().contains("Billing")
  })
}

test "only open work offers a handover, and only to those who answer for it" with test_tabs {
  set_time_limit(2m)
  play(() => {
    (ann, bo, _, kim, _) = everyone()
    (work, settled) = (kim.asks(ann, "VPN"), kim.asks(ann, "Badge"))
    (personal, own_request) = (kim.asks(ann, "Lunch", :personal), bo.asks(ann, "Monitor"))
    ann.settles(settled)
    _ = ann.goes_away(1, 5, bo.id)
    for (actor, id) in [(kim, work), (ann, settled), (ann, personal)] {
      expect not actor.client.open_tab("/conversations/{id}").is_visible("Hand over")
    }

    for (actor, id, has_note) in [
      (bo, work, true),
      (ann, own_request, true),
      (bo, own_request, false),
    ] {
      tab = choose_cy(actor, id)
      expect choices_on(tab) == ["Cy (cy@example.com)", "Sue (sue@example.com)"]
      expect tab.is_visible("Handover note") == has_note
      if has_note { tab.click("Cancel") } else { tab.click("Hand it over") }
      tab.close()
    }

    expect [work, own_request].map(id => bo.reads(id).owner.name) == ["Ann", "Cy"]
  })
}

test "the form says who would be responsible for someone who is away" with test_tabs {
  play(() => {
    (ann, bo, cy, kim, sue) = everyone()
    cases: List<(Text?, Bool, Text)> = [
      (some(bo.id), false, "Bo would be responsible today."),
      (some(ann.id), false, "You would be responsible today."),
      (none, false, "Sue would be responsible today."),
      (none, true, "Sue would be responsible today. Nobody is here to cover it."),
    ]
    (stand_in_id, is_sue_away, told) = cases[each(0..4)]
    (id, _) = (kim.asks(ann, "Refund"), cy.goes_away(1, 5, stand_in_id))
    if is_sue_away { _ = sue.goes_away(1, 5, none) }
    wait_until(2)
    tab = choose_cy(ann, id)
    expect tab.is_visible("Cy is back on Sat, Mar 6. {told}")
    tab.click("Hand it over")
    expect cy.reads(id).notes?.size == 0
    expect tab.is_visible("Covering for Cy") == (stand_in_id == ann.id)
  })
}

test "a team of one has nobody to write to or to hand over to" with test_tabs {
  play_on_new_server(() => {
    kims = colleague("Kim").client.open_tab("/conversations/new")
    admins = supervisor().client.open_tab("/conversations/new")
    expect admins.is_visible("There's nobody to write to yet. An admin adds people to the team.")
    for choice in ["Admin (sue@example.com)", "Work"] { kims.click(choice) }
    expect kims.is_visible("This goes straight to Admin.")
    kims.type("Subject", "VPN")
    kims.type("Message", "It's down.")
    kims.click("Send")

    admins.visit(kims.address())
    admins.click("Hand over")
    expect admins.is_visible("There's nobody else on the team to hand this to.")
    admins.click("Hand it over")
    expect admins.is_visible("Choose someone else who is on the team.")
  })
}

type Mishap = message_on_its_way | message_just_drawn | choice_leaves_unseen | choice_leaves

test "a refused handover keeps its note, and can be sent again" with test_tabs {
  set_time_limit(2m)
  play(() => {
    (ann, bo, cy, kim, sue) = everyone()
    (id, mishap) = (kim.asks(ann, "Refund"), each(Mishap.all))
    tab = choose_cy(ann, id)
    tab.type("Handover note", "Billing is yours")
    is_late = mishap is :message_on_its_way | :choice_leaves_unseen
    if is_late {
      tab.set_network(:late_request(2s), only: "/_calls/threads/hand_over")
      tab.click("Hand it over")
    }

    if mishap is :message_on_its_way | :message_just_drawn {
      kim.replies(id, "And the postage.")
    } else {
      cy.becomes(:colleague)
    }

    wait(5s)
    tab.set_network(:ok)
    if not is_late { tab.click("Hand it over") }
    expect tab.screen().contains(match mishap {
      :message_on_its_way => "There's a new message. Read it before you hand this over."
      :message_just_drawn => "has changed since"
      :choice_leaves_unseen | :choice_leaves => "Choose someone else who is on the team."
    })

    expect tab.value("Handover note") == "Billing is yours" and notes_on(id, ann) == []

    tab.type("New owner", "Bo (bo@example.com)")
    tab.click("Hand it over")
    expect notes_on(id, bo) == ["Ann: Billing is yours"]
  })
}

test "after two handovers at once, neither screen has the conversation" with test_tabs {
  play(() => {
    (ann, bo, cy, kim, sue) = everyone()
    (id, _) = (kim.asks(ann, "VPN"), ann.goes_away(1, 5, bo.id))
    (anns, bos) = (choose_cy(ann, id), choose_cy(bo, id))
    bos.type("New owner", "Sue (sue@example.com)")
    for tab in [anns, bos] {
      tab.type("Handover note", "Yours")
      tab.set_network(:late_request(2s), only: "/_calls/threads/hand_over")
    }

    for tab in [anns, bos] { tab.click("Hand it over") }
    wait(5s)
    for tab in [anns, bos] { expect not (tab.title() + tab.screen()).contains("VPN") }
    bo.expect_shut_out(id)
    thread = kim.reads(id)
    expect thread.posts.size == 2
      and notes_on(id, if thread.owner.id == cy.id { cy } else { sue }).size == 1
  })
}
