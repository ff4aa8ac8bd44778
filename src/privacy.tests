// Each test plays a scene in two worlds that differ only in a secret. The outsiders then make every
// call, including any that's added later, and the test fails if one of their replies differs. It
// only finds a leak of what the scene has, so each secret is taken through all of its states.
import calls { Edit, Seen }
import server/scenarios { Reply, anonymous, wait }
import server/two_worlds
import ./absences { Booking, Plan }
import ./conversation { Kind, Progress }
import ./handback
import ./main { play }
import ./notes
import ./office { Actor, colleague, plan, staff, supervisor, wait_until }
import ./people
import ./threads

with scenarios

// Leaves one conversation unread, one read and answered, one settled and one reopened.
fn converse(requester: Actor, owner: Actor, kind: Kind) -> Reply {
  [_, answered, settled, reopened] =
    [0; 4].map(_ => requester.asks(owner, "Diagnosis", kind)) else never
  owner.marks_read(answered)
  owner.replies(answered, "Sorry")
  for id in [copy settled, copy reopened] {
    owner.settles(id, "Sorry")
    requester.marks_read(id)
  }

  requester.replies(reopened, "Sorry")
  requester.client.post_call(Server.threads.show(settled))
}

// This query has too many inputs for two_worlds to find a valid call by itself.
fn previews_cover_by(outsider: Actor, stand_in: Actor) {
  _ = outsider.client.post_call(Server.absences.preview(outsider.id, plan(1, 31, stand_in.id)))
}

// So has this call. A wrong count has its own refusal.
fn tries_handing(outsider: Actor, id: Str, to: Actor) {
  for entry_count in 1..=3 {
    seen = Seen.of(Progress { id, entry_count })
    _ = outsider.client.post_call(Server.threads.hand_over(seen, to.id, "Mine"))
  }
}

// ## Personal conversations

test "neither a stand-in nor the supervisor can tell that a personal conversation exists" {
  set_time_limit(10m)
  two_worlds.run(play, worlds => {
    (ann, bo, kim, sue) = (staff("Ann"), staff("Bo"), colleague("Kim"), supervisor())
    _ = (ann.goes_away(1, 5, bo.id), kim.asks(ann, "Printer"))
    _ = worlds.secretly(owner: kim.client, outsiders: [bo.client, sue.client, anonymous()], () => {
      kim.client.post_call(Server.threads.start(ann.id, :personal, "Diagnosis", "Confidential"))
    })

    _ = kim.asks(ann, "Mouse")
    for outsider in [bo, sue] { previews_cover_by(outsider, ann) }
  })
}

type Owner = away | back | gone

fn keep_personal_conversations_secret(owner_ends_up: Owner) {
  two_worlds.run(play, worlds => {
    (ann, bo, kim, sue) = (staff("Ann"), staff("Bo"), colleague("Kim"), supervisor())
    outsiders = [copy bo.client, copy sue.client]
    _ = (ann.goes_away(2, 2, bo.id), kim.asks(ann, "Printer"))
    _ = worlds.secretly(owner: kim.client, outsiders, () => converse(kim, ann, :personal))
    wait_until(2)
    shown = worlds.secretly(owner: kim.client, outsiders, () => converse(kim, ann, :personal))
    bo.settles(kim.asks(ann, "Mouse"))
    tries_handing(bo, shown.text_at("progress.id"), sue)
    tries_handing(sue, shown.text_at("progress.id"), bo)
    previews_cover_by(bo, ann)
    match owner_ends_up {
      :away => {}
      :back => wait_until(3)
      :gone => sue.client.send(Server.people.set_disabled(ann.id, true))
    }
  })
}

test "personal conversations leave no trace while their owner is away" {
  set_time_limit(10m)
  keep_personal_conversations_secret(:away)
}

test "personal conversations leave no trace once their owner is back" {
  set_time_limit(10m)
  keep_personal_conversations_secret(:back)
}

test "personal conversations leave no trace once their owner has left the team" {
  set_time_limit(10m)
  keep_personal_conversations_secret(:gone)
}

// In the scenes above, Ann's work has waited longer, which would hide these from the Team table.
test "personal conversations leave no trace when they've waited longer than any work" {
  set_time_limit(10m)
  two_worlds.run(play, worlds => {
    (ann, bo, kim, sue) = (staff("Ann"), staff("Bo"), colleague("Kim"), supervisor())
    outsiders = [copy bo.client, sue.client]
    _ = ann.goes_away(2, 9, bo.id)
    _ = worlds.secretly(owner: kim.client, outsiders, () => converse(kim, ann, :personal))
    wait_until(3)
    _ = kim.asks(ann, "Printer")
    wait_until(5)
    previews_cover_by(bo, ann)
  })
}

// ## Work that isn't with the stand-in

test "the team can't tell which request has waited longest, or who asked" {
  set_time_limit(10m)
  two_worlds.run(play, worlds => {
    (ann, bo, kim, lee) = (staff("Ann"), staff("Bo"), colleague("Kim"), colleague("Lee"))
    (kims, lees) = (kim.asks(ann, "Printer"), lee.asks(ann, "Mouse"))
    _ = worlds.secretly_either(
      owner: ann.client,
      outsiders: [copy bo.client],
      () => ann.client.post_call(Server.threads.reply(kims, "Soon")),
      () => ann.client.post_call(Server.threads.reply(lees, "Soon")),
    )
    wait_until(4, 12h)
    _ = bo.reads(bo.asks(ann, "Desk"))
    previews_cover_by(bo, ann)
  })
}

// The team may know how much open work Ann has, and its longest wait. So those are the same in both
// worlds, where nobody answers her oldest request.
fn keep_handed_back_work_secret(for_time: Duration, except: List<Text>) {
  two_worlds.run(play, except: except, worlds => {
    (ann, bo, kim) = (staff("Ann"), staff("Bo"), colleague("Kim"))
    _ = kim.asks(ann, "Desk")
    absence_id = ann.goes_away(1, 1, bo.id)
    (left_open, settled) = (kim.asks(ann, "Printer"), kim.asks(ann, "Mouse"))
    bo.marks_read(left_open)
    bo.replies(left_open, "Soon")
    bo.leaves_note(left_open, "Soon")
    bo.settles(settled)
    wait_until(2, 0s)

    _ = worlds.secretly(owner: ann.client, outsiders: [copy bo.client], () => {
      ann.client.send(Server.handback.mark_reviewed(absence_id))
      kim.replies(settled, "Botched")
      ann.marks_read(settled)
      ann.leaves_note(left_open, "Botched")
      ann.settles(left_open, "Sorry")
      ann.client.post_call(Server.threads.show(settled))
    })

    wait(for_time)
    for id in [left_open, settled] { bo.expect_shut_out(id) }
    extended = Edit.of(plan(1, 1, bo.id), plan(1, 9, bo.id))
    _ = bo.client.post_call(Server.absences.change(absence_id, extended))
    previews_cover_by(bo, ann)
  })
}

// So soon after the secret, a sign-in that's held back gets a different random token in each world.
test "a stand-in can't tell what becomes of their work from the moment that it's handed back" {
  set_time_limit(10m)
  keep_handed_back_work_secret(0s, ["POST /_calls/account/sign_in"])
}

test "a former stand-in can't tell what became of the work that they handed back" {
  set_time_limit(10m)
  keep_handed_back_work_secret(24h, [])
}

test "a stand-in can't tell what's in the owner's archive" {
  set_time_limit(10m)
  two_worlds.run(play, worlds => {
    (ann, bo, kim) = (staff("Ann"), staff("Bo"), colleague("Kim"))
    _ = worlds.secretly(owner: ann.client, outsiders: [copy bo.client], () => {
      id = kim.asks(ann, "Salary")
      ann.leaves_note(id, "Overpaid")
      ann.settles(id)
      ann.client.post_call(Server.threads.show(id))
    })

    _ = (ann.goes_away(1, 5, bo.id), kim.asks(ann, "Printer"))
    previews_cover_by(bo, ann)
  })
}

// ## Work that was sent to someone who has left

test "a leaver can't tell what work was sent to them, or what has become of it" {
  set_time_limit(10m)
  two_worlds.run(play, worlds => {
    (ann, bo, kim, sue) = (staff("Ann"), staff("Bo"), colleague("Kim"), supervisor())
    _ = (kim.asks(ann, "Lunch", :personal), ann.asks(bo, "Monitor"), ann.goes_away(1, 1, bo.id))
    inherited = kim.asks(ann, "Printer")
    _ = worlds.secretly(
      owner: kim.client,
      outsiders: [copy ann.client],
      () => converse(kim, ann, :work),
    )
    wait_until(2)
    ann.becomes(:colleague)
    _ = worlds.secretly(owner: sue.client, outsiders: [copy ann.client], () => {
      sue.leaves_note(inherited, "Botched")
      sue.settles(inherited, "Sorry")
      sue.client.post_call(Server.threads.show(inherited))
    })

    previews_cover_by(ann, bo)
  })
}

// ## Work that was handed over

// Ann loses one conversation in her absence and one after it, and both are in her account. The team
// may know how much open work Cy and Sue have, so that's the same in both worlds.
test "a former owner and her stand-in can't tell what became of work that was handed over" {
  set_time_limit(10m)
  two_worlds.run(play, worlds => {
    (ann, bo, cy, kim, sue) =
      (staff("Ann"), staff("Bo"), staff("Cy"), colleague("Kim"), supervisor())
    outsiders = [copy ann.client, copy bo.client]
    _ = ann.goes_away(1, 1, bo.id)
    [during, later, _] = ["Printer", "Mouse", "Desk"].map(it => kim.asks(ann, it)) else never
    spare = kim.asks(cy, "Headset")
    cy.settles(spare)
    bo.hands(during, cy, "Yours")
    _ = worlds.secretly(owner: cy.client, outsiders, () => {
      cy.replies(during, "Botched")
      cy.leaves_note(during, "Botched")
      cy.hands(during, sue, "Botched")
      sue.settles(during, "Sorry")
      kim.replies(during, "Botched")
      sue.hands(during, cy)
      cy.client.post_call(Server.threads.show(during))
    })

    wait_until(2)
    ann.hands(later, cy)
    _ = worlds.secretly(owner: cy.client, outsiders, () => {
      cy.leaves_note(later, "Botched")
      cy.settles(later, "Sorry")
      kim.replies(spare, "Botched")
      cy.client.post_call(Server.threads.show(later))
    })

    for outsider in [ann, bo] {
      for id in [during, later] { tries_handing(outsider, id, sue) }
      previews_cover_by(outsider, cy)
    }
  })
}

// ## Addresses

// Signing in is left out, since Kim would be given Lee's address and password to try it with.
test "a colleague can't tell the address of another, or of someone who has only been invited" {
  set_time_limit(10m)
  two_worlds.run(play, except: ["POST /_calls/account/sign_in"], worlds => {
    (ann, kim, sue) = (staff("Ann"), colleague("Kim"), supervisor())
    _ = (kim.asks(ann, "Printer"), ann.goes_away(1, 5, none))
    _ = worlds.secretly(owner: sue.client, outsiders: [copy kim.client], () => {
      _ = colleague("Lee").asks(ann, "Mouse")
      sue.client.post_call(Server.people.invite("Max", "max@example.com", :staff))
    })

    previews_cover_by(kim, ann)
  })
}

test "staff can't tell the email address of someone who hasn't written to them" {
  set_time_limit(5m)
  two_worlds.run(play, worlds => {
    (bo, sue) = (staff("Bo"), supervisor())
    _ = worlds.secretly_either(
      owner: sue.client,
      outsiders: [bo.client, anonymous()],
      () => sue.client.post_call(Server.people.invite("Ann", "ann@example.com", :colleague)),
      () => sue.client.post_call(Server.people.invite("Ann", "amy@example.com", :colleague)),
    )
    _ = bo.reads(bo.asks(sue, "Who is new?"))
    previews_cover_by(bo, sue)

    // Nor does two_worlds find these by itself.
    (current_id, _) = (bo.goes_away(1, 1, none), bo.goes_away(8, 9, none))
    planned = bo.bookings()[1]
    _ = bo.client.send(Server.absences.change(planned.id, Edit.of(planned.plan, planned.plan)))
    bo.client.send(Server.absences.cancel(Seen.of(planned)))
    bo.client.send(Server.absences.end_now(current_id))
  })
}

// ## Handover notes

test "the colleague who asked can't tell that there's a note" {
  set_time_limit(10m)
  two_worlds.run(play, worlds => {
    (ann, kim) = (staff("Ann"), colleague("Kim"))
    id = kim.asks(ann, "Printer")
    _ = worlds.secretly(
      owner: ann.client,
      outsiders: [kim.client],
      () => ann.client.post_call(Server.notes.add(id, "Unplugged")),
    )
    previews_cover_by(kim, ann)
    _ = kim.client.post_call(Server.absences.end_now(ann.goes_away(1, 1, none)))
  })
}

test "a stand-in can't tell that there are notes on their own request" {
  set_time_limit(10m)
  two_worlds.run(play, worlds => {
    (ann, bo) = (staff("Ann"), staff("Bo"))
    (open, settled) = (bo.asks(ann, "Printer"), bo.asks(ann, "Mouse"))

    // The notes are left during an absence of Bo's, whose account he can then read.
    _ = (bo.goes_away(1, 1, ann.id), ann.goes_away(2, 2, bo.id))
    _ = worlds.secretly(owner: ann.client, outsiders: [copy bo.client], () => {
      ann.leaves_note(settled, "Unplugged")
      ann.client.post_call(Server.notes.add(open, "Unplugged"))
    })

    wait_until(2)
    bo.settles(settled)
    previews_cover_by(bo, ann)
  })
}

test "the asker can't tell that a handover came with a note" {
  set_time_limit(10m)
  two_worlds.run(play, worlds => {
    (ann, bo, kim) = (staff("Ann"), staff("Bo"), colleague("Kim"))
    seen = Seen.of(ann.reads(kim.asks(ann, "Printer")).progress)
    _ = worlds.secretly_either(
      owner: bo.client,
      outsiders: [copy kim.client],
      () => ann.client.post_call(Server.threads.hand_over(seen, bo.id, "Unplugged")),
      () => ann.client.post_call(Server.threads.hand_over(seen, bo.id, none)),
    )
    _ = bo.reads(seen.value.id)
    previews_cover_by(kim, ann)
  })
}

// ## Absences and briefings

test "a colleague can't tell any more about absences than an out-of-office reply would say" {
  set_time_limit(10m)
  two_worlds.run(play, worlds => {
    (ann, bo, kim) = (staff("Ann"), staff("Bo"), colleague("Kim"))
    _ = kim.asks(ann, "Printer")
    current_id = ann.goes_away(3, 5, bo.id)
    planned = worlds.secretly(owner: ann.client, outsiders: [copy kim.client], () => {
      _ = (brief(ann, current_id), ann.goes_away(1, 1, none), bo.goes_away(4, 4, none))
      ann.client.post_call(Server.absences.add(ann.id, plan(8, 9, none)))
    })

    wait_until(3)
    booking = Booking { id: planned.text_at(""), plan: plan(8, 9, none), phase: :planned }
    _ = kim.client.post_call(Server.absences.cancel(Seen.of(booking)))
    previews_cover_by(kim, ann)
  })
}

test "a colleague can't tell how much work others have sent" {
  set_time_limit(10m)
  two_worlds.run(play, worlds => {
    (ann, kim, lee) = (staff("Ann"), colleague("Kim"), colleague("Lee"))
    _ = (kim.asks(ann, "Printer"), ann.goes_away(1, 5, none))
    _ = worlds.secretly(owner: lee.client, outsiders: [kim.client], () => converse(lee, ann, :work))
    previews_cover_by(kim, ann)
  })
}

// On the 3rd, Bo has covered for Ann before and will again, but today he only passes her work on.
// By ending his own absence he'd be her stand-in, so that call is left out.
test "staff can't read a briefing unless the chain ends at them" {
  set_time_limit(10m)
  two_worlds.run(play, except: ["POST /_calls/absences/end_now"], worlds => {
    (ann, bo) = (staff("Ann"), staff("Bo"))
    (past, current, planned) =
      (ann.goes_away(1, 1, bo.id), ann.goes_away(3, 5, bo.id), ann.goes_away(8, 9, bo.id))
    _ = (bo.goes_away(3, 3, none), bo.asks(ann, "Printer"))
    _ = worlds.secretly(owner: ann.client, outsiders: [copy bo.client], () => {
      _ = (brief(ann, past), brief(ann, planned))
      brief(ann, current)
    })

    wait_until(3)
    previews_cover_by(bo, ann)
  })
}

fn brief(person: Actor, absence_id: Str) -> Reply {
  saved = (person.bookings().first_where(it => it.id == absence_id) else panic("not theirs")).plan
  edited = Edit.of(saved, Plan { ..saved, briefing: "Passcode" })
  person.client.post_call(Server.absences.change(absence_id, edited))
}
