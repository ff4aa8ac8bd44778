import calls { Edit, Seen }
import server/access_test { Customer }
import server/scenarios { anonymous }
import server/two_worlds
import ./account { joined, signed_in }
import ./main { play }
import ./office { colleague, previews_cover_by, staff, supervisor }
import ./people
import ./absences
import ./handback

// This fails if a user can see or change what's another's, or use what's only for staff. It finds
// each export by itself. What the app is meant to share is listed here.
test "each route keeps users apart" with scenarios {
  set_time_limit(5m)
  access_test.run(play, set_up_users, [
    :shared("/_calls/account/join"),
    :shared("/_calls/reset/*"),
    :shared_reply("/_calls/team/*"),  // The team sees who is away, and who covers.
    :shared_input("/_calls/absences/*", "stand_in_id"),  // Anyone on the team can be named.
    :shared_input("/_calls/threads/start", "owner_id"),  // Or written to.
    :shared_input("/_calls/threads/hand_over", "to_id"),  // Or handed work.
  ])
}

// The test above lets a `:shared` route send anything. This one plays a scene twice, changing only
// a secret, and fails if any route then sends an outsider something different.
test "staff can't tell the email address of someone who hasn't written to them" with scenarios {
  set_time_limit(5m)
  two_worlds.run(play, worlds => {
    (admin, bo) = (signed_in("sue"), staff("Bo"))
    _ = worlds.secretly_either(
      owner: admin,
      outsiders: [bo.client, anonymous()],
      () => admin.post_call(Server.people.invite("Ann", "ann@example.com", :colleague)),
      () => admin.post_call(Server.people.invite("Ann", "amy@example.com", :colleague)),
    )
    _ = bo.reads(bo.asks(supervisor(), "Who is new?"))
    previews_cover_by(bo, supervisor())

    // Nor does two_worlds find these by itself.
    (current_id, _) = (bo.goes_away(1, 1, none), bo.goes_away(8, 9, none))
    planned = bo.bookings()[1]
    _ = bo.client.send(Server.absences.change(planned.id, Edit.of(planned.plan, planned.plan)))
    bo.client.send(Server.absences.cancel(Seen.of(planned)))
    bo.client.send(Server.absences.end_now(current_id))
  })
}

// This is called twice on one server, and each customer is a member of staff.
fn set_up_users(name: Str) -> Customer {
  (owner, signed_out, admin) = (staff(name), joined("old-{name}"), signed_in("sue"))
  expect signed_out.post("/_calls/sign_out", "").status() == 204
  leaver = staff("left-{name}")
  ended_id = owner.goes_away(1, 1, none)
  owner.client.send(Server.absences.end_now(ended_id))
  owner.client.send(Server.handback.mark_reviewed(ended_id))
  _ = owner.goes_away(1, 5, leaver.id)
  _ = (owner.goes_away(20, 21, none), owner.goes_away(25, 26, none))
  [_, _, changed, canceled] = owner.bookings() else panic("three have been entered")
  _ = owner.client.send(Server.absences.change(changed.id, Edit.of(changed.plan, changed.plan)))
  owner.client.send(Server.absences.cancel(Seen.of(canceled)))
  admin.send(Server.people.invite("late-{name}", "late-{name}@example.com", :staff))
  asker = colleague("asker-{name}")
  _ = asker.asks(owner, "Open for {name}")
  owner.settles(asker.asks(owner, "Settled by {name}"))
  owner.hands(asker.asks(owner, "Handed over by {name}"), leaver)
  Customer {
    people: [owner.client],
    staff: [copy admin],
    staff_only: ["/_calls/people/*"],
    refused: [(signed_out, "/_calls/account/me")],
    leavers: [(leaver.client, admin.new_call(Server.people.set_disabled(leaver.id, true)))],
  }
}
