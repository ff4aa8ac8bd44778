import calls { Edit, Seen }
import server/access_test { Customer }
import server/scenarios { anonymous }
import ./account { joined, signed_in }
import ./main { play }
import ./office { colleague, staff, supervisor }
import ./people
import ./absences
import ./handback

// This fails if a user can see or change what's another's, or use what's only for staff. It finds
// each export by itself. What the app is meant to share is listed here. Such a route could
// send anything, so src/privacy.tests checks that none gives away a secret.
test "each route keeps users apart" with scenarios {
  set_time_limit(5m)
  access_test.run(play, set_up_users, [
    :shared("/_calls/account/join"),
    :shared("/_calls/reset/*"),
    :shared_reply("/_calls/team/*"),  // The team sees who is away, and who covers.
    :shared_input("/_calls/absences/*", "stand_in_id"),  // Anyone on the team can be named.
    :shared_input("/_calls/threads/start", "owner_id"),  // Or written to.
    :shared_input("/_calls/threads/hand_over", "to_id"),  // Or handed work.
  ])
}

// This is called twice on one server, and each customer is a member of staff.
fn set_up_users(name: Str) -> Customer {
  (owner, signed_out, admin) = (staff(name), joined("old-{name}"), signed_in("sue"))
  expect signed_out.post("/_calls/sign_out", "").status() == 204
  leaver = staff("left-{name}")
  ended_id = owner.goes_away(1, 1, none)
  owner.client.send(Server.absences.end_now(ended_id))
  owner.client.send(Server.handback.mark_reviewed(ended_id))
  _ = owner.goes_away(1, 5, leaver.id)
  _ = (owner.goes_away(20, 21, none), owner.goes_away(25, 26, none))
  [_, _, changed, canceled] = owner.bookings() else panic("three have been entered")
  _ = owner.client.send(Server.absences.change(changed.id, Edit.of(changed.plan, changed.plan)))
  owner.client.send(Server.absences.cancel(Seen.of(canceled)))
  admin.send(Server.people.invite("late-{name}", "late-{name}@example.com", :staff))
  requester = colleague("asker-{name}")
  _ = requester.asks(owner, "Open for {name}")
  owner.settles(requester.asks(owner, "Settled by {name}"))
  owner.hands(requester.asks(owner, "Handed over by {name}"), leaver)
  Customer {
    people: [owner.client],
    staff: [copy admin],
    staff_only: ["/_calls/people/*"],
    refused: [(signed_out, "/_calls/account/me")],
    leavers: [(leaver.client, admin.new_call(Server.people.set_disabled(leaver.id, true)))],
  }
}
