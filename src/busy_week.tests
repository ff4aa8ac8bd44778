// A week that the tests of the screens share. It's Wednesday, March 3. Ann is away from Tuesday to
// Friday and named Bo. He covered on Tuesday, but is away today and tomorrow, and named Cy.
import ./absences { Plan }
import ./office { Actor, colleague, plan, staff, wait_until }

pub data Week {
  ann: Actor,
  bo: Actor,
  cy: Actor,
  kim: Actor,
  absence_id: Text,
  vpn_id: Text,
  lunch_id: Text,
}

pub fn busy_week() -> Week {
  (ann, bo, cy, kim) = (staff("Ann"), staff("Bo"), staff("Cy"), colleague("Kim"))
  ann.settles(kim.asks(ann, "Keyboard"))
  vpn_id = kim.asks(ann, "VPN")
  briefed = Plan { ..plan(2, 5, bo.id), briefing: "Spare toner is in room 4." }
  absence_id = ann.client.send(Server.absences.add(ann.id, briefed))
  _ = bo.goes_away(3, 4, cy.id)

  wait_until(2)
  bo.settles(kim.asks(ann, "Toner"), "I've replaced it.")
  bo.replies(vpn_id, "I've asked for a new certificate.")
  lunch_id = kim.asks(ann, "Lunch", :personal)

  wait_until(3)
  _ = (kim.asks(ann, "Badge"), kim.asks(bo, "Monitor"), kim.asks(cy, "Headset"))
  Week { ann, bo, cy, kim, absence_id, vpn_id, lunch_id }
}
