// What the tests of outages share. It's Monday, March 1. Ann is away until Friday, and named Bo.
// Kim has sent her "VPN", on which she has left a note, and "Badge", and has sent Bo "Own".
import ./absences { Plan }
import ./office { Actor, everyone, plan }

pub data FirstWeek { ann: Actor, bo: Actor, kim: Actor, absence_id: Text, vpn_id: Text }

pub fn first_week() -> FirstWeek {
  (ann, bo, _, kim, _) = everyone()
  briefed = Plan { ..plan(1, 5, bo.id), briefing: "Spare toner is in room 4." }
  absence_id = ann.client.send(Server.absences.add(ann.id, briefed))
  vpn_id = kim.asks(ann, "VPN")
  _ = (kim.asks(ann, "Badge"), kim.asks(bo, "Own"))
  ann.leaves_note(vpn_id, "Chase the network team.")
  FirstWeek { ann, bo, kim, absence_id, vpn_id }
}

pub fn FirstWeek.vpn_messages(self) -> List<Text> { @ann.reads(@vpn_id).posts.map(it => it.text) }
