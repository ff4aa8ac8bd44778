import server/scenarios
import ./main { play }
import ./office { Actor, colleague, staff, supervisor, wait_until }

with scenarios

fn outcomes(actor: Actor, absence_id: Str) -> List<Text> {
  actor.client.send(Server.handback.account(absence_id)).items
    .map(it => "{it.subject}: {it.outcome.name}")
}

test "only the person who was away gets the account, once there is one" {
  play(() => {
    (ann, bo) = (staff("ann"), staff("bo"))
    id = ann.goes_away(2, 2, bo.id)
    expect outcomes(ann, id) fails e and e.message.contains("hasn't begun")
    wait_until(2)
    expect ann.client.send(Server.handback.mark_reviewed(id)) fails e
      and e.message == "That absence isn't over yet."
    wait_until(3)
    for other in [bo, supervisor()] {
      expect outcomes(other, id) fails e and e.kind is :not_found
      expect other.client.send(Server.handback.mark_reviewed(id)) fails e and e.kind is :not_found
    }
  })
}

// Each conversation is named for how many moves it gets before, during and after the absence. The
// first move starts it, and the rest settle and reopen it in turn, so it's open after an odd
// number.
test "whatever its history, a conversation is listed once if it was open during the absence" {
  set_time_limit(2m)
  play(() => {
    (ann, bo, kim) = (staff("ann"), staff("bo"), colleague("kim"))
    (absence_id, kind) = (ann.goes_away(2, 2, bo.id), each(Kind.all))
    histories = List.filled_by(27, n => [n / 9, n / 3 % 3, n % 3])
    var ids = Map<Text, Text>(), expected = List<Text>()
    _ = ann.asks(bo, "Sent by Ann", kind)
    for period in 0..3 {
      wait_until(period + 1, 10h)
      settler = if period == 1 and kind is :work { copy bo } else { copy ann }
      for moves in histories {
        name = "{moves[0]}{moves[1]}{moves[2]}"
        for _ in 0..moves[period] {
          match copy ids.get(name) {
            none => ids[name] = kim.asks(ann, name, kind)
            some(id) => if kim.reads(id).is_settled {
              kim.replies(id, "Again")
            } else {
              settler.settles(id)
            }
          }
        }
      }
    }

    for [before, during, after] in histories {
      if before != 1 and during == 0 { continue }
      outcome = if kind is :personal {
        "held"
      } else if (before + during) % 2 == 1 {
        "still_open"
      } else {
        "settled"
      }

      expected.push("{before}{during}{after}: {outcome}")
    }

    expect outcomes(ann, absence_id).sorted() == expected
  })
}
