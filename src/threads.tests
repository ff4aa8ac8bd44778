import tasks
import server/scenarios { anonymous, kill }
import ./main { play }
import ./office { colleague, staff, supervisor }

with scenarios

test "a colleague asks, the staff member answers and settles, and a reply reopens it" {
  play(() => {
    (ann, kim) = (staff("ann"), colleague("kim"))
    id = kim.asks(ann, "Printer")
    ann.replies(id, "Is it on?")
    expect kim.settles(id) fails e
      and e.message == "Only the person who is answering can settle this."
    ann.settles(id, "It is now.")
    expect kim.reads(id).is_settled
    expect ann.settles(id) fails e and e.message == "ann has already settled this."

    kim.replies(id, "It's off again.")
    expect not ann.reads(id).is_settled
    expect ann.reads(id).posts.map(it => "{it.author.name} {it.effect.name}: {it.text}") == [
      "kim continues: About Printer",
      "ann continues: Is it on?",
      "ann settles: It is now.",
      "kim reopens: It's off again.",
    ]
  })
}

test "a conversation can only be started with someone else who is on the team" {
  play(() => {
    (ann, kim) = (staff("ann"), colleague("kim"))
    for owner in [copy ann, kim] {
      expect ann.asks(owner, "Hello") fails e
        and e.message == "Choose someone else who is on the team."
    }
  })
}

test "while its owner is here, nobody else can read, answer or settle a conversation" {
  play(() => {
    (ann, kim) = (staff("ann"), colleague("kim"))
    id = kim.asks(ann, "Printer")
    for other in [staff("bo"), colleague("lee"), supervisor()] { other.expect_shut_out(id) }
    expect anonymous().send(Server.threads.show(id)) fails e and e.kind is :signed_out
  })
}

test "a message that crosses with the settling always leaves the conversation open" {
  play(() => {
    (ann, kim) = (staff("ann"), colleague("kim"))
    id = kim.asks(ann, "Printer")
    settling = Server.threads.settle(Seen.of(ann.reads(id).progress), none)
    moves = [
      (copy ann.client, copy settling),
      (kim.client, Server.threads.reply(id, "And the scanner.")),
    ]
    simulate(only: [], () => {
      _ = tasks.map_index(2, i => moves[i].0.post_call(moves[i].1))
      expect not ann.reads(id).is_settled
    })

    expect ann.client.send(settling) fails e
      and e.message == "There's a new message. Read it before you settle this."
  })
}

test "a reply is saved once, even if the server crashes and it's sent again" {
  play(() => {
    (ann, kim) = (staff("ann"), colleague("kim"))
    id = kim.asks(ann, "Printer")
    (same_call, replying) =
      (ann.client.with_header("idempotency-key", "k1"), Server.threads.reply(id, "On it."))
    _ = simulate(() => same_call.post_call(replying))
    kill()
    scenarios.start([])
    same_call.send(replying)
    expect kim.reads(id).posts.map(it => it.text) == ["About Printer", "On it."]
  })
}
