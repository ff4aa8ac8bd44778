// People choose their own names, so the team are told apart by the addresses that they sign in
// with.
import calls { Edit }
import test_tabs { css }
import server/scenarios
import ./account
import ./main { play }
import ./office { Actor, colleague, staff, supervisor }
import ./people

with scenarios

fn rename(person: Actor, name: Text) {
  was = person.client.send(Server.account.me()).name
  _ = person.client.send(Server.account.rename(Edit.of(was, name)))
}

// Sue takes the first admin's place.
fn sue_takes_over() -> Actor {
  (first, sue) = (supervisor(), staff("Sue"))
  sue.becomes(:admin)
  first.client.send(Server.people.appoint_supervisor(sue.id))
  sue.client.send(Server.people.set_disabled(first.id, true))
  sue
}

test "a stand-in who takes the owner's name can be told from her" with test_tabs {
  play(() => {
    // Bo joins first, so that he'd be listed first if nothing else decided it.
    (bo, ann, kim) = (staff("Bo"), staff("Ann"), colleague("Kim"))
    sue = sue_takes_over()
    _ = ann.goes_away(1, 5, bo.id)
    rename(bo, "Ann")

    tab = kim.client.open_tab("/conversations/new")
    expect tab.texts(css("[name=owner_id] .choice :is(strong, small)")) == [
      "Ann", "ann@example.com", "Back Sat, Mar 6",
      "Ann", "bo@example.com", "Here today",
      "Sue", "sue@example.com", "Here today",
    ]
    for choice in ["Ann (ann@example.com)", "Personal"] { tab.click(choice) }
    tab.type("Subject", "Diagnosis")
    tab.type("Message", "Between us.")
    tab.click("Send")
    expect tab.is_visible("From Kim (kim@example.com) to Ann (ann@example.com)")
    bo.expect_shut_out(tab.address().cut_last('/').1 else never)

    sues = sue.client.open_tab("/absences/{sue.id}")
    sues.click("Enter an absence")
    expect sues.texts(css("option"))
      == ["Nobody (it goes to the supervisor)", "Ann (ann@example.com)", "Ann (bo@example.com)"]
    sues.visit("/team")
    expect sues.texts(css("td a"))
      == ["Ann ann@example.com", "Ann bo@example.com", "Sue sue@example.com"]
  })
}
