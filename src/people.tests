import test_tabs { BrowserTab }
import server/scenarios { TestClient, anonymous, checkpoint }
import ./account { mailed_code, signed_in }
import ./absences
import ./forms { invite_by_form }
import ./main { play }
import ./office { everyone }
import ./people
import ./reset
import ./roles { Role }
import ./team

// Returns someone whom Sue has invited, and their account's id.
pub fn invited(name: Str, role: Role = :colleague) -> (TestClient, Text) {
  (admin, since) = (signed_in("sue"), checkpoint())
  admin.send(Server.people.invite(name, "{name.lower_ascii()}@example.com", role))
  anonymous().send(Server.reset.set_password(mailed_code(name, since), "a-password"))
  (signed_in(name), id_of(admin, name.lower_ascii()))
}

fn id_of(admin: TestClient, name: Str) -> Text {
  everyone = admin.send(Server.people.list())
  copy (everyone.first_where(it => it.email == "{name}@example.com") else panic("not listed")).id
}

fn choose(tab: BrowserTab, name: Str, item: Str) {
  tab.click("Change {name}@example.com")
  tab.click(item)
}

fn team_names() -> List<Text> {
  signed_in("kim").send(Server.team.directory()).map(it => it.name)
}

test "someone is on the team from accepting until they're demoted or disabled"
    with scenarios, test_tabs {
  play(() => {
    _ = invited("Kim")
    (tab, since) = (signed_in("sue").open_tab("/account"), checkpoint())
    tab.click("People")
    invite_by_form(tab, "Ann", "ann@example.com", role: :staff)
    expect team_names() == ["Sue"]
    anonymous().send(Server.reset.set_password(mailed_code("ann", since), "a-password"))
    ann = signed_in("ann")
    expect team_names() == ["Ann", "Sue"]

    choose(tab, "ann", "Make colleague")
    expect team_names() == ["Sue"]
    choose(tab, "ann", "Make staff")
    choose(tab, "ann", "Disable")
    expect team_names() == ["Sue"]
    expect ann.send(Server.account.me()) fails e and e.kind is :signed_out
    choose(tab, "ann", "Enable")
    choose(tab, "ann", "Appoint as supervisor")
    expect team_names() == ["Ann", "Sue"]
    expect ["sue", "ann"].map(name => signed_in(name).send(Server.account.me()).is_supervisor)
      == [false, true]
  })
}

test "only an admin manages people, and can't appoint a colleague" with scenarios {
  play(() => {
    ((ann, ann_id), (_, kim_id)) = (invited("Ann", :staff), invited("Kim"))
    for call in [
      Server.people.invite("cy", "cy@example.com", :staff),
      Server.people.set_role(kim_id, :staff),
      Server.people.set_disabled(kim_id, true),
      Server.people.appoint_supervisor(ann_id),
    ] {
      expect ann.send(call) fails e and e.kind is :forbidden
    }

    expect signed_in("sue").send(Server.people.appoint_supervisor(kim_id)) fails e
      and e.message == "The supervisor has to be on the team."
  })
}

test "an admin can disable another, but not themselves or the supervisor" with scenarios {
  play(() => {
    ((ann, ann_id), (bo, bo_id)) = (invited("Ann", :admin), invited("Bo", :admin))
    ann.send(Server.people.set_disabled(bo_id, true))
    expect bo.send(Server.people.list()) fails e and e.kind is :signed_out
    expect ann.send(Server.people.set_disabled(ann_id, true)) fails e and e.kind is :forbidden

    (first_id, refusal) = (id_of(ann, "sue"), "Sue is the supervisor. Appoint someone else first.")
    expect ann.send(Server.people.set_disabled(first_id, true)) fails e and e.message == refusal
    expect ann.send(Server.people.set_role(first_id, :colleague)) fails e and e.message == refusal
  })
}

test "a new supervisor takes the place of the first, who can then be disabled" with scenarios {
  play(() => {
    (ann, bo, cy, kim, sue) = everyone()
    cy.becomes(:admin)
    sue.client.send(Server.people.appoint_supervisor(cy.id))
    cy.client.send(Server.people.set_disabled(sue.id, true))
    expect team_names() == ["Ann", "Bo", "Cy"]
    expect bo.client.send(Server.team.today()).map(it => it.name) == ["Ann", "Bo", "Cy"]

    (id, absence_id) = (kim.asks(ann, "Refund"), ann.goes_away(1, 5, none))
    expect kim.reads(id).route.responsible.id == cy.id
    expect cy.hands(id, sue) fails e and e.message == "Choose someone else who is on the team."
    cy.hands(id, bo)
    cy.client.send(Server.absences.end_now(absence_id))
    expect kim.reads(id).owner.id == bo.id and ann.bookings()[0].phase is :over
  })
}

test "an invitation can be repeated or withdrawn, but not once it's accepted" with scenarios {
  play(() => {
    ((_, ann_id), admin) = (invited("Ann", :staff), signed_in("sue"))
    expect admin.send(Server.people.invite("ann", "ann@example.com", :staff)) fails e
      and e.code == "taken"
    expect admin.send(Server.people.withdraw(ann_id)) fails e and e.kind is :invalid

    for role in [Role.colleague, :staff] {
      admin.send(Server.people.invite("bo", "bo@example.com", role))
    }

    admin.send(Server.people.withdraw(id_of(admin, "bo")))
    expect admin.send(Server.people.list()).map(it => it.name).sorted() == ["Ann", "Sue"]
  })
}
