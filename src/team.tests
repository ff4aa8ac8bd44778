import test_tabs { css }
import server/scenarios { becomes_true }
import ./busy_week { busy_week }
import ./main { play }
import ./office { colleague, staff, supervisor }
import ./people

with scenarios

test "the table counts each open work conversation for one person" with test_tabs {
  play(() => {
    week = busy_week()
    tab = week.bo.client.open_tab("/team")
    expect tab.is_visible("Wed, Mar 3 · 2 away · 4 open work conversations")
    expect tab.texts(css("td .addressed"))
      == ["Ann ann@example.com", "Bo bo@example.com", "Cy cy@example.com", "Sue sue@example.com"]
    expect tab.texts(css("td:nth-child(2)"))
      == ["Back Sat, Mar 6", "Back Fri, Mar 5", "Here today", "Here today"]
    expect tab.texts(css("td strong")) == ["Cy", "Cy", "Cy", "Sue"]
    expect tab.texts(css("td:nth-child(4)")) == ["2", "1", "1", "0"]
    expect tab.texts(css("td:nth-child(5)")) == ["0", "0", "4", "0"]

    _ = week.cy.goes_away(3, 3, week.ann.id)
    expect becomes_true(3s, () => tab.texts(css("td:nth-child(5)")) == ["0", "0", "0", "4"])
    expect tab.count(css(".alert")) == 0
    _ = supervisor().goes_away(3, 3, none)
    expect becomes_true(3s, () => tab.count(css(".alert")) == 1)
  })
}

test "the calendar draws each bar under its days" with test_tabs {
  play(() => {
    week = busy_week()
    _ = week.cy.goes_away(22, 25, none)
    tab = week.bo.client.open_tab("/team")
    expect tab.texts(css(".bar")) == ["Cy", "B", "Cy", "Sue"]
    expect tab.attribute(css(".bar", text: "B"), "style") == "grid-column: 4 / span 1;"
    expect tab.attribute(css(".bar.fallen"), "style") == "grid-column: 21 / span 2;"

    tab.click("Later weeks")
    expect tab.is_visible("Wed, Mar 24 – Tue, Apr 13")
    expect tab.name_of(css(".bar")) == "Wed, Mar 24 – Thu, Mar 25: Sue. Chain runs out."
    expect tab.attribute(css(".bar"), "style") == "grid-column: 2 / span 2;"
  })
}

test "a colleague isn't shown the team's plans or workload" {
  play(() => {
    kim = colleague("Kim").client
    expect kim.send(Server.team.today()) fails e
      and e.message == "That's only for the support team."
    expect kim.send(Server.team.weeks(0)) fails e and e.kind is :forbidden
  })
}

test "the supervisor isn't told that a leaver's work is coming, since they have it already" {
  play(() => {
    (ann, sue) = (staff("Ann"), supervisor())
    _ = ann.goes_away(5, 6, none)
    expect sue.client.send(Server.team.upcoming()).size == 1
    sue.client.send(Server.people.set_disabled(ann.id, true))
    expect sue.client.send(Server.team.upcoming()).is_empty()
  })
}
