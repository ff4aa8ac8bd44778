import test_tabs { css }
import server/scenarios
import ./busy_week { busy_week }
import ./main { play }
import ./office { colleague, staff, wait_until }

with scenarios

test "a note goes from one stand-in to the next, and into the account" with test_tabs {
  play(() => {
    week = busy_week()
    address = "/conversations/{week.vpn_id}"
    cy = week.cy.client.open_tab(address)
    cy.click(css("summary"))
    cy.type("Note", "Chase the network team.")
    cy.click("Add note")
    cy.close()

    expected: List<Text> = ["Cy's note, Mar 3: Chase the network team."]
    wait_until(5)
    expect week.bo.client.open_tab(address).texts(css(".note")) == expected
    expect week.ann.client.open_tab("/handback/{week.absence_id}").texts(css(".note")) == expected
    expect week.kim.client.open_tab(address).count(css("summary")) == 0
  })
}

test "only someone who answers a work conversation can leave a note" {
  play(() => {
    week = busy_week()
    for (client, id) in [(week.kim.client, week.vpn_id), (week.ann.client, week.lunch_id)] {
      expect client.send(Server.notes.add(id, "Psst")) fails e and e.kind is :forbidden
    }
  })
}
