// People choose their own names, so they're told apart by the addresses that they sign in with.
import calls { Edit }
import test_tabs { BrowserTab, css }
import server/scenarios
import ./account
import ./main { play }
import ./office { Actor, colleague, staff, supervisor }

with scenarios

fn rename(person: Actor, name: Text) {
  was = person.client.send(Server.account.me()).name
  _ = person.client.send(Server.account.rename(Edit.of(was, name)))
}

test "a stand-in who takes the owner's name can be told from her" with test_tabs {
  play(() => {
    // Bo joins first, so that he'd be listed first if nothing else decided it.
    (bo, ann, kim) = (staff("Bo"), staff("Ann"), colleague("Kim"))
    sue = supervisor()
    _ = ann.goes_away(1, 5, bo.id)
    rename(bo, "Ann")

    tab = kim.client.open_tab("/conversations/new")
    expect tab.texts(css("[name=owner_id] .choice :is(strong, small)")) == [
      "Ann", "ann@example.com", "Back Sat, Mar 6",
      "Ann", "bo@example.com", "Here today",
      "Sue", "sue@example.com", "Here today",
    ]
    for choice in ["Ann (ann@example.com)", "Personal"] { tab.click(choice) }
    tab.type("Subject", "Diagnosis")
    tab.type("Message", "Between us.")
    tab.click("Send")
    expect tab.is_visible("From Kim (kim@example.com) to Ann (ann@example.com)")
    bo.expect_shut_out(tab.address().cut_last('/').1 else never)

    sues = sue.client.open_tab("/absences/{sue.id}")
    sues.click("Enter an absence")
    expect sues.texts(css("option"))
      == ["Nobody (it goes to the supervisor)", "Ann (ann@example.com)", "Ann (bo@example.com)"]
    sues.visit("/team")
    expect sues.texts(css("td a"))
      == ["Ann ann@example.com", "Ann bo@example.com", "Sue sue@example.com"]
  })
}

type Place =
  | cards
  | stand_ins
  | new_owners
  | team_table
  | absences_screen
  | heading
  | leavers_heading

// Goes to that place, and returns how it names the person, on the screen and to a screen reader.
fn look_up(person: Actor, place: Place, sue: Actor, tab: BrowserTab) -> List<Text> {
  match place {
    :cards => {
      tab.visit("/conversations/new")
      radio = "input[value='{person.id}']"
      tab.texts(css("label:has({radio})")) + [tab.name_of(css(radio))]
    }
    :stand_ins => {
      tab.visit("/absences/{sue.id}")
      tab.click("Enter an absence")
      labels = tab.texts(css("option[value='{person.id}']"))
      tab.type("Stand-in", labels[0])
      [whole_address] = tab.texts(css("dialog small")) else panic("it's under the select")
      expect labels[0].ends_with("({whole_address})")
      labels
    }
    :new_owners => {
      tab.visit("/conversations/{colleague("asker-{person.id}").asks(sue, "Refund")}")
      tab.click("Hand over")
      labels = tab.texts(css("option[value='{person.id}']"))
      tab.type("New owner", labels[0])
      [whole_address] = tab.texts(css("form .addressed")) else panic("it's under the select")
      expect labels[0].ends_with("({whole_address})")
      labels
    }
    :team_table => {
      tab.visit("/team")
      link = css("td a[href$='{person.id}']")
      tab.texts(link) + [tab.name_of(link)]
    }
    :absences_screen => {
      tab.visit("/absences/{person.id}")
      tab.texts(css("h1"))
    }
    :heading | :leavers_heading => {
      id = sue.asks(person, "Lunch", :personal)
      if place is :leavers_heading { person.becomes(:colleague) }
      tab.visit("/conversations/{id}")
      tab.texts(css(".about"))
    }
  }
}

test "wherever someone is chosen or written to, their own address is there, and fits a phone"
    with test_tabs {
  set_time_limit(10m)
  play(() => {
    (place, name, sue) = (each(Place.all), each("Ann", "Ann".repeat(33)), supervisor())
    logins: List<Text> = ["ann", "w".repeat(64)]
    namesakes = logins.map(it => staff(it))
    for person in namesakes { rename(person, name) }

    tab = sue.client.open_tab("/")
    tab.resize(320, 700)
    for i, person in namesakes {
      labels = look_up(person, place, sue, tab)
      expect not labels.is_empty()
      for label in labels {
        expect label.contains(name) and label.contains("{logins[i]}@example.com")
        expect not label.contains("{logins[1 - i]}@example.com")
      }

      expect not tab.overflows_horizontally(
        css("html, article, .thread, dialog, .choice, td, h1, .about")
      )
    }
  })
}
