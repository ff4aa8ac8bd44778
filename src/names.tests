import calls { Edit }
import test_tabs { BrowserTab, css, open_tab }
import server/scenarios { checkpoint, wait }
import ./account { mailed_code, signed_in }
import ./earlier_data { play_with_earlier }
import ./forms { begin_joining, finish_joining, invite_by_form, rename_by_form }
import ./main { play }
import ./office { colleague, staff, supervisor }
import ./people

with scenarios

const refusal = "A name can't have @, or characters that set the direction of text."

type Form = renaming | joining | inviting

// Fills in that form with this name, and sends it.
fn give(name: Str, form: Form) -> BrowserTab {
  tab = match form {
    :renaming => signed_in("kim").open_tab("/account")
    :joining => open_tab("/")
    :inviting => signed_in("sue").open_tab("/people")
  }

  match form {
    :renaming => rename_by_form(tab, name)
    :joining => begin_joining(tab, name, "lee@example.com")
    :inviting => invite_by_form(tab, name, "lee@example.com")
  }

  tab
}

fn saved_names() -> List<Text> {
  signed_in("sue").send(Server.people.list()).map(it => it.name).sorted()
}

test "a name that could disguise an address is refused wherever it's given" with test_tabs {
  set_time_limit(2m)
  play(() => {
    _ = colleague("Kim")
    since = checkpoint()
    name = each(
      "Sue (sue@example.com) to Ann (ann@example.com)\u{2069}\u{202e}",
      "Kim\u{202e}",
      "Kim (sue@example.com)",
    )
    expect give(name, each(Form.all)).texts(css(".field-error, .form-error")) == [refusal]
    wait(20s)
    expect saved_names() == ["Kim", "Sue"] and since.outgoing_calls("MAIL").is_empty()
  })
}

test "a name can be in any script" with test_tabs {
  set_time_limit(2m)
  play(() => {
    _ = colleague("Kim")
    (name, form, since) = (each("Zoë O'Neil", "ليلى", "李明"), each(Form.all), checkpoint())
    tab = give(name, form)
    if form is :joining { finish_joining(tab, mailed_code("lee", since)) }
    expect saved_names().has(name)
  })
}

test "someone whose name is already saved with such characters can still write, and change it"
    with test_tabs {
  play_with_earlier("kim", "Kim\u{2069}\u{202e}", kim => {
    kim.becomes(:colleague)
    ann = staff("Ann")
    tab = ann.client.open_tab("/conversations/{kim.asks(ann, "VPN")}")
    expect tab.is_visible("From Kim (kim@example.com) to Ann (ann@example.com)")
    _ = give("Kimberly", :renaming)
    expect saved_names() == ["Ann", "Kimberly", "Sue"]
  })
}

// ## Every such character, on every screen

const direction_marks =
  "\u{61c}\u{200e}\u{200f}\u{202a}\u{202b}\u{202c}\u{202d}\u{202e}\u{2066}\u{2067}\u{2068}\u{2069}"

test "of all characters, a name is refused for just those and @" {
  refused = "@" + direction_marks
  for code in 0..0x11000 {
    c = Char.of(code) else continue
    expect is_allowed("K{c}m") != refused.chars.has(c)
  }
}

test "a saved name brings no character that sets the direction to anyone else's screen"
    with test_tabs {
  set_time_limit(2m)
  name: UserName = each("Kim{direction_marks}", Text(direction_marks))
  play_with_earlier("kim", name, kim => {
    (ann, sue) = (staff("Ann"), supervisor())
    absence_id = ann.goes_away(1, 5, kim.id)
    _ = kim.goes_away(4, 5, sue.id)
    (asked, covered) = (kim.asks(ann, "VPN"), sue.asks(ann, "Badge"))
    kim.replies(covered, "On it.")
    kim.leaves_note(covered, "Chase them.")
    kim.hands(colleague("Lee").asks(ann, "Toner"), sue)

    for (reader, path) in [
      (copy ann, "/conversations/{asked}"),
      (copy ann, "/conversations/{covered}"),
      (copy ann, "/conversations/new"),
      (copy ann, "/handback/{absence_id}"),
      (copy ann, "/absences/{ann.id}"),
      (copy sue, "/absences/{kim.id}"),
      (copy sue, "/team"),
      (copy sue, "/people"),
    ] {
      tab = reader.client.open_tab(path)
      shown = tab.title() + tab.screen() + tab.received_text()
      expect tab.count(css(".refusal")) == 0 and shown.contains("Kim") == name.starts_with("Kim")
      expect (path, shown.chars.any(c => direction_marks.chars.has(c))) == (path, false)
      tab.close()
    }
  })
}
