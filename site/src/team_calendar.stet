// A lane for each person, with a bar for each run of days that someone else has their work.
import icons { Icon }
import locale
import time { Date }
import widgets/tooltips
import ../../src/routing { Spell }
import ../../src/team { Calendar }
import ./wording

pub view TeamCalendar(calendar: Calendar, edit page: u8) {
  live days = calendar.days.first.through(calendar.days.last)

  <section>
    <header>
      <hgroup>
        <h2>"The weeks ahead"</h2>
        <p>{wording.days(calendar.days.first, calendar.days.last)}</p>
      </hgroup>
      <button class="icon" aria-label="Earlier weeks" disabled={@page == 0} on.click={@page -= 1}>
        <Icon name={icons.chevron_left}/>
      </button>
      <button
        class="icon"
        aria-label="Later weeks"
        disabled={@page == u8.max_value()}
        on.click={@page += 1}
      >
        <Icon name={icons.chevron_right}/>
      </button>
    </header>
    <div class="lanes">
      <div class="lane">
        <span class="name"></span>
        for day in @days key day {
          <small class="day" class.today={day == calendar.today} class.weekend={day.weekday() > 5}>
            {locale.date(day, :short_weekday)}
            <b>"{day.day}"</b>
          </small>
        }
      </div>
      for lane in calendar.lanes key lane.person.id {
        <div class="lane">
          <span class="name">{lane.person.name}</span>
          for spell in lane.spells key spell.days.first {
            <Bar spell={spell} first_shown={calendar.days.first}/>
          }
        </div>
      }
    </div>
    <div class="row legend">
      <small class="covered">"With a stand-in"</small>
      <small class="fallen">"Falls to the supervisor"</small>
      <small class="unattended">"Falls to the supervisor, who is away"</small>
    </div>
    <tooltips.Tooltips/>
  </section>
}

view Bar(spell: Spell, first_shown: Date) {
  // The grid's columns count from 1, and the first has the name.
  live column = time.days_between(first_shown, spell.days.first) + 2
  live length = time.days_between(spell.days.first, spell.days.last) + 1
  live description = describe(spell)

  <span
    class="bar"
    class.covered={spell.route.reason is :standing_in}
    class.fallen={spell.route.reason is not :standing_in}
    class.unattended={spell.route.is_unattended}
    style.grid-column="{@column} / span {@length}"
    role="img"
    tabindex="0"
    aria-label={@description}
    data-tip={@description}
  >
    name = spell.route.responsible.name
    if @length == 1 { {initials(name)} } else { {name} }
  </span>
}

// A bar for one day has no room for a name.
fn initials(name: Str) -> Text {
  var letters = ""
  for word in name.split(' ') {
    for letter in word.chars {
      letters.push_char(letter)
      break
    }
  }

  letters
}

expect initials("Åsa  Park") == "ÅP"

fn describe(spell: Spell) -> Text {
  var text = "{wording.days(spell.days.first, spell.days.last)}: {spell.route.responsible.name}"
  if spell.route.is_unattended { text += ", who is away too" }
  if wording.fallback(spell.route) is some(reason) { text += ". {reason}." }
  text
}
