// Phrases that several screens share.
import locale
import time { Date }
import ../../src/routing { Availability, Route }

// As in "Fri, Mar 5".
pub fn day(date: Date) -> Text {
  "{locale.date(date, :short_weekday)}, {locale.date(date, :month_and_day)}"
}

pub fn days(first: Date, last: Date) -> Text {
  if first == last { day(first) } else { "{day(first)} – {day(last)}" }
}

pub fn availability(person_is: Availability) -> Text {
  match person_is {
    :here => "Here today"
    :away(back_on) => "Back {day(back_on)}"
    :left_team => "Has left the team"
  }
}

// Says why work has fallen to the supervisor, if it has.
pub fn fallback(route: Route) -> Text? {
  match route.reason {
    :own | :standing_in => none
    :looped => "Chain loops"
    :ran_out => "Chain runs out"
  }
}
