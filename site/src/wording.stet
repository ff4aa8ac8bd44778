// Phrases that several screens share.
import locale
import messages { DateStyle }
import time { Date }
import ../../src/routing { Availability, HandoverLine, Route }

var this_year = time.date(Clock.now()).year

// As in "Fri, Mar 5", with the year if it isn't this one.
pub fn day(date: Date) -> Text { day_seen_from(@this_year, date) }

fn day_seen_from(year: Int, date: Date) -> Text {
  "{locale.date(date, :short_weekday)}, {locale.date(date, style_seen_from(year, date))}"
}

// The reader's day at that moment, as in "Mar 5".
pub fn day_of(at: Moment) -> Text {
  locale.moment_date(at, style_seen_from(@this_year, locale.local_date(at) else time.date(at)))
}

fn style_seen_from(year: Int, date: Date) -> DateStyle {
  if date.year == year { :month_and_day } else { :medium }
}

pub fn days(first: Date, last: Date) -> Text {
  if first == last { day(first) } else { "{day(first)} – {day(last)}" }
}

pub fn wait(day_count: Int) -> Text { day_count.with_noun("day") }

// Names needn't differ, so this tells people apart.
pub fn with_address(name: Str, email: Str) -> Text { "{name} {bracketed(email)}" }

// Digits take the direction of what's before them, so after a name in Arabic, 12-34@example.com
// would read as 34-12. A left-to-right mark stops that, as a letter does.
pub fn bracketed(email: Str) -> Text {
  if email.bytes.first() is some('a'..='z' | 'A'..='Z') { "({email})" } else { "\u{200e}({email})" }
}

pub fn handover(line: HandoverLine) -> Text {
  from = if line.by.id == line.from.id { "" } else { " from {line.from.name}" }
  "{line.by.name} handed this{from} to {line.to.name}"
}

pub fn availability(person_is: Availability) -> Text {
  match person_is {
    :here => "Here today"
    :away(back_on) => "Back {day(back_on)}"
    :left_team => "Has left the team"
  }
}

// Says why work has fallen to the supervisor, if it has.
pub fn fallback(route: Route) -> Text? {
  match route.reason {
    :own | :standing_in => none
    :looped => "Chain loops"
    :ran_out => "Chain runs out"
  }
}
