// Converts between the days that people enter and the moments that are saved. The team's time zone
// is the server's.
import time { Date }
import zone { Zone }

pub data Days { first: Date, last: Date }

pub fn day_of(team_zone: Zone, at: Moment) -> Date { team_zone.to_local(at).date }

// The days that are touched by the time from `starts` until just before `ends`.
pub fn days_of(team_zone: Zone, starts: Moment, ends: Moment) -> Days {
  Days { first: day_of(team_zone, starts), last: day_of(team_zone, max(starts, ends - 1ms)) }
}

// The midnight that follows `day`, or none for the calendar's last day.
pub fn end_of(team_zone: Zone, day: Date) -> Moment? {
  team_zone.start_of_day(try day.plus_days(1))
}
