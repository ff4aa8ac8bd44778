import messages

with Intl = messages.English {}

test "no two days in the next twelve years are worded alike" {
  first = time.date(Clock.now())
  every_day = first.through(first.plus_days(12 * 366) else never)
  expect Set.of(every_day.map(date => day_seen_from(first.year, date))).size == every_day.size
}
