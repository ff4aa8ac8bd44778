import messages

with Intl = messages.English {}

test "no two days in the next twelve years are worded alike" {
  first = time.date(Clock.now())
  every_day = first.through(first.plus_days(12 * 366) else never)
  expect Set.of(every_day.map(date => day_seen_from(first.year, date))).size == every_day.size
}

test "an address that doesn't begin with a letter is kept from a name's direction" {
  expect with_address("ليلى", "12-34@example.com") == "ليلى \u{200e}(12-34@example.com)"
  expect with_address("ليلى", "layla@example.com") == "ليلى (layla@example.com)"
}
