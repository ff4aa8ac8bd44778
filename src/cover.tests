fn day(number: Int) -> Moment { Moment.epoch() + 24h * number }

fn away(person_id: Str, stand_in_id: Text?, from: Int = 1, until: Int = 9) -> Absence {
  Absence { person_id, starts: day(from), ends: day(until), stand_in_id }
}

fn rota_with(absences: List<Absence>) -> Rota {
  Rota { supervisor_id: "sue", team: ["ann", "bo", "cy", "sue"], absences }
}

fn anns_chain(absences: List<Absence>) -> (Text, Ending, Text) {
  chain = rota_with(absences).chain("ann", day(5))
  (chain.path.join(" "), chain.ending, chain.responsible_id)
}

test "work goes to the first person along the chain who is here" {
  expect anns_chain([]) == ("ann", :reached, "ann")
  expect anns_chain([away("bo", "ann")]) == ("ann", :reached, "ann")
  expect anns_chain([away("ann", "bo")]) == ("ann bo", :reached, "bo")
  expect anns_chain([away("bo", "cy"), away("ann", "bo")]) == ("ann bo cy", :reached, "cy")
}

test "the supervisor has it if the chain loops, even partway along" {
  expect anns_chain([away("ann", "bo"), away("bo", "ann")]) == ("ann bo", :looped("ann"), "sue")
  expect anns_chain([away("ann", "bo"), away("bo", "cy"), away("cy", "bo")])
    == ("ann bo cy", :looped("bo"), "sue")
}

test "the supervisor has it if the chain runs out, even while they're away" {
  expect anns_chain([away("ann", none)]) == ("ann", :ran_out, "sue")
  expect anns_chain([away("ann", "leaver")]) == ("ann leaver", :ran_out, "sue")
  expect anns_chain([away("ann", none), away("sue", "bo")]) == ("ann", :ran_out, "sue")
}

test "a supervisor who is named as a stand-in is a link like any other" {
  expect anns_chain([away("ann", "sue"), away("sue", "bo")]) == ("ann sue bo", :reached, "bo")
}

test "cover begins and ends on the dot" {
  rota = rota_with([away("ann", "bo")])
  moments = [day(1) - 1ms, day(1), day(9) - 1ms, day(9)]
  expect moments.map(at => rota.chain("ann", at).responsible_id) == ["ann", "bo", "bo", "ann"]
}

test "someone isn't back between two absences that touch" {
  rota = rota_with([away("ann", "cy", 3, 6), away("ann", "bo", 1, 3), away("ann", "bo", 7, 9)])
  expect rota.back_at("ann", day(2)) == day(6)
}

test "a forecast changes only where the chain does" {
  rota = rota_with([away("ann", "bo"), away("bo", "cy", 3, 5), away("sue", none, 6, 7)])
  expect rota.forecast("ann", day(1), day(9))
      .map(it => (it.starts, it.ends, it.chain.responsible_id))
    == [(day(1), day(3), "bo"), (day(3), day(5), "cy"), (day(5), day(9), "bo")]
}

type Name = ann | bo | cy | sue | leaver
type Day = Int where 0 <= it <= 5
data Booking { person: Name, stand_in: Name?, first: Day, extra_days: Day }

// The model passes the work on, and takes ten hops among five people to mean a loop.
fn model_responsible(bookings: [Booking], today: Int) -> Name {
  var holder = Name.ann
  for _ in 0..10 {
    if holder is :leaver { return :sue }
    booking = bookings.first_where(
      it => it.person == holder and it.first <= today <= it.first + it.extra_days
    ) else return holder
    holder = booking.stand_in else return :sue
  }

  :sue
}

test "chains and forecasts agree with a plain model on every day" (drawn: List<Booking>) {
  bookings = drawn.filter(it => it.stand_in != it.person)
  rota = rota_with(bookings.map(it => {
    away(
      it.person.name,
      it.stand_in.map(name => Text(name.name)),
      it.first,
      it.first + it.extra_days + 1,
    )
  }))

  forecast = rota.forecast("ann", day(0), day(12))
  for today in 0..12 {
    expected = model_responsible(bookings, today).name
    expect rota.chain("ann", day(today)).responsible_id == expected
    stretches = forecast.filter(it => it.starts <= day(today) and day(today) < it.ends)
    expect stretches.map(it => it.chain.responsible_id) == [expected]
  }
}
