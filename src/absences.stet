// Entering, changing and ending absences.
import calls { Edit, Seen }
import time { Date }
import server/backend { Now, ServerZone, Tx, User }
import ./access
import ./calendar
import ./cover { Absence, Briefing, Rota }
import ./routing { Named, Spell }
import ./state { State }

// An absence as it's typed in.
pub data Plan { first_day: Date, last_day: Date, stand_in_id: Text?, briefing: Briefing = "" }

pub type Phase = planned | under_way | over

pub data Booking { id: Text, plan: Plan, phase: Phase }

// The forecast covers what's left of the absence.
pub data ListedAbsence { booking: Booking, stand_in: Text?, forecast: List<Spell> }

pub data Schedule { person: Named, absences: List<ListedAbsence> }

// All of someone's absences, earliest first.
export query schedule(
  user: User,
  db: State,
  now: Now,
  zone: ServerZone,
  person_id: Text,
) -> Schedule {
  // It has their briefings, so it's only for them and the supervisor.
  claim succeeds
    == (db.is_on_team(user.id) and (user.id == person_id or user.id == db.supervisor_id))
  claim if succeeds {
    every it in result.absences {
      db.absences.row(it.booking.id) is some(saved)
        and saved.person_id == person_id
        and saved.briefing == it.booking.plan.briefing
    }
  }

  access.check_may_plan_for(db, user, person_id)
  rota = db.rota(now)
  absences = db.absences_of(person_id)
    .sorted_by(((_, it)) => it.starts)
    .map(((id, absence)) => ListedAbsence {
      booking: booking_of(id, absence, now, zone),
      stand_in: absence.stand_in_id.map(it => db.name_of(it)),
      forecast: forecast(db, rota, absence, now, zone),
    })

  Schedule { person: routing.named(db, person_id), absences }
}

// Who would have the work if this plan were saved, perhaps in place of an earlier one.
export query preview(
  user: User,
  db: State,
  now: Now,
  zone: ServerZone,
  person_id: Text,
  plan: Plan,
) -> List<Spell> {
  access.check_may_plan_for(db, user, person_id)
  absence =
    absence_from(db, person_id, plan, max(zone.start_of_day(plan.first_day), now), now, zone)
  var rota = db.rota(now)
  rota.absences.retain(other => other.person_id != person_id)
  rota.absences.push(absence)
  forecast(db, rota, absence, now, zone)
}

export mutation add(
  user: User,
  edit db: State,
  edit tx: Tx,
  zone: ServerZone,
  person_id: Text,
  plan: Plan,
) -> Text {
  // The work goes to the stand-in who was named.
  claim if succeeds {
    db.absences.row(result) is some(it)
      and (it.person_id, it.stand_in_id) == (person_id, plan.stand_in_id)
  }

  access.check_may_plan_for(db, user, person_id)
  if not db.is_on_team(person_id) { fail calls.invalid("That person isn't on the team.") }
  id = tx.new_id()
  absence = absence_from(db, person_id, plan, start_of(plan, tx.now, zone), tx.now, zone)
  db.absences.insert(id, absence)
  check_no_clash(db, id, absence)
  id
}

export mutation change(
  user: User,
  edit db: State,
  edit tx: Tx,
  zone: ServerZone,
  id: Text,
  edited: Edit<Plan>,
) -> Plan {
  claim if succeeds {
    db.absences.row(id) is some(it) and it.stand_in_id == result.stand_in_id
  }

  saved = access.absence_to_change(db, user, id)
  booking = booking_of(id, saved, tx.now, zone)
  if booking.phase is :over {
    fail calls.invalid("That absence is over, so it can't be changed.")
  }

  plan = edited.over(booking.plan)
  if booking.phase is :under_way and plan.first_day != booking.plan.first_day {
    fail calls.invalid("This absence has begun, so its first day is fixed.", field: "first_day")
  }

  starts = if booking.phase is :under_way { saved.starts } else { start_of(plan, tx.now, zone) }
  absence = absence_from(db, saved.person_id, plan, starts, tx.now, zone)
  db.absences.put(id, absence)
  check_no_clash(db, id, absence)
  plan
}

export mutation cancel(
  user: User,
  edit db: State,
  edit tx: Tx,
  zone: ServerZone,
  seen: Seen<Booking>,
) {
  id = seen.value.id
  booking = booking_of(id, access.absence_to_change(db, user, id), tx.now, zone)
  if booking.phase is not :planned {
    fail calls.invalid("That absence has begun, so it can't be canceled.")
  }

  seen.check_unchanged(booking)
  db.absences.remove(id)
}

// For someone who is back early. Their conversations are handed back at once.
export mutation end_now(user: User, edit db: State, edit tx: Tx, id: Text) {
  saved = access.absence_to_change(db, user, id)
  if saved.is_over(tx.now) { return }
  if tx.now < saved.starts {
    fail calls.invalid("That absence hasn't begun. Cancel it instead.")
  }

  db.absences.put(id, Absence { ..saved, ends: tx.now, is_ended_early: true })
}

// ## From a plan to an absence

// An absence for today begins at once, since nobody was covering before it was entered.
fn start_of(plan: Plan, now: Moment, zone: ServerZone) -> Moment {
  if plan.first_day < calendar.day_of(zone, now) {
    fail calls.invalid("That day has passed. Choose today or later.", field: "first_day")
  }

  max(zone.start_of_day(plan.first_day), now)
}

fn absence_from(
  db: State,
  person_id: Str,
  plan: Plan,
  starts: Moment,
  now: Moment,
  zone: ServerZone,
) -> Absence {
  ends = calendar.end_of(zone, plan.last_day)
    else fail calls.invalid("That's too far ahead.", field: "last_day")
  if ends <= now {
    fail calls.invalid("That day has passed. Choose today or later.", field: "last_day")
  }

  if ends <= starts {
    fail calls.invalid("The last day can't be before the first.", field: "last_day")
  }

  if plan.stand_in_id is some(id) and (id == person_id or not db.is_on_team(id)) {
    fail calls.invalid("Choose someone else who is on the team.", field: "stand_in_id")
  }

  Absence { person_id, starts, ends, stand_in_id: plan.stand_in_id, briefing: plan.briefing }
}

// This comes after the absence is saved. If it fails, the whole mutation is undone.
fn check_no_clash(db: State, id: Str, absence: Absence) {
  if db.has_clash(id, absence) {
    fail calls.invalid("Those days overlap another absence. Change that one instead.")
  }
}

// ## From an absence to what's shown

fn booking_of(id: Str, absence: Absence, now: Moment, zone: ServerZone) -> Booking {
  Absence { starts, ends, stand_in_id, briefing, .. } = absence
  days = calendar.days_of(zone, starts, ends)
  Booking {
    id,
    plan: Plan { first_day: days.first, last_day: days.last, stand_in_id, briefing },
    phase: if absence.is_over(now) { :over } else if now < starts { :planned } else { :under_way },
  }
}

fn forecast(db: State, rota: Rota, absence: Absence, now: Moment, zone: ServerZone) -> List<Spell> {
  routing.spells(db, rota.forecast(absence.person_id, max(absence.starts, now), absence.ends), zone)
}
