// Follows the chain of stand-ins to find who is responsible for someone's work. That's worked out
// from the absences whenever it's needed and never saved, so no job has to run on time for work to
// be passed on or handed back.

pub type Briefing = Text where it.char_count() <= 2_000, "Keep the briefing to 2,000 characters."

// The person is away from `starts`, and is back at `ends`.
pub data Absence {
  person_id: Text,
  starts: Moment,
  ends: Moment,
  stand_in_id: Text?,
  briefing: Briefing = "",
  is_reviewed: Bool = false,  // Whether they've come back and been through its account.
  is_ended_early: Bool = false,
} where starts <= ends and stand_in_id != some(person_id)

// An early return holds even if the clock is then set back to before it.
pub fn Absence.is_over(self, now: Moment) -> Bool { @is_ended_early or @ends <= now }

pub fn Absence.includes(self, at: Moment) -> Bool { @starts <= at and not @is_over(at) }

pub fn Absence.overlaps(self, other: Absence) -> Bool {
  @starts < other.ends and other.starts < @ends
}

// All that a chain depends on.
pub data Rota { supervisor_id: Text, team: List<Text>, absences: List<Absence> }

pub type Presence = here | away(stand_in_id: Text?) | left_team

pub fn Rota.absence_of(self, person_id: Str, at: Moment) -> Absence? {
  @absences.first_where(absence => absence.person_id == person_id and absence.includes(at))
}

pub fn Rota.presence(self, person_id: Str, at: Moment) -> Presence {
  claim (result is :left_team) == (not @team.has(person_id))
  claim if result is :here { not @has_absence(person_id, at) }
  claim if result is :away(named) {
    any it in @absences { it.keeps_away(person_id, at) and it.stand_in_id == named }
  }

  if not @team.has(person_id) { return :left_team }
  absence = @absence_of(person_id, at) else return :here
  :away(absence.stand_in_id)
}

spec fn Rota.has_absence(self, person_id: Str, at: Moment) -> Bool {
  any it in @absences { it.keeps_away(person_id, at) }
}

spec fn Absence.keeps_away(self, person_id: Str, at: Moment) -> Bool {
  @person_id == person_id and @starts <= at and at < @ends and not @is_ended_early
}

// How a chain ends. A loop has the person to whom it came back.
pub type Ending = reached | looped(to_id: Text) | ran_out

// `path` begins with the person whose work it is, and each one on it has named the next. Work is
// unattended if it has fallen to a supervisor who is away too.
pub data Chain {
  path: List<Text>,
  ending: Ending,
  responsible_id: Text,
  is_unattended: Bool = false,
}

pub fn Rota.chain(self, owner_id: Str, at: Moment) -> Chain {
  claim terminates
  claim result.path.first() == owner_id and @is_linked(result.path, at)
  claim result.path.last() is some(last) and match result.ending {
    :reached => @presence(last, at) == :here and result.responsible_id == last
    :looped(to_id) => @presence(last, at) == :away(to_id) and result.path.has(to_id)
    :ran_out => @presence(last, at) is :left_team | :away(none)
  }

  claim if result.ending != :reached { result.responsible_id == @supervisor_id }
  claim result.is_unattended == (@presence(result.responsible_id, at) is not :here)

  // Work never sits with someone who is away or gone, other than the supervisor, and it's never
  // taken from someone who is here.
  claim result.responsible_id == @supervisor_id
    or (@team.has(result.responsible_id) and not @has_absence(result.responsible_id, at))
  claim if @team.has(owner_id) and not @has_absence(owner_id, at) {
    result.responsible_id == owner_id
  }

  var path: List<Text> = [owner_id]
  loop {
    invariant path.first() == owner_id and @is_linked(path, at)
    invariant not path[..path.size - 1].has(path[path.size - 1])
    decreases count_missing(@team, path[..path.size - 1])

    current = copy path[path.size - 1]
    next = match @presence(current, at) {
      :here => return Chain { path, ending: :reached, responsible_id: current }
      :left_team | :away(none) => return @fall_to_supervisor(path, :ran_out, at)
      :away(some(stand_in_id)) => stand_in_id
    }

    if path.has(next) { return @fall_to_supervisor(path, :looped(next), at) }
    path.push(next)
  }
}

fn Rota.fall_to_supervisor(self, take path: List<Text>, ending: Ending, at: Moment) -> Chain {
  is_unattended = @presence(@supervisor_id, at) is not :here
  Chain { path, ending, responsible_id: @supervisor_id, is_unattended }
}

spec fn Rota.is_linked(self, path: [Text], at: Moment) -> Bool {
  every i in 1..path.size { @presence(path[i - 1], at) == :away(path[i]) }
}

// Each step of a chain passes another member of the team, which is why it ends.
spec fn count_missing(team: [Text], path: [Text]) -> Int { team.count(id => not path.has(id)) }

// The first moment from `at` on when the person isn't away. One absence may lead into another.
pub fn Rota.back_at(self, person_id: Str, at: Moment) -> Moment {
  claim result >= at and not @has_absence(person_id, result)

  var back = at
  while @absence_of(person_id, back) is some(absence) { back = absence.ends }
  back
}

// A time during which someone's chain stays the same.
pub data Stretch { starts: Moment, ends: Moment, chain: Chain }

// Who will have the person's work from `starts` until `ends`, as the absences stand.
pub fn Rota.forecast(self, person_id: Str, starts: Moment, ends: Moment) -> List<Stretch> {
  // Each step searches the absences, and most of them are at other times.
  during = Rota {
    supervisor_id: @supervisor_id,
    team: @team,
    absences: @absences.filter(it => it.starts < ends and starts < it.ends),
  }

  var stretches = List<Stretch>(), at = starts
  while at < ends {
    (chain, until) = (during.chain(person_id, at), min(during.next_change(at) else ends, ends))
    if stretches.last()?.chain == chain {
      stretches[stretches.size - 1].ends = until
    } else {
      stretches.push(Stretch { starts: at, ends: until, chain })
    }

    at = until
  }

  stretches
}

// The next time after `at` that anyone leaves or comes back.
fn Rota.next_change(self, at: Moment) -> Moment? {
  @absences.flat_map(it => [it.starts, it.ends]).filter(change => change > at).min()
}
