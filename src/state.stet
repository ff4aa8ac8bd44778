// What the server saves, and the rules that every change follows. Rows are held in memory, and each
// change is synced to a log on disk before the reply is sent.
import calls { Seen }
import text_search
import server/members
import server/private_rows { Private }
import server/saved_state
import server/store
import ./conversation { Conversation, ConversationIndexes, Entry, EntryIndexes, Note, Progress }
import ./cover { Absence, Rota }
import ./names { UserName }
import ./promises
import ./roles { Role }
import ./rules

// All but the name repeats their account, so that queries and rules need only the State.
pub data Person {
  name: UserName,
  email: Text = "",
  role: Role = :colleague,
  is_invited: Bool = false,
  is_disabled: Bool = false,
}

pub fn Person.is_on_team(self) -> Bool {
  @role != :colleague and not @is_invited and not @is_disabled
}

pub data PersonIndexes { is_on_team: store.Index<Bool> }

pub PersonIndexes is store.Indexes<Text, Person> {
  fn add_keys(edit self, _id: Text, person: Person) { @is_on_team.add(person.is_on_team()) }
}

pub data AbsenceIndexes { person: store.Index<Text>, ends: store.Index<Moment> }

pub AbsenceIndexes is store.Indexes<Text, Absence> {
  fn add_keys(edit self, _id: Text, absence: Absence) {
    @person.add(absence.person_id)
    @ends.add(absence.ends)
  }
}

pub type State {
  pub people: store.Table<Text, Person, store.InMemory, PersonIndexes> = store.Table(),
  pub absences: store.Table<Text, Absence, store.InMemory, AbsenceIndexes> = store.Table(),

  // Each of these rows is private to its conversation's id. The number in a key is a position.
  pub conversations: store.Table<Text, Private<Conversation>, store.InMemory, ConversationIndexes> =
    store.Table(),
  pub entries: store.Table<(Text, Int), Private<Entry>, store.InMemory, EntryIndexes> =
    store.Table(),
  pub notes: store.Table<(Text, Int), Private<Note>> = store.Table(),

  // How many entries someone has read, by their id and the conversation's. The rule on settling
  // goes by these, so only `record_reading` writes them.
  pub readonly read_counts: store.Table<(Text, Text), Int> = store.Table(),

  // This is "" until the first admin is added, and until then there's no team.
  pub supervisor_id: Text = "",
}

pub State is store.Tables

pub State is saved_state.Stored {
  keeps_members = true
  keeps_jobs = true

  // The library's `Staff` are those who manage accounts, which here is only the admins.
  staff_role = Role.admin.rank()

  // This runs after every change, and if a rule is broken, nothing is saved. Those with a
  // `proved require` are also proved for every mutation, including any that's added later. Those
  // with `guard_rule` are only checked. src/rules.stet has the checks, under the same headings.
  fn rules(before: State, after: State, edit tx: saved_state.Tx) {
    // A new table won't compile until it's listed here, as a reminder to give it rules.
    State {
      people: _,
      absences: _,
      conversations: _,
      entries,
      notes,
      read_counts: _,
      supervisor_id: _,
    } = after

    // ## People

    only_admins_change_others = tx.keeps_rule(
      "only an admin changes someone else",
      rules.only_admins_change_others(before, after, tx),
    )
    proved require only_admins_change_others

    only_admins_appoint = tx.keeps_rule(
      "only an admin appoints the supervisor",
      rules.only_admins_appoint(before, after, tx),
    )
    proved require only_admins_appoint

    // This and the rule on removing someone depend on the accounts library, so they aren't proved.
    tx.guard_rule("nobody changes their own role", rules.own_role_is_fixed(before, after, tx))

    joiners_are_colleagues = tx.keeps_rule(
      "nobody joins the team by themselves",
      rules.joiners_are_colleagues(before, after, tx),
    )
    proved require joiners_are_colleagues

    team_keeps_supervisor = tx.keeps_rule(
      "a team never loses its supervisor",
      after.has_supervisor() or not before.has_supervisor(),
    )
    proved require team_keeps_supervisor

    tx.guard_rule("nobody who has joined is removed", rules.members_keep_rows(before, after))

    new_names_are_allowed = tx.keeps_rule(
      "nobody is given a name that could disguise an address",
      rules.new_names_are_allowed(before, after),
    )
    proved require new_names_are_allowed

    // ## Absences

    only_planners_change_absences = tx.keeps_rule(
      "only the person or the supervisor changes an absence",
      rules.only_planners_change_absences(before, after, tx),
    )
    proved require only_planners_change_absences

    past_is_fixed = tx.keeps_rule(
      "time that has passed isn't rewritten",
      rules.past_is_fixed(before, after, tx.now),
    )
    proved require past_is_fixed

    early_returns_are_final = tx.keeps_rule(
      "an early return is final, whatever the clock says",
      rules.early_returns_are_final(before, after, tx.now),
    )
    proved require early_returns_are_final

    absences_are_apart =
      tx.keeps_rule("nobody has two absences at once", rules.absences_are_apart(before, after))
    proved require absences_are_apart

    // That check looks only at the rows that changed, and this proves that it's enough for them
    // all. The `if` lets off a test that breaks a rule on purpose, as `keeps_rule` does by itself.
    // No mutation is let off, by a claim in src/main.stet.
    if not tx.skips_proof {
      proved require if promises.has_no_overlap(before) { promises.has_no_overlap(after) }
    }

    only_absentees_review = tx.keeps_rule(
      "only the person who is back puts their account away",
      rules.only_absentees_review(before, after, tx),
    )
    proved require only_absentees_review

    // ## Starting and handing over

    conversations_keep_terms = tx.keeps_rule(
      "a conversation keeps its asker and its kind",
      rules.conversations_keep_terms(before, after, tx),
    )
    proved require conversations_keep_terms

    owners_change_by_handover = tx.keeps_rule(
      "a conversation changes hands just as a handover's line says",
      rules.owners_change_by_handover(before, after, tx.now),
    )
    proved require owners_change_by_handover

    only_answerers_hand_over = tx.keeps_rule(
      "only open work is handed over, by someone who answers for it, to another on the team",
      rules.only_answerers_hand_over(before, after, tx),
    )
    proved require only_answerers_hand_over

    owners_begin_on_team = tx.keeps_rule(
      "a conversation is started with someone on the team",
      rules.owners_begin_on_team(before, after),
    )
    proved require owners_begin_on_team

    // ## Writing and settling

    only_answerers_settle = tx.keeps_rule(
      "only the owner or whoever is responsible settles",
      rules.only_answerers_settle(before, after, tx),
    )
    proved require only_answerers_settle

    only_parties_reopen = tx.keeps_rule(
      "only its two people, or the stand-in who settled it in this cover, reopen a conversation",
      rules.only_parties_reopen(before, after, tx),
    )
    proved require only_parties_reopen

    only_parties_write = tx.keeps_rule(
      "only its two people or today's stand-in write in a conversation",
      rules.only_parties_write(before, after, tx),
    )
    proved require only_parties_write

    only_answerers_leave_notes = tx.keeps_rule(
      "only the owner or today's stand-in leaves a note",
      rules.only_answerers_leave_notes(before, after, tx),
    )
    proved require only_answerers_leave_notes

    archive_is_closed = tx.keeps_rule(
      "a stand-in adds nothing to the owner's archive",
      rules.archive_is_closed(before, after, tx),
    )
    proved require archive_is_closed

    work_stays_with_team = tx.keeps_rule(
      "someone who is off the team changes no work but their own requests",
      rules.work_stays_with_team(before, after, tx),
    )
    proved require work_stays_with_team

    writing_is_never_changed = tx.keeps_rule(
      "nothing that was said is changed",
      entries.all_old_rows(before.entries, _ => false)
        and notes.all_old_rows(before.notes, _ => false),
    )
    proved require writing_is_never_changed

    // ## Reading

    deciders_have_read = tx.keeps_rule(
      "nobody settles or hands over with a message unread",
      rules.deciders_have_read(before, after),
    )
    proved require deciders_have_read

    reads_are_own_and_real = tx.keeps_rule(
      "people only mark as read what's there, and only for themselves",
      rules.reads_are_own_and_real(before, after, tx),
    )
    proved require reads_are_own_and_real

    // ## History

    writing_is_dated_now = tx.keeps_rule(
      "what's written is dated when it's saved",
      rules.writing_is_dated_now(before, after, tx.now),
    )
    proved require writing_is_dated_now

    reopening_is_marked = tx.keeps_rule(
      "an entry reopens a conversation just if that was settled",
      rules.reopening_is_marked(before, after),
    )
    proved require reopening_is_marked

    // ## The daily allowance

    // An honest request can break this one, so it has a message, and mutations needn't test it.
    tx.guard_rule(
      "a colleague writes no more than a day's allowance",
      rules.colleagues_keep_to_allowance(before, after, tx),
      message: "You've written as much as anyone can in a day. Please try again later.",
    )
  }

  // These are kept in the same way. A new release also tests them on the rows that it starts with.
  fn invariants(before: State, after: State, edit checks: saved_state.Checks) {
    positions_have_no_gaps = checks.keeps_rule(
      "entries and notes are numbered without gaps",
      rules.positions_have_no_gaps(before, after),
    )
    proved require positions_have_no_gaps

    settlements_match_entries = checks.keeps_rule(
      "a conversation is settled or open as its last entry says",
      rules.settlements_match_entries(before, after),
    )
    proved require settlements_match_entries
  }
}

pub fn State.name_of(self, id: Str) -> Text { names.for_showing(@people.get(id)?.name else "") }

// Anyone can take any name, but this is the confirmed address that they sign in with.
pub fn State.email_of(self, id: Str) -> Text { @people.get(id)?.email else "" }

pub fn State.is_on_team(self, id: Str) -> Bool {
  claim result
    == (@people.row(id)
      is some(Person { role: :staff | :admin, is_invited: false, is_disabled: false, .. }))

  @people.get(id) is some(person) and person.is_on_team()
}

pub fn State.team_ids(self) -> List<Text> { @people.all_with_key(it => it.is_on_team, true).keys() }

pub fn State.by_name(self, ids: [Text]) -> List<Text> {
  claim every id in ids { result.has(id) }
  claim every id in result { ids.has(id) }

  ids.sorted_by(id => (text_search.fold(@name_of(id)), @email_of(id)))
}

pub fn State.has_supervisor(self) -> Bool { @is_on_team(@supervisor_id) }

// This leaves out the absences that are over, so only ask it about `now` or later.
pub fn State.rota(self, now: Moment) -> Rota {
  claim result.supervisor_id == @supervisor_id
  claim every id: Text { result.team.has(id) == @is_on_team(id) }
  claim every absence in result.absences {
    any id: Text { @absences.row(id) == absence }
  }

  claim every id: Text {
    if @absences.row(id) is some(absence) and absence.ends > now { result.absences.has(absence) }
  }

  absences = @absences.all_by(it => it.ends).after(now).values()
  Rota { supervisor_id: @supervisor_id, team: @team_ids(), absences }
}

pub fn State.absences_of(self, person_id: Str) -> List<(Text, Absence)> {
  @absences.all_with_key(it => it.person, person_id).to_list()
}

// The absences that are over, though `now` isn't past their ends. There are seldom any.
pub fn State.just_ended(self, now: Moment) -> List<Text> {
  claim every id: Text {
    result.has(id) == (@absences.row(id) is some(it) and it.is_over(now) and now <= it.ends)
  }

  @absences
    .all_by(it => it.ends)
    .from(now)
    .to_list()
    .filter(row => row.1.is_over(now))
    .map(row => row.0)
}

// Whether this absence overlaps another of the same person's.
pub fn State.has_clash(self, id: Str, absence: Absence) -> Bool {
  @absences_of(absence.person_id)
    .any(((other_id, other)) => other_id != id and other.overlaps(absence))
}

pub fn State.read_count(self, person_id: Str, conversation_id: Str) -> Int {
  @read_counts.get((person_id, conversation_id)) else 0
}

// A Seen comes from the page, so a mutation can't pass off the stored count as read.
pub fn State.record_reading(edit self, person_id: Str, shown: Seen<Progress>) {
  spec key = (person_id, shown.value.id)
  spec reached = min(shown.value.entry_count, (old self).entries.count_under(shown.value.id))
  claim @read_counts.differs_only_at((old self).read_counts, key)
  claim @read_counts.row(key) == (old self).read_counts.row(key) or @read_counts.row(key) == reached
  claim @read_count(person_id, shown.value.id) >= reached
  claim every reader_id: Text, id: Text {
    @read_count(reader_id, id) == (old self).read_count(reader_id, id)
      or (reader_id == person_id
        and id == shown.value.id
        and @read_count(reader_id, id) <= shown.value.entry_count)
  }

  Progress { id, entry_count } = shown.value
  count = min(entry_count, @entries.count_under(id))
  if count > @read_count(person_id, id) { @read_counts.put((person_id, id), count) }
}

// The open conversations that the person started or owns.
pub fn State.open_for(self, person_id: Str) -> List<Text> {
  claim every id: Text {
    if promises.conversation(self, id) is some(saved)
        and saved.owner_id == person_id
        and saved.settled is none {
      result.has(id) and result.count(it => it == id) == 1
    }
  }

  claim every id: Text {
    if promises.is_open(self, id) and promises.conversation(self, id)?.requester_id == person_id {
      result.has(id)
    }
  }

  @conversations.all_with_key(it => it.open_for, person_id).keys()
}

// The settled conversations that the person started, owns or settled, in the order of settling.
pub fn State.settled_for(
  self,
  person_id: Str,
) -> store.Iter<Text, Private<Conversation>, store.InMemory, store.ByIndex<(Text, Moment)>> {
  from self

  @conversations.all_by(it => it.settled_for).under(person_id)
}

// Those of them that were settled at that moment or later.
pub fn State.settled_since(self, person_id: Str, since: Moment) -> List<Text> {
  @settled_for(person_id).from((person_id, since)).keys()
}

pub fn State.open_work_of(self, owner_id: Str) -> List<Text> {
  claim every id: Text {
    if promises.open_work_owner(self, id) == owner_id { result.has(id) }
  }

  claim every id in result {
    if promises.conversation(self, id) is some(saved) {
      saved.owner_id == owner_id and saved.kind is :work
    }
  }

  @conversations.all_with_key(it => it.open_work_of, owner_id).keys()
}

// The conversations that have ever been handed from the person to someone else.
pub fn State.handed_from(self, person_id: Str) -> Set<Text> {
  claim every id: Text {
    if promises.was_handed_from(self, id, person_id) { result.has(id) }
  }

  Set.of(@entries.all_with_key(it => it.handed_from, person_id).keys().map(key => key.0))
}

// The team, and anyone who has left it with work still open, in the order of their names.
pub fn State.owner_ids(self) -> List<Text> {
  claim every id: Text {
    if promises.open_work_owner(self, id) is some(owner_id) and @people.has(owner_id) {
      result.has(owner_id)
    }
  }

  leavers = @people
    .all_with_key(it => it.is_on_team, false)
    .keys()
    .filter(id => not @open_work_of(id).is_empty())
  prove every id: Text {
    if promises.open_work_owner(self, id) is some(owner_id) and @people.has(owner_id) {
      @is_on_team(owner_id) or leavers.has(owner_id)
    }
  }

  @by_name(@team_ids() + leavers)
}

pub const database = saved_state.Database<State>.new()

// Users sign in with an email address that they've shown is theirs. Their session is in a cookie.
pub const store_options: saved_state.Options = saved_state.Options {
  members: members.Options {
    token_transport: :cookie,
    names: :confirmed_emails,
    top_role: Role.admin.rank(),  // An admin who leaves can then be removed by another.
  },
}
