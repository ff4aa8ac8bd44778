// A conversation as it's saved, and who has a part in it.
import server/private_rows { Private }
import server/store
import ./cover { Absence, Rota }

pub type Subject = Text
  where not it.is_blank() and it.char_count() <= 120, "Enter a subject of up to 120 characters."

pub type Message = Text
  where not it.is_blank() and it.char_count() <= 10_000,
    "Write something, in up to 10,000 characters."

pub type Kind = work | personal

pub data Settlement { by_id: Text, at: Moment }

// The requester, whom prose calls its asker, started it. The owner is the member of the team to
// whom it was sent or last handed over.
pub data Conversation {
  requester_id: Text,
  owner_id: Text,
  kind: Kind,
  subject: Subject,
  settled: Settlement? = none,
} where requester_id != owner_id

// Each key begins with a person's id. They narrow a search, and don't say who may see a row.
pub data ConversationIndexes {
  open_for: store.Index<Text>,
  open_work_of: store.Index<Text>,
  settled_for: store.Index<(Text, Moment)>,
}

pub ConversationIndexes is store.Indexes<Text, Private<Conversation>> {
  fn add_keys(edit self, _id: Text, stored: Private<Conversation>) {
    Conversation { requester_id, owner_id, kind, settled, .. } = stored.read_for_index(@open_for)
    if settled is some(Settlement { by_id, at }) {
      @settled_for.add((requester_id, at))
      @settled_for.add((owner_id, at))
      if by_id != owner_id and by_id != requester_id { @settled_for.add((by_id, at)) }
    } else {
      @open_for.add(requester_id)
      @open_for.add(owner_id)
      if kind is :work { @open_work_of.add(owner_id) }
    }
  }
}

// What an entry does to its conversation.
pub type Effect = continues | settles | reopens

// A change of owner. Times can tie, and the clock can be set back, so it records what it follows.
pub data Handover {
  from_id: Text,
  to_id: Text,
  note_count: Size,  // The notes that the former owner could read, with any that came with this.
  ended_absence_ids: List<Text> = [],  // Those that were over, though the clock wasn't past them.
}

// A handover's line has no message, and an entry that settles the conversation needn't have one.
pub data Entry {
  author_id: Text,
  at: Moment,
  effect: Effect,
  text: Message?,
  handover: Handover? = none,
}
  where if handover is none {
    text is not none or effect is :settles
  } else {
    text is none and effect is :continues
  }

pub fn Entry.is_handover_after(self, absence_id: Str, absence: Absence) -> Bool {
  @handover is some(it) and (@at > absence.ends or it.ended_absence_ids.has(absence_id))
}

// What an entry does to the asker's wait for an answer.
pub type WaitChange = asks(at: Moment) | ends | neither

// An asker who is also the stand-in can settle their own request, or hand it over.
pub fn Entry.wait_change(self, requester_id: Str) -> WaitChange {
  if @handover is not none { return :neither }
  if @effect is :settles or @author_id != requester_id { :ends } else { :asks(@at) }
}

pub data EntryIndexes { handed_from: store.Index<Text> }

pub EntryIndexes is store.Indexes<(Text, Int), Private<Entry>> {
  fn add_keys(edit self, _key: (Text, Int), stored: Private<Entry>) {
    if stored.read_for_index(@handed_from).handover is some(it) { @handed_from.add(it.from_id) }
  }
}

// Whose the conversation was as each entry was written, if it's `owner_id`'s after the last.
pub fn owners_at(entries: [Entry], owner_id: Str) -> List<Text> {
  claim result.size == entries.size

  var owners = List.filled(entries.size, Text(owner_id)), owner = Text(owner_id)
  for i, entry in reverse entries {
    if entry.handover is some(it) { owner = it.from_id }
    owners[i] = owner
  }

  owners
}

pub data Note { author_id: Text, at: Moment, text: Message }

// How much of a conversation a screen shows.
pub data Progress { id: Text, entry_count: Int }

// A personal conversation is never passed on, and a settled one needs nobody.
pub fn Conversation.responsible_id(self, rota: Rota, now: Moment) -> Text? {
  claim (result is not none) == (@kind is :work and @settled is none)
  claim if result is some(id) { id == rota.chain(@owner_id, now).responsible_id }

  if @kind is :personal or @settled is not none { return none }
  rota.chain(@owner_id, now).responsible_id
}

pub type Part = requester | owner | cover

// This person's part in the conversation. `access.try_open` also keeps a stand-in out of most of
// those that are settled, and an owner out of their work while they're off the team.
pub fn Conversation.part_of(self, person_id: Str, rota: Rota, now: Moment) -> Part? {
  spec is_one_of_two = person_id == @requester_id or person_id == @owner_id
  claim if is_one_of_two or @responsible_id(rota, now) == person_id { result is not none }
  claim if result is not none and not is_one_of_two {
    @kind is :work and rota.chain(@owner_id, now).responsible_id == person_id
  }

  claim if @kind is :personal { (result is not none) == is_one_of_two }
  claim if rota.presence(@owner_id, now) is :here { (result is not none) == is_one_of_two }

  if person_id == @owner_id { return :owner }
  if person_id == @requester_id { return :requester }
  if @kind is :personal or rota.chain(@owner_id, now).responsible_id != person_id { return none }
  :cover
}

pub fn Conversation.may_be_settled_by(self, person_id: Str, rota: Rota, now: Moment) -> Bool {
  @settled is none and (person_id == @owner_id or @responsible_id(rota, now) == person_id)
}
