// Only this module can make a State or write a read count, and src/rules.tests needs both.

pub fn supervised_by(supervisor_id: Str) -> State { State { supervisor_id } }

pub fn put_read_count(edit db: State, person_id: Str, conversation_id: Str, count: Int) {
  db.read_counts.put((person_id, conversation_id), count)
}
