// The notes on a conversation. They have a form of their own, so that one isn't sent as a reply by
// mistake.
import ../../src/notes { SignedNote }
import ./wording

pub view HandoverNotes(id: Text, listed: [SignedNote], requester: Str) {
  <details open={not listed.is_empty()}>
    <summary>
      <span>"Handover notes ({listed.size}) " <small>"{requester} can't see these"</small></span>
    </summary>
    <div class="notes">
      for i, note in listed key i { <NoteText note={note}/> }
    </div>
    <form
      class="row"
      key={id}
      on.submit={
        await Server.notes.add(id, form)
        form.reset()
      }
    >
      <div>
        <input
          name="note"
          aria-label="Note"
          placeholder="What should the next person know?"
          autocomplete="off"
          required
        />
      </div>
      <button>"Add note"</button>
    </form>
  </details>
}

pub view NoteText(note: SignedNote) {
  <blockquote class="note">
    <strong>"{note.author}'s note, {wording.day_of(note.at)}: "</strong>
    {note.text}
  </blockquote>
}
