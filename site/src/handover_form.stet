// Giving a conversation to a new owner. This isn't a dialog, which would cover a new message.
import calls { Seen }
import router
import widgets/toasts
import ../../src/conversation { Message, Progress }
import ../../src/team { Contact }
import ../../src/threads { Thread }
import ./person_field { Candidate, PersonField }
import ./wording

pub view HandoverForm(thread: Thread, seen: Seen<Progress>, my_id: Str, on.cancel) {
  live directory = Server.team.directory()  // This leaves out the user.
  live choices =
    (@directory else []).filter(it => it.id != thread.requester.id and it.id != thread.owner.id)
  var to_id = ""
  live chosen = @choices.first_where(it => it.id == @to_id)

  fn send(note: Message?) {
    to = @chosen else fail calls.invalid("Choose someone else who is on the team.")
    await Server.threads.hand_over(seen, to.id, note)
    toasts.show("Handed to {to.name}.", kind: :success)
    router.push("/")
  }

  <form key={thread.progress.id} aria-label="Handover" on.submit={await send(form)}>
    <PersonField
      label="New owner"
      nobody="Choose someone"
      people={@choices.map(it => Candidate { id: it.id, name: it.name, email: it.email })}
      chosen_email={@chosen?.email}
      value={edit @to_id}
      autofocus
    />
    if @chosen is some(person) {
      <p class="alert" class.warning={person.availability is not :here} role="status">
        {consequence(person, my_id)}
      </p>
    } else if @directory is not none and @choices.is_empty() {
      <p class="alert">"There's nobody else on the team to hand this to."</p>
    }
    if thread.notes is not none {
      <div>
        <label>
          "Handover note"
          <input name="note" placeholder="What should they know? (Optional)" autocomplete="off"/>
        </label>
      </div>
    }
    <div class="row">
      <button class="primary">"Hand it over"</button>
      <button type="button" on.click={on.cancel()}>"Cancel"</button>
    </div>
  </form>
}

fn consequence(person: Contact, my_id: Str) -> Text {
  holder = person.route.responsible
  who: Str = if holder.id == my_id { "You" } else { holder.name }
  today = "{who} would be responsible today."
  :away(back_on) = person.availability else return today
  back = "{person.name} is back on {wording.day(back_on)}."
  if person.route.is_unattended {
    "{back} {today} Nobody is here to cover it."
  } else {
    "{back} {today}"
  }
}
