// Starting a conversation. It says who will get it before it's sent.
import avatar { Avatar }
import icons { Icon }
import router
import ../../src/conversation { Kind }
import ../../src/team { Contact }
import ../../src/threads
import ./layout { Field }
import ./mailbox { Mailbox }
import ./wording

view NewConversation() at "/conversations/new" in Mailbox {
  live contacts = await Server.team.directory()
  var owner_id = ""
  var kind: Kind? = none

  <title>"New conversation"</title>
  if @contacts.is_empty() {
    <p class="empty">"There's nobody to write to yet. An admin adds people to the team."</p>
    return
  }
  <form
    key={1}
    on.submit={
      // allow(unchecked-edit): the radio buttons offer people to choose, and replace nothing.
      id = await Server.threads.start(form)
      router.push("/conversations/{id}")
    }
  >
    <h1>"New conversation"</h1>
    <fieldset name="owner_id">
      <legend>"Who is it for?"</legend>
      <div class="choices">
        for contact in @contacts {
          <Choice
            title={contact.name}
            email={contact.email}
            hint={wording.availability(contact.availability)}
            name="owner_id"
            value={contact.id}
            on.change={@owner_id = contact.id}
          >
            <Avatar name={contact.name}/>
          </Choice>
        }
      </div>
    </fieldset>

    // Neither is chosen at first, since something personal can't be taken back once it's sent as
    // work.
    <fieldset name="kind">
      <legend>"What kind is it?"</legend>
      <div class="choices">
        <Choice
          title="Work"
          hint="A stand-in can answer it"
          name="kind"
          value="work"
          on.change={@kind = :work}
        >
          <Icon name={icons.briefcase}/>
        </Choice>
        <Choice
          title="Personal"
          hint="Only you two can see it"
          name="kind"
          value="personal"
          on.change={@kind = :personal}
        >
          <Icon name={icons.lock}/>
        </Choice>
      </div>
    </fieldset>
    if @contacts.first_where(it => it.id == @owner_id) is some(contact) and @kind is some(kind) {
      <p class="alert" class.warning={contact.availability is not :here} role="status">
        {destination(contact, kind)}
      </p>
    }
    <Field label="Subject" name="subject" required autocomplete="off"/>
    <div><label>"Message" <textarea name="text" required></textarea></label></div>
    <footer>
      <button type="button" on.click={router.push("/")}>"Cancel"</button>
      <button class="primary">"Send"</button>
    </footer>
  </form>
}

view Choice(title: Str, hint: Str, email: Str? = none, children: view(), ...input) {
  live spoken = if email is some(address) {
    wording.with_address(title, address)
  } else {
    Text(title)
  }

  <label class="choice">
    children()
    <span>
      <strong>{title}</strong>
      if email is some(address) { <small class="address">{address}</small> }
      <small>{hint}</small>
    </span>
    <input type="radio" aria-label={@spoken} required .../>
  </label>
}

fn destination(contact: Contact, kind: Kind) -> Text {
  :away(back_on) = contact.availability else return "This goes straight to {contact.name}."
  back = "{contact.name} is back on {wording.day(back_on)}"
  holder = contact.route.responsible
  if kind is :personal or holder.id == contact.id { return "This will wait until {back}." }
  if contact.route.is_unattended {
    return "{back}. This goes to {holder.name}, who is away too."
  }

  "{back}, so this goes to {holder.name} today."
}
