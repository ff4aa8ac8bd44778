// The account of an absence: what's still open, what was held, settled or handed on.
import avatar { Avatar }
import router
import ../../src/handback { Account, Item, Outcome }
import ./handover_notes { NoteText }
import ./layout { Shell }
import ./wording

// These are in the order that someone who has just come back needs them. One that has nothing to
// say when it's empty is then left out.
table Heading | outcome: Outcome | title: Str         | when_empty: Str? {
  open        | :still_open      | "Still open"       | "No work was left open."
  held        | :held            | "Held as personal" | "Nothing personal was waiting."
  settled     | :settled         | "Settled"          | "Nothing was settled."
  handed_on   | :handed_on       | "Handed on"        | none
}

view HandbackScreen(id: Text) at "/handback/{id}" in Shell {
  live account = await Server.handback.account(id)

  <title>"While you were away"</title>
  <main class="flow">
    <header>
      <hgroup>
        <h1>
          if @account.is_over { "While you were away" } else { "Your absence so far" }
        </h1>
        <p>{wording.days(@account.days.first, @account.days.last)}</p>
      </hgroup>
      if @account.is_over and not @account.is_reviewed {
        <button
          class="primary"
          on.click={
            await Server.handback.mark_reviewed(id)
            router.push("/")
          }
        >
          "I'm caught up"
        </button>
      }
    </header>
    <Helpers account={@account}/>
    <div class="outcomes">
      for heading in Heading.all {
        <Column
          heading={heading}
          items={@account.items.filter(it => it.outcome == heading.outcome)}
        />
      }
    </div>
  </main>
}

view Helpers(account: Account) {
  if account.helpers.is_empty() { return }
  <ul class="helpers" aria-label="Who stood in">
    for stand_in in account.helpers {
      <li class="person">
        <Avatar name={stand_in.name}/>
        <div>
          <strong>{stand_in.name}</strong>
          <small>
            "{stand_in.replies.with_noun("reply", "replies")}, {stand_in.settled} settled"
          </small>
        </div>
      </li>
    }
  </ul>
}

view Column(heading: Heading, items: [Item]) {
  if items.is_empty() and heading.when_empty is none { return }
  <div class="outcome {heading.name}">
    <h2><span class="figure">"{items.size} "</span>{heading.title}</h2>
    if items.is_empty() and heading.when_empty is some(text) { <p class="muted">{text}</p> }
    for item in items { <ItemCard item={item}/> }
  </div>
}

view ItemCard(item: Item) {
  <article class="card">
    <h3>
      if item.is_settled_now is none {
        {item.subject}
      } else {
        <a href="/conversations/{item.id}">{item.subject}</a>
      }
    </h3>
    <small>
      "From {item.requester}" if not item.is_new { ", before you left" }
    </small>
    if not item.last_text.is_empty() { <p>"“{item.last_text}”"</p> }
    <small>
      if item.was_settled { "Settled by " } else { "Last from " }
      "{item.last_author} on {wording.day_of(item.last_at)}"
    </small>
    if item.handover is some(line) {
      <small>"{wording.handover(line)} on {wording.day_of(line.at)}"</small>
    }
    for i, note in item.notes key i { <NoteText note={note}/> }
    match (item.was_settled, item.is_settled_now) {
      (false, some(true)) => <span class="badge success">"Settled since"</span>
      (true, some(false)) => <span class="badge warning">"Reopened since"</span>
      else => if item.awaits_answer { <span class="badge warning">"Left unanswered"</span> }
    }
    if item.is_handed_on_since { <span class="badge">"Handed on since"</span> }
  </article>
}
