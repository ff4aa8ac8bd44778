// One conversation: who has it, what's been said, and the form to reply or settle.
import avatar { Avatar }
import calls
import icons { Icon }
import locale
import ../../src/account
import ../../src/conversation { Message }
import ../../src/threads { Post, Thread }
import ./chain { Chain }
import ./connection
import ./handover_form { HandoverForm }
import ./handover_notes { HandoverNotes }
import ./mailbox { Mailbox }
import ./wording

view ThreadScreen(id: Text) at "/conversations/{id}" in Mailbox {
  live me = await Server.account.me()
  live thread = await Server.threads.show(id)
  live is_withheld = connection.hides([@thread.requester, @thread.owner], @me.id)

  task mark_read {
    restart on @thread.progress

    // If this fails, the conversation just stays unread, which isn't worth a message.
    // allow(unchecked-edit): this decides nothing, and only reports what has been drawn.
    await Server.threads.mark_read(calls.Seen.of(@thread.progress)) catch _ {}
  }

  if @is_withheld { <connection.Withheld/> } else { <title>{@thread.subject}</title> }

  <div class="thread" class.concealed={@is_withheld} follow={own_post_count(@thread)}>
    <Contents thread={@thread} my_id={@me.id}/>
  </div>
}

// A reader who has scrolled up is taken back to the end when they write.
fn own_post_count(thread: Thread) -> Int { thread.posts.count(it => it.is_mine) }

view Contents(thread: Thread, my_id: Str) {
  <header>
    <a class="narrow-only" href="/">"← All conversations"</a>
    <h1>{thread.subject}</h1>
    <p class="about">
      if thread.kind is :personal {
        <span class="badge personal"><Icon name={icons.lock}/>"Personal"</span>
      } else {
        <span class="badge">"Work"</span>
      }
      if thread.is_settled { <span class="badge success">"Settled"</span> }
      <span>
        "From " <bdi>{thread.requester.name}</bdi> " {wording.bracketed(thread.requester_email)}"
        " to " <bdi>{thread.owner.name}</bdi> " {wording.bracketed(thread.owner_email)}"
      </span>
    </p>
  </header>
  if not thread.is_settled { <Whereabouts thread={thread} my_id={my_id}/> }
  if thread.notes is some(notes) {
    <HandoverNotes id={thread.progress.id} listed={notes} requester={thread.requester.name}/>
  }
  <ol class="posts" aria-label="Messages" tabindex="0" follow={own_post_count(thread)}>
    for i, post in thread.posts key i { <PostItem post={post}/> }
  </ol>
  <Composer thread={thread} my_id={my_id}/>
}

view Whereabouts(thread: Thread, my_id: Str) {
  live owner = thread.owner.name
  live holder = thread.route.responsible

  if thread.kind is :personal {
    <p class="whereabouts personal">
      "Only you two can see this."
      match thread.owner_is {
        :here => ""
        :away(back_on) => " It's held until {@owner} is back on {wording.day(back_on)}."
        :left_team => " {@owner} has left the team, and it won't be passed on."
      }
    </p>
  } else {
    <div class="whereabouts" class.covered={thread.owner_is is not :here}>
      <p>
        <strong>
          if @holder.id == my_id {
            "You are responsible."
          } else {
            "{@holder.name} is responsible."
          }
        </strong>
        match thread.owner_is {
          :here => ""
          :away(back_on) => " {@owner} is back on {wording.day(back_on)}."
          :left_team => " {@owner} has left the team."
        }
      </p>
      if thread.owner_is is not :here { <Chain route={thread.route}/> }
    </div>
  }
}

view PostItem(post: Post) {
  if post.handover is some(line) {
    <li class="event">
      <Icon name={icons.forward}/>"{wording.handover(line)} on {locale.moment_date(line.at)}"
    </li>
  }
  if post.effect is :reopens { <li class="event">"{post.author.name} reopened this"</li> }
  if not post.text.is_empty() {
    <li class="post" class.mine={post.is_mine}>
      <Avatar name={post.author.name}/>
      <div>
        <div class="byline">
          <strong>{post.author.name}</strong>
          if post.is_by_stand_in { <span class="badge warning">"for {post.owner}"</span> }
          <small>{locale.date_time(post.at)}</small>
        </div>
        <p>{post.text}</p>
      </div>
    </li>
  }
  if post.effect is :settles {
    <li class="event">
      <Icon name={icons.check}/>"{post.author.name} settled this on {locale.moment_date(post.at)}"
    </li>
  }
}

type Intent = reply | settle

view Composer(thread: Thread, my_id: Str) {
  live id = thread.progress.id
  live decision = calls.deciding_on(thread.progress)
  var wants_handover = false
  live is_handing_over = @wants_handover and thread.may_hand_over

  fn send(text: Message?, intent: Intent) {
    if intent is :settle { return await Server.threads.settle(@decision.seen, text) }
    written = text else fail calls.invalid("Write something first.", field: "text")
    await Server.threads.reply(@id, written)
  }

  if @is_handing_over {
    <HandoverForm
      thread={thread}
      seen={@decision.seen}
      my_id={my_id}
      on.cancel={@wants_handover = false}
    />
  }
  <form
    key={@id}
    class.concealed={@is_handing_over}
    on.submit={
      await send(form)
      form.reset()
    }
  >
    <div><textarea name="text" aria-label="Message" placeholder="Write a reply…"></textarea></div>
    <div class="row">
      <button class="primary" name="intent" value="reply">
        if thread.is_settled { "Reply and reopen" } else { "Reply" }
      </button>
      if thread.may_settle {
        <button name="intent" value="settle"><Icon name={icons.check}/>"Mark settled"</button>
        <small class="muted wide-only">"Settling also sends what you've written."</small>
      }
      if thread.may_hand_over {
        <button type="button" class="end" on.click={@wants_handover = true}>
          <Icon name={icons.forward}/>"Hand over"
        </button>
      }
    </div>
  </form>
}
