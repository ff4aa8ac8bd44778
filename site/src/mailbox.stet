// The home screen: a person's conversations, beside the one that's open.
import calls
import icons { Icon }
import router
import widgets/tabs
import ../../src/account { Me }
import ../../src/handback
import ../../src/inbox { Cover, Found, Inbox, Summary, Words }
import ./chain { Chain }
import ./connection
import ./conversation_list { ConversationList }
import ./layout { Shell }
import ./status_banner { StatusBanner }
import ./upcoming_cover { UpcomingCover }
import ./wording

table Folder | label: Str {
  inbox      | "Inbox"
  sent       | "Sent"
  settled    | "Settled"
}

const page_size: u16 = 30

pub view Mailbox(children: view()) in Shell {
  live me = await Server.account.me()
  live open = await Server.inbox.open()
  live status = await Server.handback.status()
  var words = ""

  <StatusBanner status={@status}/>
  <main class="mailbox" class.is-reading={not router.segments().is_empty()}>
    <section aria-label="Conversations">
      <div class="toolbar">
        <input
          type="search"
          aria-label="Search"
          placeholder="Search conversations"
          data-never-store=""
          value={edit @words}
        />
        <a class="button primary" href="/conversations/new" aria-label="New conversation">
          <Icon name={icons.plus}/>"New"
        </a>
      </div>
      if @words.is_blank() {
        <Folders me={@me} open={@open}/>
      } else if Words.of(@words) is some(wanted) {
        <SearchResults words={wanted} my_id={@me.id}/>
      } else {
        <p class="empty" role="status">"That's too long to search for."</p>
      }
    </section>
    <article>children()</article>
  </main>
}

view Home() at "/" in Mailbox {
  <div class="nothing-open">
    <Icon name={icons.messages_square}/>
    <h1>"Your conversations"</h1>
    <p>
      "Choose one to read it. While someone is away, their work goes to a stand-in, and anything personal waits for them."
    </p>
  </div>
}

view Folders(me: Me, open: Inbox) {
  // Someone who has left the team may still have personal conversations to answer.
  live folders =
    Folder.all.filter(it => it is not :inbox or me.is_on_team or not open.own.is_empty())
  live to_answer = open.own + open.covers.flat_map(it => it.conversations)
  var chosen = Folder.inbox
  live folder = if @folders.has(@chosen) { @chosen } else { Folder.sent }

  <tabs.Tabs
    id="folders"
    aria-label="Folders"
    items={@folders}
    selected={@folder}
    on.select={@chosen = value}
  >
    view label(it) {
      {it.label}
      if it is :inbox { <Count listed={@to_answer}/> }
      if it is :sent { <Count listed={open.sent}/> }
    }
  </tabs.Tabs>
  <tabs.Panel id="folders" class="listing">
    match @folder {
      :inbox => <InboxFolder open={open} my_id={me.id}/>
      :sent => <ConversationList
        listed={open.sent}
        my_id={me.id}
        empty="You aren't waiting on anyone."
      />
      :settled => <SettledFolder my_id={me.id}/>
    }
  </tabs.Panel>
}

view Count(listed: [Summary]) {
  if listed.is_empty() { return }
  <span class="count" class.has-unread={listed.any(it => it.is_unread)}>" {listed.size}"</span>
}

view InboxFolder(open: Inbox, my_id: Str) {
  if not open.covers.is_empty() { <div class="group"><h2>"Sent to you"</h2></div> }
  <ConversationList listed={open.own} my_id={my_id} empty="Nothing of yours is open."/>
  for cover in open.covers key cover.owner.id {
    <CoverHeading cover={cover} my_id={my_id}/>
    <ConversationList listed={cover.conversations} my_id={my_id} empty="No open work to cover."/>
  }
  <UpcomingCover/>
}

view CoverHeading(cover: Cover, my_id: Str) {
  <div class="group covering">
    <h2>"Covering for {cover.owner.name}"</h2>
    <small>{wording.availability(cover.owner_is)}</small>
    if cover.route.passed.size > 1 or cover.route.reason is not :standing_in {
      <Chain route={cover.route}/>
    }
    if not cover.briefing.is_blank() and not connection.hides([cover.owner], my_id) {
      <blockquote>{cover.briefing}</blockquote>
    }
  </div>
}

view SettledFolder(my_id: Str) {
  var count = page_size
  live latest = Server.inbox.settled(@count)
  live found = calls.keep_previous(@latest)

  <Results
    found={@found.value}
    my_id={my_id}
    empty="Nothing has been settled yet."
    on.more={@count += page_size}
  />
}

view SearchResults(words: Words, my_id: Str) {
  var count = page_size
  live latest = Server.inbox.search(words, @count)
  live found = calls.keep_previous(@latest)

  <div class="listing">
    <Results
      found={@found.value}
      my_id={my_id}
      empty="Nothing matches."
      on.more={@count += page_size}
    />
  </div>
}

view Results(found: Found?, my_id: Str, empty: Str, on.more) {
  Found { conversations, has_more } = found else return

  <ConversationList listed={conversations} my_id={my_id} empty={empty}/>
  if has_more {
    <button class="ghost more" on.click={on.more()}>"Show older"</button>
  }
}
