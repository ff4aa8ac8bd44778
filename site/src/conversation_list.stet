// A list of conversations, each of which opens beside it.
import avatar { Avatar }
import icons { Icon }
import router
import widgets/relative_time { RelativeTime }
import ../../src/inbox { Summary }
import ./connection
import ./wording

pub view ConversationList(listed: [Summary], my_id: Str, empty: Str) {
  live shown = listed.filter(it => not connection.hides([it.requester, it.owner], my_id))

  if listed.is_empty() { <p class="none">{empty}</p> }
  <ul>
    for summary in @shown { <Row summary={summary} my_id={my_id}/> }
  </ul>
  if @shown.size < listed.size { <connection.Withheld/> }
}

view Row(summary: Summary, my_id: Str) {
  live is_sent = summary.requester.id == my_id
  live other = if @is_sent { summary.owner.name } else { summary.requester.name }

  <li>
    <a
      href="/conversations/{summary.id}"
      class.unread={summary.is_unread}
      aria-current={if router.segments().has(summary.id) { "page" }}
    >
      <Avatar name={@other}/>
      <div>
        <span class="subject">{summary.subject}</span>
        if summary.is_unread { <span class="sr-only">"Unread"</span> }
        <small>
          if @is_sent { "To " }
          "{@other} · "
          <RelativeTime at={summary.changed_at} is_past={true}/>
        </small>
        <small class="preview">
          if summary.handover is some(line) { {wording.handover(line)} } else { {summary.preview} }
        </small>
        <Badges summary={summary} my_id={my_id}/>
      </div>
    </a>
  </li>
}

view Badges(summary: Summary, my_id: Str) {
  if summary.days_waiting > 0 {
    <span class="badge danger waiting">"Waiting {wording.wait(summary.days_waiting)}"</span>
  }
  if summary.kind is :personal {
    <span class="badge personal">
      <Icon name={icons.lock}/>
      if summary.is_held { "Personal, held" } else { "Personal" }
    </span>
  }
  if summary.is_settled { <span class="badge success">"Settled"</span> }
  if summary.responsible is some(holder) and holder.id != summary.owner.id and holder.id != my_id {
    <span class="badge warning">"With {holder.name}"</span>
  }
}
