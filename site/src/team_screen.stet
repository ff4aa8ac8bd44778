// Who has whose work, today and in the weeks ahead.
import avatar { Avatar }
import extra/data_table
import ../../src/account
import ../../src/team { Member }
import ./chain { Chain }
import ./layout { Shell }
import ./team_calendar { TeamCalendar }
import ./wording

view TeamScreen(edit page: u8 = 0) at "/team" in Shell {
  live me = await Server.account.me()
  live members = await Server.team.today()
  live calendar = await Server.team.weeks(@page)
  live away_count = @members.count(it => it.availability is :away(_))
  live open_count = @members.sum(it => it.sent_to_them)

  <title>"Team"</title>
  <main class="flow">
    <header>
      <hgroup>
        <h1>"Who has what today"</h1>
        <p>
          "{wording.day(@calendar.today)} · {@away_count} away · "
          {@open_count.with_noun("open work conversation", "open work conversations")}
        </p>
      </hgroup>
    </header>
    if @members.any(it => it.route.is_unattended) {
      <p class="alert danger">
        "Some work falls to the supervisor, who is away too. Change a stand-in, or have an admin appoint another supervisor."
      </p>
    }
    <MemberTable members={@members} may_plan={@me.is_supervisor}/>
    <TeamCalendar calendar={@calendar} page={edit @page}/>
  </main>
}

view MemberTable(members: List<Member>, may_plan: Bool) {
  // Their widths depend on the window, so team_screen.css sets them all, by these labels.
  live columns = [
    data_table.column("name", "Name", cell_class: "wrap"),
    data_table.column("status", "Status", cell_class: "wrap", has_data: false),
    data_table.column("chain", "Who has their work", cell_class: "wrap", has_data: false),
    data_table.column("sent_to_them", "Sent to them"),
    data_table.column("responsible_for", "Responsible for"),
    data_table.column("longest_wait", "Longest wait"),
  ]
  live table = data_table.table(members, member => member.id, @columns, is_paged: false)

  <data_table.Table table={@table} label="The team today">
    view cell(member, field) {
      match field {
        "name" => <MemberName member={member} may_plan={may_plan}/>
        "status" => <span
          class="status"
          class.success={member.availability is :here}
          class.warning={member.availability is :away(_)}
        >
          {wording.availability(member.availability)}
        </span>
        "chain" => <Chain route={member.route}/>
        "longest_wait" => if member.longest_wait > 0 { {wording.wait(member.longest_wait)} }
        else => "{@table.cell_text(member, field)}"
      }
    }
  </data_table.Table>
  if may_plan {
    <p class="muted">"To enter or change someone's absence, choose their name."</p>
  }
}

view MemberName(member: Member, may_plan: Bool) {
  <span class="person">
    <Avatar name={member.name}/>
    if may_plan {
      <a class="addressed" href="/absences/{member.id}">
        {member.name} " " <small>{member.email}</small>
      </a>
    } else {
      <span class="addressed">{member.name} " " <small>{member.email}</small></span>
    }
    if member.is_supervisor { <span class="badge primary">"Supervisor"</span> }
  </span>
}
