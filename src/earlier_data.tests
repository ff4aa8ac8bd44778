// Scenes that begin with someone whom an earlier release let in, and this one wouldn't.
import server/members
import server/saved_state
import server/scenarios { run_command, start, wait }
import server/store
import ./account { signed_in }
import ./main { name_sue, scene_settings }
import ./names { UserName }
import ./office { Actor }
import ./state { Person }

// This has none of State's rules.
type EarlierState { people: store.Table<Text, Person> = store.Table() }

EarlierState is store.Tables

EarlierState is saved_state.Stored {
  keeps_members = true

  fn rules(_before: EarlierState, _after: EarlierState, edit _tx: saved_state.Tx) {}
}

const database = saved_state.Database<EarlierState>.new()

fn earlier_release(name: UserName) -> u8 {
  with saved_state.Store = database.open(state.store_options) {
    members.add_admin_from_env_with("EMAIL", "PASSWORD", database, (draft, member) => {
      draft.state.people.insert(member.id, Person { name, email: member.name, role: :staff })
    })
  }

  0
}

// They're staff, and their address is `login` at example.com.
pub fn play_with_earlier(login: Str, name: UserName, scene: fn(Actor)) {
  scenarios.run(
    main.main,
    autostart: false,
    settings: scene_settings("UTC0"),
    other_programs: _ => earlier_release(name),
    () => {
      joining = "EMAIL={login}@example.com PASSWORD=a-password"
      expect run_command(joining, program: "earlier").exit_code == 0
      start([])
      wait(1s)
      name_sue()
      client = signed_in(login)
      scene(Actor { id: client.send(Server.account.me()).id, client })
    },
  )
}
