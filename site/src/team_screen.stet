// Who is on the team.
import ../../src/team
import ./layout { Shell }

view TeamScreen() at "/team" in Shell {
  live contacts = await Server.team.directory()

  <main class="flow">
    <h1>"Team"</h1>
    <ul class="list">
      for contact in @contacts { <li>{contact.name}</li> }
    </ul>
  </main>
}
