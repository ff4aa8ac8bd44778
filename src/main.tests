// Scenes run the real main on a simulated network, disk and clock.
import calls { Edit }
import server/scenarios
import ./account { joined, signed_in }  // `joined` is for stet eval.

// Starts the server and runs a scene. Sue is the first admin, and so the supervisor.
pub fn play(scene: fn()) { play_in_zone("UTC0", scene) }

pub fn play_in_zone(zone: Str, scene: fn()) {
  scenarios.run(main, settings: scene_settings(zone), () => {
    name_sue()
    scene()
  })
}

// Here Sue hasn't yet set her name, which is still Admin.
pub fn play_on_new_server(scene: fn()) {
  scenarios.run(main, settings: scene_settings("UTC0"), scene)
}

pub fn name_sue() {
  _ = signed_in("sue").send(Server.account.rename(Edit.of("Admin", "Sue")))
}

pub fn scene_settings(zone: Str) -> List<Text> {
  [
    "TZ={zone}",
    "ADMIN_EMAIL=sue@example.com",
    "ADMIN_PASSWORD=a-password",
    "SMTP={scenarios.mail_relay_address("smtp")}",
    "MAIL_FROM=app@example.com",
    "SITE_URL=https://app.example",
  ]
}
