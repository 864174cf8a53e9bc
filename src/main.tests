// Scenes run the real main on a simulated network, disk and clock.
import server/scenarios
import ./helpers { invited, signed_in }  // so that stet eval has them

// Starts the server and runs a scene.
pub fn play(scene: fn()) { scenarios.run(main, settings: scene_settings(), scene) }

// The same, where a request may hold only this many bytes.
pub fn play_with_memory(memory: Int, scene: fn()) {
  scenarios.run(() => {
    serve(http.Config { ..routes.config(), memory })
    0
  }, settings: scene_settings(), scene)
}

fn scene_settings() -> List<Text> {
  [
    "ADMIN_EMAIL=admin@example.com",
    "ADMIN_PASSWORD=a-password",
    "SMTP={scenarios.mail_relay_address("smtp")}",
    "MAIL_FROM=app@example.com",
    "SITE_URL=https://app.example",
  ]
}
