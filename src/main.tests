// Scenes run the real main on a simulated network, disk and clock. A scene begins on March 1,
// 2027.
import server/scenarios
import ./account { signed_in }  // so that stet eval has it

// Starts the server and runs a scene.
pub fn play(scene: fn()) { scenarios.run(main, settings: scene_settings(), scene) }

// The same, but one change may only write 100,000 bytes, and not 64 MiB.
pub fn play_with_small_changes(scene: fn()) {
  scenarios.run(main_with_small_changes, settings: scene_settings(), scene)
}

fn main_with_small_changes() -> u8 {
  serve(saved_state.Options { ..state.store_options, max_change_bytes: 100_000 }) catch e {
    panic("it didn't start: {e}")
  }

  0
}

// Put any settings that the server needs here, as in "LIMIT=5".
fn scene_settings() -> List<Text> {
  [
    "ADMIN_EMAIL=admin@example.com",
    "ADMIN_PASSWORD=a-password",
    "SMTP={scenarios.mail_relay_address("smtp")}",
    "MAIL_FROM=app@example.com",
    "SITE_URL=https://app.example",
  ]
}
