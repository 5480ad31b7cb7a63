// Scenes run the real main on a simulated network, disk and clock.
import server/scenarios
import ./club { busy_day, joined }  // so that stet eval has them

// Starts the server and runs a scene. stet eval calls this too, so it takes nothing else.
pub fn play(scene: fn()) { play_with_files([], scene) }

// The same, with those files already on its disk.
pub fn play_with_files(files: [(Str, [u8])], scene: fn()) {
  settings: [Str] = [
    "ADMIN_EMAIL=admin@example.com",
    "ADMIN_PASSWORD=a-password",
    "SMTP={scenarios.mail_relay_address("smtp")}",
    "MAIL_FROM=app@example.com",
    "SITE_URL=https://app.example",
  ]

  scenarios.run(main, settings: settings, files: files, scene)
}
