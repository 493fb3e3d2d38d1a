// Scenes run the real main on a simulated network, disk and clock. Only this file can name `main`,
// so `play` is here. The other helpers that scenes share are in testing/.
import server/scenarios

// Starts the server and runs a scene.
pub fn play(scene: fn()) { play_on([], scene) }

// `files` are on the disk before the server starts.
pub fn play_on(files: [(Str, [u8])], scene: fn()) {
  settings: [Str] = [
    "ADMIN_EMAIL=admin@example.com",
    "ADMIN_PASSWORD=a-password",
    "SMTP={scenarios.mail_relay_address("smtp")}",
    "MAIL_FROM=app@example.com",
    "SITE_URL=https://app.example",
  ]

  scenarios.run(main, settings: settings, files: files, scene)
}
