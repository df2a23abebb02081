// Scenes run the real main on a simulated network, disk and clock.
import server/scenarios
import ./club { signed_in }  // so that stet eval has it

// Starts the server and runs a scene.
pub fn play(scene: fn()) { play_on([], scene) }

// The same, on a disk that starts with these files. `beside` is a fake service.
pub fn play_on(
  files: [(Str, [u8])],
  beside: concurrent fn() = scenarios.no_service,
  autostart: Bool = true,
  scene: fn(),
) {
  settings: [Str] = [
    "ADMIN_EMAIL=admin@example.com",
    "ADMIN_PASSWORD=a-password",
    "SMTP={scenarios.mail_relay_address("smtp")}",
    "MAIL_FROM=app@example.com",
    "SITE_URL=https://app.example",
  ]

  scenarios.run(main, autostart: autostart, settings: settings, files: files, beside: beside, scene)
}
