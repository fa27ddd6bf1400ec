// Scenes run the real main on a simulated network, disk and clock.
import server/scenarios
import ./account { joined }  // so that stet eval has it

// Starts the server and runs a scene.
pub fn play(scene: fn()) { play_in("UTC0", scene) }

pub fn play_in(time_zone: Str, scene: fn()) {
  scenarios.run(main, settings: settings_in(time_zone), scene)
}

// Runs `save` on the server's machine, with its settings, and then starts the server on what's
// there.
pub fn play_after(save: concurrent fn(), scene: fn()) {
  scenarios.run(() => {
    save()
    main()
  }, settings: settings_in("UTC0"), scene)
}

fn settings_in(time_zone: Str) -> List<Text> {
  [
    "TZ={time_zone}",
    "ADMIN_EMAIL=admin@example.com",
    "ADMIN_PASSWORD=a-password",
    "SMTP={scenarios.mail_relay_address("smtp")}",
    "MAIL_FROM=app@example.com",
    "SITE_URL=https://app.example",
  ]
}
