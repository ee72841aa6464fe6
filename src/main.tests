// Scenes run the real main on a simulated network, disk and clock.
import server/scenarios
import ./helpers/accounts { invited }  // so that stet eval has it

// Starts the server and runs a scene. stet eval only uses this if the scene is its one parameter.
pub fn play(scene: fn()) { play_on_data([], scene) }

// Starts it on a data folder with these files. Put any settings that it needs here, as in
// "LIMIT=5".
pub fn play_on_data(folder: [(Str, [u8])], scene: fn()) {
  paths = folder.map(file => "data/{file.0}")
  var files = List<(Str, [u8])>()
  for i, (_, bytes) in folder { files.push((paths[i], bytes)) }
  settings: [Str] = [
    "ADMIN_EMAIL=admin@example.com",
    "ADMIN_PASSWORD=a-password",
    "SMTP={scenarios.mail_relay_address("smtp")}",
    "MAIL_FROM=app@example.com",
    "SITE_URL=https://app.example",
  ]

  scenarios.run(main, settings: settings, files: files, scene)
}
