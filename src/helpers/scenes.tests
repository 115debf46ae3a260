// Running a scene, which is the real main on a simulated network, disk and clock.
import random
import sim
import tasks
import server/scenarios { Call, set_disk_fault, wait }
import ../main

// Starts the server on an empty disk, with an administrator and a mail relay, and runs a scene.
pub fn play(scene: fn()) { play_on([], scene) }

// The same, on a disk that starts with these files.
pub fn play_on(files: [(Str, [u8])], scene: fn()) {
  settings: [Str] = [
    "ADMIN_EMAIL=admin@example.com",
    "ADMIN_PASSWORD=a-password",
    "SMTP={scenarios.mail_relay_address("smtp")}",
    "MAIL_FROM=app@example.com",
    "SITE_URL=https://app.example",
  ]

  scenarios.run(main.main, settings: settings, files: files, scene)
}

// The time by the server's clock. A scene starts on Monday, March 1, 2027, at 09:00 UTC.
pub fn scene_time() -> Moment {
  Moment.checked_from_ms(scenarios.checkpoint().at) else panic("a scene's date is in range")
}

// Sends the calls within 80 ms of each other, and returns whether each was taken. Any other has to
// have been refused, and not have failed.
//
// A simulation of a whole server only tries about ten orders, so each seed gets one of its own. The
// seed also staggers the calls, and may slow the disk so that one comes while another is unsaved.
pub fn race(seed: sim.Seed, calls: [Call]) -> List<Bool> {
  var rng = random.new(seed)
  delays = List.filled_by(calls.size, _ => 40ms * rng.below(3))
  if seed % 2 == 1 { set_disk_fault(:slow(100ms)) }
  statuses = simulate(only: [], () => tasks.map_index(calls.size, i => {
    wait(delays[i])
    calls[i].send().status()
  }))

  set_disk_fault(:ok)
  expect statuses.all(status => status == 200 or 400 <= status < 500)
  statuses.map(status => status == 200)
}

// Waits until a race that begins then would straddle the deadline.
pub fn wait_until_nearly(deadline: Moment) {
  wait(deadline - scene_time() - 1s, jumps: 4)
  wait(deadline - scene_time() - 60ms)
}
