import random
import sim
import test_tabs { BrowserTab }
import server/scenarios { TestClient, anonymous, checkpoint, kill, start, wait }
import ./account { signed_in }
import ./history { table_rows }
import ./main { play, play_on }
import ./people
import ./reminders { mailed }
import ./reset
import ./roster { accept, import_roster }

with scenarios

// The built server wrote these at da0eb62, for made-up people. Spring is open until March 15, 2027,
// from 3% to 6%. Cy hasn't signed up, and his reminder was given up. Everyone else has.
//
//     José, 10%     josé@example.com
//     Jo, 8%        jo@müller.example
//     Lu            lu@xn--mller-kva.example
//     Max One, 5%   max@müller.example
//     Max Two       max@xn--mller-kva.example
//     Cy, 2%        cy@example-.com
const old_log: [u8] = embed "../test/before_corrections/state.1"
const old_spare_log: [u8] = embed "../test/before_corrections/state.0"
const old_log_end: [u8] = embed "../test/before_corrections/state.end"

// The scene is given the administrator.
pub fn play_on_old_addresses(scene: fn(TestClient)) {
  files: [(Str, [u8])] = [
    ("data/state.0", old_spare_log),
    ("data/state.1", old_log),
    ("data/state.end", old_log_end),
  ]
  play_on(files, () => {
    // A scene can't check a password that was hashed outside one.
    anonymous().send(Server.reset.send_link("admin@example.com"))
    scene(accept("admin"))
  })
}

pub fn row_for(tab: BrowserTab, name: Str) -> Text {
  copy (table_rows(tab).first_where(row => row.starts_with("{name} ")) else "")
}

fn roster_faults(admin: TestClient, emails: [Str]) -> List<Text> {
  file: Text = "Name,Email\n{emails.map(email => "Someone,{email}\n").join("")}"
  :faulty(found) = admin.send(Server.roster.preview(file.bytes)) else return []
  found.map(it => "{it.row else 0}: {it.reason}")
}

fn invite_by_form(office: BrowserTab, name: Str, email: Str) {
  office.click("Invite someone")
  office.type("Their name", name)
  office.type("Their email", email)
  office.click("Send invitation")
}

fn addresses_here(admin: TestClient) -> List<Text> {
  admin.send(Server.people.list()).map(it => it.email)
}

// Most have just one odd piece, so that another doesn't get them refused anyway.
fn any_address(edit rng: random.Rng, number: Int) -> Text {
  pieces: [Str] = [
    "-", ".", "..", "%", "!", "=?", "+", "'", "/", "/.", "_", "*", "Z", "xn--", "é", "ü", "ß", "ς",
    "u\u{308}", "例", "☃", "\u{3002}", "\u{ff45}", "\u{2024}",
  ]
  var parts: List<Text> = ["", "p{number}", "", "@", "", "mail", "", ".", "", "example", ""]
  for _ in 0..1 + rng.below(4) / 3 { parts[2 * rng.below(6)].add(pieces[rng.below(pieces.size)]) }
  parts.join("")
}

test "a roster and an invitation take the same addresses, and each of those is mailed" (
  seed: sim.Seed,
) {
  play(() => {
    var rng = random.new(seed)
    admin = signed_in("admin")
    for number in 0..8 {
      (email, since) = (any_address(edit rng, number), checkpoint())
      is_sound = roster_faults(admin, [email]).is_empty()
      status = admin.post_call(Server.people.invite("Someone", email, :employee)).status()
      expect (email, status) == (email, if is_sound { 200 } else { 400 })
      expect (email, mailed(since).size) == (email, if is_sound { 1 } else { 0 })
    }
  })
}

// ## Addresses that can't be mailed

test "an address that can't be mailed is a fault in a roster, and can't be invited" with test_tabs {
  play(() => {
    (admin, since) = (signed_in("admin"), checkpoint())
    expect roster_faults(admin, ["cy@example-.com", "di%hq@example.com", "flo!x@example.com"])
      == [2, 3, 4].map(row => "{row}: The email address isn't valid.")
    expect admin.send(Server.people.invite("Gus", "gus@-example.com", :employee)) fails e
      and e.kind is :invalid

    office = admin.open_tab("/people")
    invite_by_form(office, "Di", "di%hq@example.com")
    expect office.screen().contains("That email address isn't valid.")
    expect addresses_here(admin) == ["admin@example.com"] and mailed(since).is_empty()
  })
}

test "an unusual address that can be mailed is accepted, and mailed" {
  play(() => {
    (admin, since, email) = (signed_in("admin"), checkpoint(), "o'neil+plan@mail.example.co.uk")
    if each(false, true) {
      import_roster(admin, "Name,Email\nO'Neil,{email}")
    } else {
      admin.send(Server.people.invite("O'Neil", email, :employee))
    }

    wait(10s)
    expect since.outgoing_calls("MAIL {email}").size == 1
  })
}

test "ADMIN_EMAIL adds nobody at an address that can't be mailed" {
  play(() => {
    kill()
    start(["ADMIN_EMAIL=boss@example-.com"])
    expect addresses_here(signed_in("admin")) == ["admin@example.com"]
  })
}

test "People and the chase list say when a saved address can't be mailed" with test_tabs {
  play_on_old_addresses(admin => {
    (office, chase) = (admin.open_tab("/people"), admin.open_tab("/periods/1"))
    expect row_for(office, "Cy") == "Cy | cy@example-.com | Employee | Can't be mailed | "
    expect row_for(office, "Jo") == "Jo | jo@müller.example | Employee | Active | "
    expect table_rows(chase) == [
      "Cy Not signed up | cy@example-.com | 2% | Stops | Can't be mailed | Remind",
      "Jo | jo@müller.example | 8% | Drops to 6% | Not yet | Remind",
      "José | josé@example.com | 10% | Drops to 6% | Not yet | Remind",
    ]

    office.click("Manage Cy")
    office.click("Send a new invitation")
    expect office.screen().contains("Their address can't be mailed")
  })
}
