import random
import sim
import test_tabs { BrowserTab, css, open_tab }
import unicode
import server/scenarios { Checkpoint, TestClient, anonymous, checkpoint, kill, start, wait }
import ./people
import ./reset
import ./roster
import ./helpers/saved_stores { before_corrections, play_on_store }
import ./helpers/scenes { play }
import ./helpers/screens { invite_by_form, row_for, table_rows }
import ./helpers/sent_mail { mailed, sent_mail }
import ./helpers/steps { import_roster, proposal_for, signed_in }

with scenarios

fn roster_faults(admin: TestClient, emails: [Str]) -> List<Text> {
  file: Text = "Name,Email\n{emails.map(email => "Someone,{email}\n").join("")}"
  :faulty(found) = admin.send(Server.roster.preview(file.bytes)) else return []
  found.map(it => "{it.row else 0}: {it.reason}")
}

fn addresses_here(admin: TestClient) -> List<Text> {
  admin.send(Server.people.list()).map(it => it.email)
}

// Most have just one odd piece, so that another doesn't get them refused anyway.
fn any_address(edit rng: random.Rng, number: Int) -> Text {
  pieces: [Str] = [
    "-", ".", "..", "%", "!", "=?", "+", "'", "/", "/.", "_", "*", "Z", "xn--", "é", "ü", "ß", "ς",
    "u\u{308}", "例", "☃", "\u{3002}", "\u{ff45}", "\u{2024}",
  ]
  var parts: List<Text> = ["", "p{number}", "", "@", "", "mail", "", ".", "", "example", ""]
  for _ in 0..1 + rng.below(4) / 3 { parts[2 * rng.below(6)].add(pieces[rng.below(pieces.size)]) }
  parts.join("")
}

test "a roster and an invitation take the same addresses, and each of those is mailed" (
  seed: sim.Seed,
) {
  play(() => {
    var rng = random.new(seed)
    admin = signed_in("admin")
    for number in 0..8 {
      (email, since) = (any_address(edit rng, number), checkpoint())
      is_sound = roster_faults(admin, [email]).is_empty()
      status = admin.post_call(Server.people.invite("Someone", email, :employee)).status()
      expect (email, status) == (email, if is_sound { 200 } else { 400 })
      expect (email, mailed(since).size) == (email, if is_sound { 1 } else { 0 })
    }
  })
}

// ## Addresses that can't be mailed

test "an address that can't be mailed is a fault in a roster, and can't be invited" with test_tabs {
  play(() => {
    (admin, since) = (signed_in("admin"), checkpoint())
    expect roster_faults(admin, ["cy@example-.com", "di%hq@example.com", "flo!x@example.com"])
      == [2, 3, 4].map(row => "{row}: The email address isn't valid.")
    expect admin.send(Server.people.invite("Gus", "gus@-example.com", :employee)) fails e
      and e.kind is :invalid

    office = admin.open_tab("/people")
    invite_by_form(office, "Di", "di%hq@example.com")
    expect office.screen().contains("That email address isn't valid.")
    expect addresses_here(admin) == ["admin@example.com"] and mailed(since).is_empty()
  })
}

test "an unusual address that can be mailed is accepted, and mailed" {
  play(() => {
    (admin, since, email) = (signed_in("admin"), checkpoint(), "o'neil+plan@mail.example.co.uk")
    if each(false, true) {
      import_roster(admin, "Name,Email\nO'Neil,{email}")
    } else {
      admin.send(Server.people.invite("O'Neil", email, :employee))
    }

    expect mailed(since) == [email]
  })
}

test "ADMIN_EMAIL adds nobody at an address that can't be mailed" {
  play(() => {
    kill()
    start(["ADMIN_EMAIL=boss@example-.com"])
    expect addresses_here(signed_in("admin")) == ["admin@example.com"]
  })
}

test "People and the chase list say when a saved address can't be mailed" with test_tabs {
  play_on_store(before_corrections, admin => {
    (office, chase) = (admin.open_tab("/people"), admin.open_tab("/periods/1"))
    expect row_for(office, "Cy") == "Cy | cy@example-.com | Employee | Can't be mailed | "
    expect row_for(office, "Jo") == "Jo | jo@müller.example | Employee | Active | "
    expect table_rows(chase) == [
      "Cy Not signed up | cy@example-.com | 2% | Stops | Can't be mailed | Remind",
      "Jo | jo@müller.example | 8% | Drops to 6% | Not yet | Remind",
      "José | josé@example.com | 10% | Drops to 6% | Not yet | Remind",
    ]

    office.click("Manage Cy")
    office.click("Send a new invitation")
    expect office.screen().contains("Their address can't be mailed")
  })
}

// ## Addresses with accents

// The simulated browser doesn't check or rewrite an address as a real one does. Measuring something
// moves a test to Chromium.
fn in_chromium(address: Str) -> BrowserTab {
  tab = open_tab(address)
  _ = tab.bounding_box(css("main"))
  tab
}

// Returns the name that the page then shows, if they got in.
fn sign_in_as(tab: BrowserTab, email: Str) -> Text? {
  tab.visit("/")
  tab.type("Email", email)
  tab.type("Password", "a-password")
  tab.click("Sign in")
  if not tab.is_visible("Sign out") { return none }
  name = tab.texts(css(".account .wide-only")).join("")
  tab.click("Sign out")
  name
}

fn ask_for_link(tab: BrowserTab, email: Str) {
  tab.visit("/forgot-password")
  tab.type("Email", email)
  tab.click("Send a link")
}

// Chooses a password by the one mail that has gone since then, and returns where that went.
fn follow_link(since: Checkpoint) -> Text {
  expect mailed(since).size == 1
  mail = copy sent_mail(since)[0]
  code = mail.code() else panic("it has no link")
  anonymous().send(Server.reset.set_password(code, "a-password"))
  mail.to
}

test "saved accounts with accents get a reset link, and sign in, by what their owners type"
    with test_tabs {
  set_time_limit(2m)
  play_on_store(before_corrections, _ => {
    tab = in_chromium("/")
    cases: [(Str, Str, Str)] = [
      ("josé@example.com", "José", "josé@example.com"),
      ("jo@müller.example", "Jo", "jo@xn--mller-kva.example"),
      ("lu@müller.example", "Lu", "lu@xn--mller-kva.example"),
      ("max@müller.example", "Max One", "max@xn--mller-kva.example"),
      ("max@xn--mller-kva.example", "Max Two", "max@xn--mller-kva.example"),
    ]
    for (typed, name, mailbox) in cases {
      since = checkpoint()
      ask_for_link(tab, typed)
      expect follow_link(since) == mailbox
      expect sign_in_as(tab, typed) == name
    }

    expect sign_in_as(tab, " JO@xn--mller-kva.example ") == "Jo"
    expect sign_in_as(tab, "jo@muller.example") is none
  })
}

test "Invite someone refuses either spelling of a saved domain, and takes a new accented address"
    with test_tabs {
  set_time_limit(2m)
  play_on_store(before_corrections, admin => {
    (office, before) = (admin.open_tab("/people"), addresses_here(admin))
    _ = office.bounding_box(css("main"))
    for email in ["jo@müller.example", "jo@xn--mller-kva.example", "LU@MÜLLER.example"] {
      invite_by_form(office, "Again", email)
      expect office.screen().contains("That address has already been invited, or has an account.")
      office.click("Cancel")
    }

    since = checkpoint()
    invite_by_form(office, "Zoë", " zoë@example.com ")
    expect follow_link(since) == "zoë@example.com"
    expect addresses_here(admin) == before + ["zoë@example.com"]
    expect sign_in_as(open_tab("/"), "zoë@example.com") == "Zoë"
  })
}

test "to a roster, a domain's two spellings are one address" {
  play_on_store(before_corrections, admin => {
    for (email, name) in [
      ("jo@xn--mller-kva.example", "Jo"),
      ("lu@müller.example", "Lu"),
      ("max@müller.example", "Max One"),
      ("max@xn--mller-kva.example", "Max Two"),
    ] {
      proposal = proposal_for(admin, "Name,Email\nSomeone,{email}")
      expect proposal.already_here.map(it => it.name) == [name]
      expect proposal.effect.newcomers.is_empty()
    }

    repeated: List<Text> = ["3: The same email address is in row 2."]
    expect roster_faults(admin, ["jo@müller.example", "jo@xn--mller-kva.example"]) == repeated
    expect roster_faults(admin, ["zoë@XN--MLLER-KVA.example", "ZOË@müller.example"]) == repeated
    expect roster_faults(admin, ["nikos@οδος.example", "nikos@ΟΔΟΣ.example"]) == repeated
  })
}

test "ADMIN_EMAIL doesn't add a second account under a domain's other spelling" {
  play_on_store(before_corrections, admin => {
    before = addresses_here(admin)
    kill()
    start(["ADMIN_EMAIL=jo@xn--mller-kva.example"])
    expect addresses_here(admin) == before
  })
}

test "a roster, an invitation and ADMIN_EMAIL agree on which addresses are the same" {
  (one, other, is_same) = each(
    ("zoë@example.com", "ZOE\u{308}@example.com", true),
    ("kay@example.com", "\u{212a}ay@example.com", true),
    ("jo@müller.example", "jo@XN--MLLER-KVA.example", true),
    ("nikos@οδος.example", "nikos@ΟΔΟΣ.example", true),
    ("zoë@example.com", "zoe@example.com", false),
    ("jo@müller.example", "jo@muller.example", false),
  )
  (first, second) = each((one, other), (other, one))
  play(() => {
    admin = signed_in("admin")
    expect roster_faults(admin, [first, second])
      == if is_same { ["3: The same email address is in row 2."] } else { [] }
    admin.send(Server.people.invite("First", first, :employee))
    if each(false, true) {
      _ = admin.post_call(Server.people.invite("Second", second, :employee))
    } else {
      kill()
      start(["ADMIN_EMAIL={second}"])
    }

    expect addresses_here(admin)[1..] == if is_same { [first] } else { [first, second] }
  })
}

test "whoever is invited gets back in by the address as typed or as mailed, and is only here once"
    with test_tabs {
  set_time_limit(6m)
  quarter = each(0..4)
  play(() => {
    var rng = random.new(1)
    admin = signed_in("admin")
    drawn = List.filled_by(48, number => any_address(edit rng, number))
    accepted = drawn.filter(email => roster_faults(admin, [email]).is_empty())
    expect accepted.count(email => not email.cut('@').0.bytes.is_ascii()) >= 3
    expect accepted.count(email => not (email.cut('@').1 else "").bytes.is_ascii()) >= 3

    (office, tab) = (admin.open_tab("/people"), in_chromium("/"))
    for number, email in accepted {
      if number % 4 != quarter { continue }
      (name, invited_at) = ("Person {number}", checkpoint())
      invite_by_form(office, name, email)
      mailbox = follow_link(invited_at)
      expect addresses_here(admin).last() == email
      for typed in Set.of([email, unicode.nfc(email), mailbox]) {
        expect (typed, sign_in_as(tab, typed)) == (typed, some(name))
        expect admin.send(Server.people.invite("Again", typed, :employee)) fails _
      }

      since = checkpoint()
      ask_for_link(tab, email)
      expect follow_link(since) == mailbox
    }
  })
}
