// What people do in a scene, by calling the server as the page would. Someone named Ann has the
// address ann@example.com, and everyone's password is "a-password".
import calls { Seen }
import server/scenarios { TestClient, anonymous, as_user, checkpoint, wait }
import ../../share/edition { this_edition }
import ../../share/enrollment { Answer, Terms }
import ../account
import ../amending { ShownPeriod }
import ../answers { Question }
import ../overview
import ../people
import ../periods { NewPeriod }
import ../reset
import ../roles { Role }
import ../roster { Proposal }
import ./scenes { scene_time }
import ./sent_mail { mailed_code }

// ## Accounts

// The settings in `play` add an admin, who is `signed_in("admin")`.
pub fn signed_in(name: Str) -> TestClient {
  signing_in = Server.account.sign_in("{name.lower_ascii()}@example.com", "a-password")
  as_user(name).with_login(anonymous().post_call(signing_in))
}

// Returns someone whom the admin has invited, and their account's id.
pub fn invited(name: Str, role: Role = :employee) -> (TestClient, Text) {
  (admin, since) = (signed_in("admin"), checkpoint())
  admin.send(Server.people.invite(name, "{name.lower_ascii()}@example.com", role))
  anonymous().send(Server.reset.set_password(mailed_code(name, since), "a-password"))
  (signed_in(name), id_of(admin, name))
}

// Accepts the newest invitation that they've been mailed.
pub fn accept(name: Str) -> TestClient {
  code = mailed_code(name, scenarios.Checkpoint {})
  anonymous().send(Server.reset.set_password(code, "a-password"))
  signed_in(name)
}

pub fn id_of(admin: TestClient, name: Str) -> Text {
  everyone = admin.send(Server.people.list())
  copy (everyone.first_where(it => it.email == "{name.lower_ascii()}@example.com")
    else panic("not listed")).id
}

// ## Rosters

pub fn proposal_for(admin: TestClient, file: Str) -> Proposal {
  :ready(proposal) = admin.send(Server.roster.preview(file.bytes)) else panic("it's faulty")
  proposal
}

pub fn confirm_shown(admin: TestClient, file: Str, shown: Proposal) {
  admin.send(Server.roster.confirm(file.bytes, shown.effect))
}

pub fn import_roster(admin: TestClient, file: Str) {
  confirm_shown(admin, file, proposal_for(admin, file))
}

// ## Periods

pub fn new_period(
  name: Str,
  limit: Int,
  is_fresh: Bool = false,
  lasts: Duration = 1h,
  minimum: Int = 1,
) -> NewPeriod {
  terms = Terms { minimum, limit, needs_fresh_answers: is_fresh }
  NewPeriod { name, note: "", terms, deadline: scene_time() + lasts, time_zone: "UTC" }
}

// Opens a period that lasts an hour, unless `lasts` says otherwise.
pub fn open_period(
  admin: TestClient,
  name: Str,
  limit: Int,
  is_fresh: Bool = false,
  lasts: Duration = 1h,
  minimum: Int = 1,
) {
  new = new_period(name, limit, is_fresh: is_fresh, lasts: lasts, minimum: minimum)
  _ = admin.send(Server.periods.open(new))
}

// Lets the open period's hour run out, and opens another.
pub fn next_period(admin: TestClient, name: Str, limit: Int, is_fresh: Bool = false) {
  wait(1h, jumps: 4)
  open_period(admin, name, limit, is_fresh: is_fresh)
}

pub fn latest_period(admin: TestClient) -> Seen<ShownPeriod> {
  it = copy admin.send(Server.overview.periods(this_edition))[0]
  Seen.of(ShownPeriod { number: it.number, name: it.name, terms: it.terms, deadline: it.deadline })
}

// The lines of payroll's file, without its headings or any quotes.
pub fn payroll_lines(admin: TestClient, number: Int) -> List<Text> {
  admin.get("/payroll/{number}").body.lines()[1..].map(line => line.replace("\"", ""))
}

// ## Answers

pub fn question_for(employee: TestClient) -> Question {
  copy (employee.send(Server.answers.current(this_edition))
    else panic("no period is open")).question
}

pub fn reply(employee: TestClient, answer: Answer) {
  employee.send(Server.answers.give(Seen.of(question_for(employee)), answer))
}
