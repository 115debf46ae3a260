// The people and periods that scenes start from.
import server/scenarios { TestClient, wait }
import ./steps { accept, import_roster, invited, next_period, open_period, reply, signed_in }

// Returns the administrator, and Ann, who has chosen 10% in a period that's still open.
pub fn ann_at_ten_percent() -> (TestClient, TestClient) {
  (admin, (ann, _)) = (signed_in("admin"), invited("Ann"))
  open_period(admin, "Spring", 15)
  reply(ann, :contribute(10))
  (admin, ann)
}

// Returns the administrator of a company in which two periods have closed. Ann is at 10%, Bo at 6%,
// Di at 12% and Ed at 9%. Cy is paused at 8%, Flo has left the plan, and Gus was never in it.
pub fn company() -> TestClient {
  admin = signed_in("admin")
  open_period(admin, "Spring", 15)
  for (name, percent) in [("Ed", 9), ("Di", 12), ("Cy", 8), ("Bo", 6), ("Ann", 10), ("Flo", 11)] {
    reply(invited(name).0, :contribute(percent))
  }

  _ = invited("Gus")
  next_period(admin, "Summer", 15)
  reply(signed_in("Cy"), :pause)
  reply(signed_in("Flo"), :leave)
  wait(1h)
  admin
}

// Returns the administrator and Bo. Ann starts at 10%, Bo at 4%, and Cy paused at 8%. Di isn't in
// the plan. Only Bo has accepted his invitation.
pub fn imported_company() -> (TestClient, TestClient) {
  admin = signed_in("admin")
  import_roster(admin, first_roster)
  wait(10s)
  (admin, accept("Bo"))
}

// ## Rosters

// The people of `imported_company`, with an ignored column and several ways to write a cell.
pub const first_roster = """
  Email,Name,Salary,percent,Paused
  ann@example.com,Ann,52000,10%,
  bo@example.com,"Bo, Jr.",48000, 4 ,no
  cy@example.com,Cy,61000,8,Yes
  di@example.com,Di,39000,,

  """

// Rows 4 to 7 are faulty.
pub const faulty_roster = """
  Name,Email,Percent,Paused
  Ed,ed@example.com,5,

  Flo,flo@example.com,7.5,
  Ed,ED@EXAMPLE.COM,5,
  Gus,gus@example.com,0,yes
  ,hal@example.com,,

  """

// Everyone in it is at 10%.
pub fn large_roster(people: Int) -> Text {
  rows = List.filled_by(people, i => "Person {i},person{i}@example.com,10\n")
  "Name,Email,Percent\n{rows.join("")}"
}
