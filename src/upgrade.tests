// Tabs that stay open through an upgrade.
import json
import server/scenarios { Reply, TestClient }
import ../share/edition { this_edition }
import ./helpers/scenes { play }
import ./helpers/steps { accept, import_roster, open_period, signed_in }

with scenarios

// Returns the administrator, and Ann, who is at 2% under a minimum of 3%.
fn ann_under_the_minimum() -> (TestClient, TestClient) {
  admin = signed_in("admin")
  import_roster(admin, "Name,Email,Percent\nAnn,ann@example.com,2")
  open_period(admin, "Spring", 6, minimum: 3)
  (admin, accept("Ann"))
}

fn is_out_of_date(reply: Reply) -> Bool { reply.status() >= 400 and reply.contains("out of date") }

// These are what its page sent from Chromium, at fdb30a2.
test "a tab from before minimums is told that it's out of date, and gets nothing to misread" {
  play(() => {
    (admin, ann) = ann_under_the_minimum()
    (client, call, arguments) = each(
      (copy ann, "answers/current?stet-names=002715.3ab00e.7b3c11.fd446a", `{}`),
      (copy ann, "history/mine?stet-names=3ab00e.7b3c11.fd446a", `{}`),
      (copy ann, "starting_point/mine?stet-names=7b3c11", `{}`),
      (copy admin, "periods/outlook?stet-names=4d8843.7b3c11", `{}`),
      (copy admin, "overview/periods?stet-names=7b3c11", `{}`),
      (
        copy admin,
        "overview/period?stet-names=3ab00e.498819.7b3c11.89295e.e048ff.fb09ab.fd446a",
        `{"number":1}`,
      ),
    )
    expect is_out_of_date(client.post("/_calls/{call}", arguments))
  })
}

const server_files = embed "../src/"

// The page shows these as they come, and works out nothing about a period from them.
const without_outcomes: List<Text> = [
  "account/me", "people/list", "roster/preview", "roster/takes_starts",
]

// This reads the source, so that it finds a query that's added later.
fn queries_with_outcomes() -> List<Text> {
  var queries = List<Text>()
  for (file, source) in server_files {
    module = file.strip_suffix(".stet") else continue
    for line in source.utf8_lossy().lines() {
      if line.strip_prefix("export query ") is some(rest) {
        queries.push("{module}/{rest.cut('(').0}")
      }
    }
  }

  queries.filter(query => not without_outcomes.has(query))
}

test "no query gives the makings of an outcome to a page that may have other rules" {
  play(() => {
    (admin, _) = ann_under_the_minimum()
    expect queries_with_outcomes().has("answers/current")
    for query in queries_with_outcomes() {
      others = if query == "overview/period" { `{"number":1}` } else { `{}` }
      expect (query, admin.post("/_calls/{query}", others).status()) == (query, 400)
      replies = [Text("0123456789abcdef"), this_edition].map(edition => {
        admin.post("/_calls/{query}", json.merged(others, json.fill(`{"_edition": ?}`, edition)))
      })

      expect is_out_of_date(replies[0]) and replies[1].status() == 200
    }
  })
}
