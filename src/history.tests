import test_tabs { BrowserTab, css }
import server/scenarios { becomes_true, wait }
import ../share/edition { this_edition }
import ./helpers/companies { ann_at_ten_percent }
import ./helpers/scenes { play }
import ./helpers/screens { table_rows }
import ./helpers/steps { accept, import_roster, invited, next_period, reply, signed_in }

with scenarios, test_tabs

test "the table and the chart have each closed period, and why it ended as it did" {
  play(() => {
    (admin, ann) = ann_at_ten_percent()
    next_period(admin, "Summer", 12)
    next_period(admin, "Fall", 6)
    next_period(admin, "Winter", 20)
    reply(ann, :pause)
    next_period(admin, "Spring 2", 20)
    next_period(admin, "Summer 2", 20, is_fresh: true)
    next_period(admin, "Fall 2", 10)
    next_period(admin, "Still open", 10)

    tab = ann.open_tab("/")
    expect table_rows(tab) == [
      "Fall 2 | 10% | Not in the plan | No reply",
      "Summer 2 | 20% | Not in the plan | No fresh answer",
      "Spring 2 | 20% | 6% | Pause ended",
      "Winter | 20% | Paused at 6% | Chose to pause",
      "Fall | 6% | 6% | Cut to the limit",
      "Summer | 12% | 10% | Carried forward",
      "Spring | 15% | 10% | Chose a percentage",
    ]
    expect tab.texts(css(".slot strong")) == ["10%", "10%", "6%", "Paused", "6%", "0%", "0%"]
    expect heights(tab, ".level") == [50, 50, 30, 0, 30, 0, 0].map(n => "height: {n}%;")
    expect heights(tab, ".ceiling") == [75, 60, 30, 100, 100, 100, 50].map(n => "height: {n}%;")
  })
}

fn heights(tab: BrowserTab, part: Str) -> List<Text> {
  List.filled_by(
    tab.count(css(".slot")),
    i => tab.attribute(css(".slot:nth-child({i + 1}) {part}"), "style") else "",
  )
}

test "the table has every period, and the chart only the last eight" {
  play(() => {
    admin = signed_in("admin")
    import_roster(admin, "Name,Email,Percent\nAnn,ann@example.com,12")
    ann = accept("Ann")
    for number in 1..=9 { next_period(admin, "P{number}", 13 - number) }
    wait(61m)

    tab = ann.open_tab("/")
    expect table_rows(tab) == [
      "P9 | 4% | 4% | Cut to the limit",
      "P8 | 5% | 5% | Cut to the limit",
      "P7 | 6% | 6% | Cut to the limit",
      "P6 | 7% | 7% | Cut to the limit",
      "P5 | 8% | 8% | Cut to the limit",
      "P4 | 9% | 9% | Cut to the limit",
      "P3 | 10% | 10% | Cut to the limit",
      "P2 | 11% | 11% | Cut to the limit",
      "P1 | 12% | 12% | Carried forward",
    ]
    expect tab.texts(css(".slot small")) == ["P2", "P3", "P4", "P5", "P6", "P7", "P8", "P9"]
    expect tab.texts(css(".slot strong")) == ["11%", "10%", "9%", "8%", "7%", "6%", "5%", "4%"]
  })
}

test "between periods, the page says how the last one ended" {
  play(() => {
    (admin, ann) = ann_at_ten_percent()
    next_period(admin, "Summer", 6)
    (is_pausing, expected) =
      each((false, "You set aside 6% of your pay."), (true, "You're paused for one period."))
    if is_pausing { reply(ann, :pause) }
    wait(1h)
    tab = ann.open_tab("/")
    expect becomes_true(200ms, () => tab.is_visible("Your result for Summer"))
    expect tab.texts(css(".headline")) == [expected]
    expect tab.texts(css(".bar strong")) == ["10%", if is_pausing { "Paused at 6%" } else { "6%" }]
  })
}

test "a newcomer has no past, and doesn't see a colleague's" {
  play(() => {
    _ = ann_at_ten_percent()
    wait(1h)
    tab = invited("Bo").0.open_tab("/")
    expect tab.is_visible("You aren't in the plan yet.") and not tab.is_visible("Your past periods")
    expect signed_in("admin").send(Server.history.mine(this_edition)).is_empty()
  })
}
