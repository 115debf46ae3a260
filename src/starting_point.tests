import test_tabs { css }
import server/scenarios { wait }
import ../share/edition { this_edition }
import ./amending
import ./helpers/companies { imported_company }
import ./helpers/scenes { play }
import ./helpers/screens { table_rows }
import ./helpers/steps { accept, latest_period, open_period, reply }

with scenarios, test_tabs

test "an employee's screen shows their own starting point, and says where it came from" {
  play(() => {
    (_, bo) = imported_company()
    tab = bo.open_tab("/")
    expect tab.texts(css(".outcome .eyebrow, .outcome .headline"))
      == ["From the company's records", "You set aside 4% of your pay."]
    for text in ["Your past periods", "You replied", "Ann", "10%", "8%", "aren't in the plan"] {
      expect not tab.screen().contains(text)
    }

    expect accept("Cy").open_tab("/").texts(css(".outcome .eyebrow, .outcome .headline"))
      == ["From the company's records", "You're paused at 8%."]
    expect accept("Di").open_tab("/").is_visible("You aren't in the plan yet.")
  })
}

test "it stays on their screen until the first period closes, even if they answer" {
  play(() => {
    (admin, bo) = imported_company()
    open_period(admin, "Spring", 3)
    tab = bo.open_tab("/")
    note = "Your starting point, from the company's records, is 4%. It counts as your last period."
    expect tab.is_visible("Your contribution drops from 4% to 3%.") and tab.is_visible(note)
    expect accept("Cy").open_tab("/").has_text(css(".start"), "is a pause at 8%.")
    reply(bo, :contribute(2))
    wait(3s)
    expect tab.is_visible(note)

    wait(1h)
    expect tab.is_visible("You set aside 2% of your pay.")
    expect not tab.screen().contains("company's records")
    expect table_rows(tab) == ["Spring | 3% | 2% | Chose a percentage"]
    open_period(admin, "Fall", 3)
    expect bo.send(Server.starting_point.mine(this_edition)) is none
  })
}

test "People shows starting points until the first period opens, and again if it's canceled" {
  play(() => {
    (admin, _) = imported_company()
    tab = admin.open_tab("/people")
    with_starts: List<Text> = [
      "Admin | admin@example.com | Administrator | Active | Not in the plan | ",
      "Ann | ann@example.com | Employee | Invited | 10% | ",
      "Bo, Jr. | bo@example.com | Employee | Active | 4% | ",
      "Cy | cy@example.com | Employee | Invited | Paused at 8% | ",
      "Di | di@example.com | Employee | Invited | Not in the plan | ",
    ]
    expect table_rows(tab) == with_starts
    open_period(admin, "Spring", 6)
    wait(3s)
    expect table_rows(tab)[1] == "Ann | ann@example.com | Employee | Invited | "
    admin.send(Server.amending.cancel(latest_period(admin)))
    wait(3s)
    expect table_rows(tab) == with_starts
  })
}
