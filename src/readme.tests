// Follows README.md's example, step by step.
import test_tabs { open_tab }
import server/scenarios { Checkpoint, wait }
import ./helpers/scenes { play }
import ./helpers/screens { choose_file, sign_in_by_form, table_rows }
import ./helpers/sent_mail { mailed_code }
import ./helpers/steps { signed_in }

const readme: [u8] = embed "../README.md"

test "the example leads from its roster to the payroll file that it shows"
    with scenarios, test_tabs {
  play(() => {
    roster = "Name,Email,Percent\nAnn,ann@example.com,10\nBo,bo@example.com,8\n"
    expect readme.contains(roster.replace("\n", `\n`))

    office = open_tab("/")
    sign_in_by_form(office, "admin", "a-password")
    office.click("People")
    office.click("Import a roster")
    choose_file(office, roster)
    office.click("Confirm import")

    home = open_tab("/reset#{mailed_code("Ann", Checkpoint {})}", browser: "private")
    home.type("Password", "a-password")
    home.click("Set password")
    home.click("Sign in with it")
    sign_in_by_form(home, "ann", "a-password")

    office.click("Periods")
    office.click("Open a period")
    office.type("Name", "Spring")
    office.type("Limit, as a percentage of pay", "6")
    office.type("Deadline", "2027-03-01")
    office.type("Time", "09:05")
    office.click("Open the period")
    office.click("Open it")
    expect table_rows(office).size == 2

    wait(3s)
    expect home.is_visible("Your contribution drops from 10% to 6%.")
    home.type("Percent of pay", "5")
    home.click("Send my answer")

    wait(5m)
    link = office.attribute("Download for payroll", "href") else ""
    lines = signed_in("admin").get(link).body.trim_prefix("\u{feff}").lines()
    expect lines.size == 3 and readme.contains(lines.join("\n       "))
  })
}
