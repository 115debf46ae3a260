import test_tabs { BrowserTab, css, open_tab }
import server/scenarios { Checkpoint, TestClient, anonymous, as_user, becomes_true }
import ./helpers/scenes { play }
import ./helpers/screens { sign_in_by_form }
import ./helpers/steps { invited }

test "signing in takes the right password, which its owner can change" with scenarios, test_tabs {
  play(() => {
    (_, tab) = (invited("ann"), open_tab("/"))
    sign_in_by_form(tab, "ann", "a-wrong-one")
    expect tab.is_visible("Those details don't match an account.")
    sign_in_by_form(tab, "ann", "a-password")
    tab.visit("/account")
    tab.type("Current password", "a-password")
    tab.type("New password", "another-password")
    tab.click("Change password")
    expect tab.is_visible("Your password has been changed.")
  })
}

test "a visitor is welcomed, and the first administrator is led to open a period"
    with scenarios, test_tabs {
  play(() => {
    tab = open_tab("/")
    expect tab.is_visible("New here? Your plan administrator can invite you.")
    expect tab.count(css("main")) == 1
    sign_in_by_form(tab, "admin", "a-password")
    tab.click("Open a period")
    expect tab.is_visible("Nobody is in the plan yet, so silence will change nothing for anyone.")
    expect not invited("Ann").0.open_tab("/").is_visible("Open a period")
  })
}
