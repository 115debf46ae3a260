// Scenes get their users from `signed_in`, and from `invited` in people.tests.
import test_tabs { BrowserTab, css, open_tab }
import server/scenarios { Checkpoint, TestClient, anonymous, as_user, becomes_true }
import ./main { play }
import ./people { invited }

// Returns the code in the newest link to choose a password that they've been mailed.
pub fn mailed_code(name: Str, since: Checkpoint) -> Text {
  expect becomes_true(20s, () => not mailed_codes(name, since).is_empty())
  copy (mailed_codes(name, since).last() else never)
}

fn mailed_codes(name: Str, since: Checkpoint) -> List<Text> {
  since.outgoing_calls("MAIL {name.lower_ascii()}@example.com").filter_map(mail => {
    Text((try mail.body.cut_text("https://app.example/reset#").1).cut('\n').0)
  })
}

// The settings in `play` add an admin, who is `signed_in("admin")`.
pub fn signed_in(name: Str) -> TestClient {
  signing_in = Server.account.sign_in("{name.lower_ascii()}@example.com", "a-password")
  as_user(name).with_login(anonymous().post_call(signing_in))
}

pub fn sign_in_by_form(tab: BrowserTab, name: Str, password: Str) {
  tab.type("Email", "{name}@example.com")
  tab.type("Password", password)
  tab.click("Sign in")
}

test "signing in takes the right password, which its owner can change" with scenarios, test_tabs {
  play(() => {
    (_, tab) = (invited("ann"), open_tab("/"))
    sign_in_by_form(tab, "ann", "a-wrong-one")
    expect tab.is_visible("Those details don't match an account.")
    sign_in_by_form(tab, "ann", "a-password")
    tab.visit("/account")
    tab.type("Current password", "a-password")
    tab.type("New password", "another-password")
    tab.click("Change password")
    expect tab.is_visible("Your password has been changed.")
  })
}

test "a visitor is welcomed, and the first administrator is led to open a period"
    with scenarios, test_tabs {
  play(() => {
    tab = open_tab("/")
    expect tab.is_visible("New here? Your plan administrator can invite you.")
    expect tab.count(css("main")) == 1
    sign_in_by_form(tab, "admin", "a-password")
    tab.click("Open a period")
    expect tab.is_visible("Nobody is in the plan yet, so silence will change nothing for anyone.")
    expect not invited("Ann").0.open_tab("/").is_visible("Open a period")
  })
}
