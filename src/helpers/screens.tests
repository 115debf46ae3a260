// Reading the page, and filling in its forms.
import test_tabs { BrowserTab, css }

// Returns each row of the screen's table, with a bar between its cells.
pub fn table_rows(tab: BrowserTab) -> List<Text> {
  cells = tab.texts(css("tbody td"))
  cells.chunks(tab.count(css("thead th"))).map(row => row.join(" | "))
}

pub fn row_for(tab: BrowserTab, name: Str) -> Text {
  copy (table_rows(tab).first_where(row => row.starts_with("{name} ")) else "")
}

pub fn figures(tab: BrowserTab) -> List<Text> {
  labels = tab.texts(css(".tally dt"))
  counts = tab.texts(css(".tally dd"))
  List.filled_by(labels.size, i => "{labels[i]} {counts[i]}")
}

pub fn sign_in_by_form(tab: BrowserTab, name: Str, password: Str) {
  tab.type("Email", "{name}@example.com")
  tab.type("Password", password)
  tab.click("Sign in")
}

pub fn invite_by_form(office: BrowserTab, name: Str, email: Str) {
  office.click("Invite someone")
  office.type("Their name", name)
  office.type("Their email", email)
  office.click("Send invitation")
}

pub fn choose_file(tab: BrowserTab, contents: [u8]) {
  tab.add_file("staff.csv", "text/csv", contents)
  tab.type(css("input[type=file]"), "staff.csv")
}
