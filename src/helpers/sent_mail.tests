// Reading the mail that the server has sent.
import server/scenarios { Checkpoint, becomes_true, wait }

// Waits for the mail to go, and returns a name for each one that has been sent.
pub fn mailed(since: Checkpoint) -> List<Text> {
  wait(10s)
  names = since.outgoing_calls("MAIL ").map(it => Text(it.text["MAIL ".size..].cut('@').0))
  names.sorted()
}

// Returns the code in the newest link to choose a password that they've been mailed.
pub fn mailed_code(name: Str, since: Checkpoint) -> Text {
  expect becomes_true(20s, () => not mailed_codes(name, since).is_empty())
  copy (mailed_codes(name, since).last() else never)
}

fn mailed_codes(name: Str, since: Checkpoint) -> List<Text> {
  since.outgoing_calls("MAIL {name.lower_ascii()}@example.com").filter_map(mail => {
    Text((try mail.body.cut_text("https://app.example/reset#").1).cut('\n').0)
  })
}
