test "any amount is read back, however it's written" (cents: u32) {
  (whole, decimals) = (Int(cents) / 100, (Int(cents) % 100).zero_pad(2))
  for (before, after) in [("", ""), ("$", ""), (" £ ", " "), ("", "€"), (" ", " $ ")] {
    for amount in ["{whole}.{decimals}", "{whole.with_commas()}.{decimals}"] {
      expect [false, true].all(
        has_comma => read("{before}{amount}{after}", has_comma)?.units == cents
      )
    }

    expect read("{before}{whole},{decimals}{after}", true)?.units == cents
    expect read("{before}{whole.with_commas()}{after}", false)?.units == whole * 100
  }
}

expect read("24,50,000", false)?.units == 245_000_000
expect read("11258999068426.24", false) is not none and read("11258999068426.25", false) is none

test "an amount has one sign at most, at one end, and its commas in the right places" {
  text = each(
    "$",
    "$5$",
    "$5€",
    "£$5",
    "5€€",
    "5$0",
    "¥5",
    "$-5",
    "-$5",
    "2 450",
    "2.450",
    "0,450",
    "1234,567",
    "1,2,345",
    "1,234,56,789",
    "2,450,",
    "1.234,567",
  )
  expect read(text, each(false, true)) is none
}
