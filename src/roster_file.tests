import random
import sim
import ./helpers/companies { faulty_roster, first_roster, large_roster }

fn listed(name: Str, start: Standing?) -> Listed {
  Listed { name, email: "{name.cut(',').0.lower_ascii()}@example.com", start }
}

fn faults(file: [u8], takes_starts: Bool = true) -> List<Text> {
  :faulty(found) = read(file, takes_starts) else return []
  found.map(it => if it.row is some(row) { "{row}: {it.reason}" } else { it.reason })
}

fn start_from(cells: Str) -> Standing? {
  file: Text = "Name,Email,Percent,Paused\nAnn,ann@example.com,{cells}"
  :sound([ann]) = read(file, true) else return none
  ann.start
}

test "a roster reads the same with a byte-order mark, or any kind of line end" {
  file: Text = "{each("", "\u{feff}")}{first_roster.replace("\n", each("\n", "\r\n", "\r"))}"
  expect read(file, true) == :sound([
    listed("Ann", :contributing(10)),
    listed("Bo, Jr.", :contributing(4)),
    listed("Cy", :paused(8)),
    listed("Di", :out),
  ])
}

test "every fault is reported, under its row" {
  expect faults(faulty_roster) == [
    "4: Percent has to be a whole number from 0 to 100.",
    "5: The same email address is in row 2.",
    "6: Someone who is paused needs a percentage above 0 to come back at.",
    "7: The name is missing.",
  ]
  expect faults("Name,Email,Percent,Paused\n{"é".repeat(101)},ann,101,maybe\nBo") == [
    "2: The name is longer than 100 characters.",
    "2: The email address isn't valid.",
    "2: Percent has to be a whole number from 0 to 100.",
    "2: Paused has to be yes, no or blank.",
    "3: The email address is missing.",
  ]
}

test "a cell of several lines is one row, and a row that isn't CSV doesn't hide later faults" {
  file = """
    Name,Email,Notes
    Ann,ann@example.com,"two
    lines"
    "Bo" Jr.,bo@example.com,
    "Cy
    Lee",cy@example.com,5'11"
    Di,"di@example.com
    ",
    Ed,ed@example.com,"never closed
    Flo,flo@example.com,
    """

  expect faults(file) == [
    "3: This row can't be read as CSV: there's text after a cell's closing quote.",
    "4: The name has a line break in it.",
    "5: The email address has a line break in it.",
    "6: This row can't be read as CSV: a quote isn't closed.",
  ]
}

test "no kind of line break gets into a name" {
  name: Text = "Ann{each("\n", "\r", "\u{b}", "\u{c}", "\u{85}", "\u{2028}", "\u{2029}")}Lee"
  expect faults("Name,Email\n\"{name}\",ann@example.com") == ["2: The name has a line break in it."]
}

test "an address is repeated whatever its case, even if its first row is faulty" {
  expect faults("Name,Email\n,zoë@example.com\nZoë,ZOË@example.com")
    == ["2: The name is missing.", "3: The same email address is in row 2."]

  // Accounts would tell these apart, but the Kelvin sign is a capital k too.
  expect faults("Name,Email\nKay,kay@example.com\nKay,\u{212a}ay@example.com").size == 1
}

test "a comma without quotes can't move a figure under Percent" {
  expect faults("Name,Email,Salary,Percent\nAnn,ann@example.com,52,000,10")[0]
    .starts_with("2: This row has more cells than the headings do.")
  expect faults("Name,Email\nAnn,ann@example.com,, ") == ["2: {too_wide}"]
}

const too_wide =
  "This row has more cells than the headings do. Put quotes around a cell with a comma."

test "a comma without quotes is a fault even if the cell that it pushes out is blank" {
  file = """
    Name,Email,Salary,Percent,Notes
    Ann,ann@example.com,52,000,10,
    Bo,bo@example.com,48,050,,
    """

  expect faults(file) == ["2: {too_wide}", "3: {too_wide}"]
  quoted = file.replace("52,000", `"52,000"`).replace("48,050", `"48,050"`)
  expect read(quoted, true) == :sound([listed("Ann", :contributing(10)), listed("Bo", :out)])
}

test "a comma without quotes can't pass a person off as a row of totals" {
  top = "Salary,Name,Notes,Email\n"
  expect faults(top + "52,,Ann,,ann@example.com").has("2: {too_wide}")
  expect read(top + "52,,,,,000", true) == :sound([])
}

test "blank headings count as cells, a row may be short, and one of only commas is ignored" {
  file = "Name,Email,Percent,,\nEd,ed@example.com,5,,\nFlo,flo@example.com\n,,,,,,,,,\n"
  expect read(file, true) == :sound([listed("Ed", :contributing(5)), listed("Flo", :out)])
}

test "a percentage is a whole number from 0 to 100, and a pause needs one above 0" {
  expect start_from(each("", "0", "0%", " ,NO")) == :out
  expect start_from(each("100", "100 %", "\u{a0}100%,No")) == :contributing(100)
  expect start_from("1, YES ") == :paused(1)
  expect start_from(each("101", "-1", "5.0", "%", "5%%", "1e1", "9".repeat(30), ",yes", "5,y"))
    is none
}

test "a file that's wrong as a whole is refused, with the reason" {
  expect faults("Name,E-mail\nAnn,ann@example.com") == ["1: There's no Email heading."]
  expect faults("\nEmail,Percent,percent")
    == ["2: There's more than one Percent heading.", "2: There's no Name heading."]
  expect faults(concat(["Name,Email\nZo", [0xeb], ",zoe@example.com"]))
    == ["The file isn't UTF-8. Save it as CSV UTF-8."]
  expect faults(each("", " ,\n\n"))[0].starts_with("The file is empty.")
}

test "a roster can have 5,000 people and 5 MB, and no more" {
  expect read(large_roster(5_000) + "\n,,\n", true) is :sound(people) and people.size == 5_000
  expect faults(large_roster(5_001))
    == ["5002: A roster can have up to 5,000 people, and this row is past that."]

  top = "Name,Email,Notes\nAnn,ann@example.com,"
  full = top + "x".repeat(5_000_000 - top.size)
  expect faults(full).is_empty() and faults(full + "x") == ["The file is larger than 5 MB."]
}

test "a roster with no Percent column says nothing of where anyone starts" {
  expect read("Name,Email,Paused\nAnn,ann@example.com,no", true) == :sound([listed("Ann", none)])
  expect faults("Name,Email,Paused\nAnn,ann@example.com,yes").size == 1
}

test "once it's too late for starting points, Percent and Paused can't be faulty" {
  file = "Name,Percent,Email,Paused,Percent\nAnn,lots,ann@example.com,maybe,5\n,100,,,"
  expect read(file, false) == :sound([listed("Ann", none)])
}

test "a roster reads back as it was written, however it's laid out" (seed: sim.Seed) {
  var rng = random.new(seed), order: List<Int> = [0, 1, 2, 3, 4]
  rng.shuffle(edit order)
  names: List<Text> = ["Ann", "Bo, Jr.", "Cy \"the Kid\"", "Zoë 李", "é".repeat(100)]
  var people = List<Listed>(), file = ""
  var rows: List<List<Text>> = [["NAME", "email", "Percent", "pAUSED", "Notes"]]
  for i in 0..rng.below(8) {
    (name, percent, is_paused) = (names[rng.below(names.size)], rng.below(101), rng.below(3) == 0)
    (start, paused): (Standing, Text) = if percent == 0 {
      (:out, "")
    } else if is_paused {
      (:paused(percent), "Yes")
    } else {
      (:contributing(percent), "no")
    }

    people.push(Listed { name, email: "Person{i}@example.com", start })
    rows.push([name, "Person{i}@example.com", "{percent}{"%".repeat(i % 2)}", paused, "a,\r\n\"b"])
  }

  for row in rows {
    file.add(["", "\n", " , ,\r\n"][rng.below(3)])
    cells = order.map(column => {
      (cell, space) = (row[column], " ".repeat(rng.below(2)))
      is_quoted = cell.has(',') or cell.has('"') or rng.below(4) == 0
      if is_quoted {
        "{space}\"{cell.replace("\"", "\"\"")}\"{space}"
      } else {
        space + cell + space
      }
    })

    file.add("{cells.join(",")}\n")
  }

  expect read(file, true) == :sound(people)
}

test "wherever a full row has a comma without quotes, that row is a fault" (seed: sim.Seed) {
  var rng = random.new(seed), order: List<Int> = [0, 1, 2, 3, 4, 5, 6]
  rng.shuffle(edit order)
  headings: List<Text> = ["Name", "Email", "Percent", "Paused", "Salary", "Notes", ""]
  var cells: List<Text> = ["Ann", "ann@example.com", "", "", "52000", "", ""]
  cells[2] = ["", "0", "10"][rng.below(3)]
  cells[5] = ["", " ", "5"][rng.below(3)]
  top: Text = "{order.map(column => headings[column]).join(",")}\n"
  row = order.map(column => cells[column]).join(",")
  expect faults(top + row).is_empty()

  at = rng.below(row.size + 1)
  file: Text = "{top}{row[..at]},{row[at..]}{["", "\n", "\r\n"][rng.below(3)]}"
  expect faults(file, takes_starts: rng.below(2) == 0).has("2: {too_wide}")
}

test "any file at all is read, or refused with a reason" (rest: List<u8>) {
  pieces: [Str] = [",", "\"", "\n", "\r", " ", "Ann", "ann@example.com", "5", "yes", "\u{feff}"]
  rows = rest.map(byte => pieces[Int(byte) % pieces.size]).join("")
  for file in [rest, concat([rows]), concat(["Name,Email,Percent,Paused\n", rows])] {
    match read(file, true) {
      :sound(people) => expect people.all(it => it.email.has('@') and not it.name.has('\n'))
      :faulty(found) => expect not found.is_empty()
    }
  }
}
