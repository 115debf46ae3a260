// Reading a roster's CSV file. Nothing from its other columns gets past this module.
import csv
import unicode
import ../share/enrollment { Percent, Standing }
import ../share/roster_limits { max_bytes, max_people }
import ./addresses { Repeats }
import ./state { UserName }

// `start` is none if the roster doesn't say where they start.
pub data Listed { name: UserName, email: Text, start: Standing? }

// `row` is the number that a spreadsheet shows, or none for a fault in the file as a whole.
pub data Fault { row: Int?, reason: Text }

pub type Roster = sound(List<Listed>) | faulty(List<Fault>)

// Unless `takes_starts`, Percent and Paused are ignored like any other column.
pub fn read(file: [u8], takes_starts: Bool) -> Roster {
  claim if not takes_starts and result is :sound(people) {
    every person in people { person.start is none }
  }

  if file.size > max_bytes { return refused(roster_limits.too_large) }
  text = file.utf8() else return refused("The file isn't UTF-8. Save it as CSV UTF-8.")
  leniency = csv.Leniency { quotes: :allow_bare, trim_around_quotes: true }
  strict = csv.repair(text.trim_prefix("\u{feff}"), ',', leniency)

  // Unlike a plain reader, this one can go on after a row that it can't read.
  var rows = csv.line_reader_with(csv.Options { max_row_bytes: strict.size + 1 })
  var reading = Reading { takes_starts }
  for line in strict.split_inclusive('\n') {
    match rows.add_line(line) {
      :row => reading.add_row(rows.row)
      :invalid(kind) => reading.add_unreadable(kind)
      :need_input => {}
    }

    if reading.is_hopeless { return :faulty(reading.faults) }
    if not rows.is_mid_row() { reading.row += 1 }
  }

  if rows.end() is :invalid(kind) { reading.add_unreadable(kind) }
  if not reading.faults.is_empty() { return :faulty(reading.faults) }
  if reading.columns is none {
    return refused("The file is empty. Its first row needs the headings Name and Email.")
  }

  :sound(reading.people)
}

fn refused(reason: Str) -> Roster { :faulty([Fault { row: none, reason }]) }

// Where each heading is, and how many cells the row of headings has.
data Columns { name: Int?, email: Int?, percent: Int?, paused: Int?, width: Size }

type Reading {
  takes_starts: Bool,
  row: Int = 1,
  columns: Columns? = none,
  rows_of_people: Int = 0,
  repeats: Repeats = Repeats(),
  people: List<Listed> = [],
  faults: List<Fault> = [],
  is_hopeless: Bool = false,  // The headings are wrong, or there are too many people.
}
  claim @takes_starts or (@columns?.percent is none and every it in @people { it.start is none })

fn Reading.report(edit self, reason: Str) { @faults.push(Fault { row: @row, reason }) }

fn Reading.add_unreadable(edit self, kind: csv.ErrorKind) {
  @report("This row can't be read as CSV: {kind.message()}.")
  if @columns is none { @is_hopeless = true } else { @count_person() }
}

fn Reading.count_person(edit self) {
  @rows_of_people += 1
  if @rows_of_people <= max_people { return }
  @report("A roster can have up to {max_people.with_commas()} people, and this row is past that.")
  @is_hopeless = true
}

fn Reading.add_row(edit self, cells: [Text]) {
  if cells.all(cell => is_blank(cell)) { return }
  if copy @columns is some(columns) { @add_person(columns, cells) } else { @read_headings(cells) }
}

fn Reading.read_headings(edit self, cells: [Text]) {
  name = @find_heading(cells, "Name")
  email = @find_heading(cells, "Email")
  percent = if @takes_starts { @find_heading(cells, "Percent") } else { none }
  paused = if @takes_starts { @find_heading(cells, "Paused") } else { none }
  if name is none { @report("There's no Name heading.") }
  if email is none { @report("There's no Email heading.") }
  @columns = Columns { name, email, percent, paused, width: cells.size }
  @is_hopeless = not @faults.is_empty()
}

fn Reading.find_heading(edit self, cells: [Text], heading: Str) -> Int? {
  if cells.count(cell => is_word(cell, heading)) > 1 {
    @report("There's more than one {heading} heading.")
  }

  try cells.find_where(cell => is_word(cell, heading))
}

fn Reading.add_person(edit self, columns: Columns, cells: [Text]) {
  proved require @columns == columns

  // A salary of 52,000 without quotes moves each later cell under the next heading. That can leave
  // nothing of a person under the headings that are read.
  is_too_wide = cells.size > columns.width
  wanted = [columns.name, columns.email, columns.percent, columns.paused]
  is_person = wanted.any(column => not is_blank(cell_in(cells, column)))
    or (is_too_wide and cells.any(cell => cell.has('@')))
  if not is_person { return }
  @count_person()
  if @is_hopeless { return }

  if is_too_wide {
    @report("This row has more cells than the headings do. Put quotes around a cell with a comma.")
  }

  name = @read_name(cell_in(cells, columns.name))
  email = @read_email(cell_in(cells, columns.email))
  start = @read_start(cell_in(cells, columns.percent), cell_in(cells, columns.paused))
  if (name, email) is (some(known_name), some(known_email)) {
    @people.push(Listed {
      name: known_name,
      email: known_email,
      start: if columns.percent is none { none } else { start },
    })
  }
}

// Each of these three reports a fault if it returns none.

fn Reading.read_name(edit self, cell: Str) -> UserName? {
  if is_blank(cell) {
    @report("The name is missing.")
  } else if has_line_break(cell) {
    @report("The name has a line break in it.")
  } else if UserName.of(unicode.trim(cell)) is some(name) {
    return name
  } else {
    @report("The name is longer than 100 characters.")
  }

  none
}

fn Reading.read_email(edit self, cell: Str) -> Text? {
  email = unicode.trim(cell)
  if email.is_empty() {
    @report("The email address is missing.")
  } else if has_line_break(cell) {
    @report("The email address has a line break in it.")
  } else if not addresses.is_valid(email) {
    @report("The email address isn't valid.")
  } else if @repeats.add(email, @row) is some(first_row) {
    @report("The same email address is in row {first_row}.")
  } else {
    return email
  }

  none
}

fn Reading.read_start(edit self, percent_cell: Str, paused_cell: Str) -> Standing? {
  (number, is_paused) = (whole_percentage(percent_cell), is_word(paused_cell, "yes"))
  is_yes_or_no = is_paused or is_word(paused_cell, "no") or is_blank(paused_cell)
  if number is none { @report("Percent has to be a whole number from 0 to 100.") }
  if not is_yes_or_no { @report("Paused has to be yes, no or blank.") }
  if number == 0 and is_paused {
    @report("Someone who is paused needs a percentage above 0 to come back at.")
  }

  match (Percent.of(try number), is_paused) {
    (some(percent), true) => :paused(percent)
    (some(percent), false) if is_yes_or_no => :contributing(percent)
    (none, false) if is_yes_or_no => :out
    else => none
  }
}

// A blank cell is 0.
fn whole_percentage(cell: Str) -> Int? {
  if is_blank(cell) { return 0 }
  unicode.trim(unicode.trim(cell).trim_suffix("%")).bytes.parse_digits_max(10, 100)
}

// A row can stop short of its last columns.
fn cell_in(cells: [Text], column: Int?) -> Str {
  if column is some(at) and at < cells.size { cells[at] } else { "" }
}

fn is_blank(cell: Str) -> Bool { unicode.trim(cell).is_empty() }
fn is_word(cell: Str, word: Str) -> Bool { unicode.trim(cell).bytes.equals_no_case_ascii(word) }

fn has_line_break(cell: Str) -> Bool {
  for c in cell.chars {
    if c is '\n'..='\r' | '\u{85}' | '\u{2028}' | '\u{2029}' { return true }
  }

  false
}
