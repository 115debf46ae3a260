// Which email addresses an account may have, and which account an address belongs to.
//
// The library calls an account a member, and a member's `name` is their email address. The name
// that people see is in `State.names`.
import calls
import smtp
import unicode
import server/account as library
import server/members { Member, Members }

// Mail is fussier than accounts are, so an earlier release may have saved one that fails this.
pub fn can_be_mailed(email: Str) -> Bool {
  (local_part, domain) = email.cut('@')
  in_ascii = ascii_domain(domain else "") else return false
  smtp.Address.parse_international(email) is not none
    and smtp.Address.parse_international("{local_part}@{in_ascii}") is not none
}

// The library also refuses an account whose name couldn't be part of a path.
pub fn is_valid(email: Str) -> Bool {
  claim if result { can_be_mailed(email) }

  library.is_email(email)
    and not email.split('/').list().any(part => part is "." | "..")
    and can_be_mailed(email)
}

// Returns what was typed as an address that could be invited, or else refuses it.
pub fn check_new(accounts: Members, typed: Str) -> Text {
  email = unicode.trim(typed)
  if not is_valid(email) {
    fail calls.invalid("That email address isn't valid.", field: "email")
  }

  if Directory(accounts).find(email) is not none {
    fail calls.invalid("That address has already been invited, or has an account.", field: "email")
  }

  email
}

// ## When two addresses are the same

// Two addresses are the same if they have a form in common. Everything below goes by this, and no
// other module decides it. The ASCII form alone would nearly do, but accounts take οδος and
// ΟΔΟΣ for one domain, though their ASCII spellings differ.
fn forms(email: Str) -> List<Text> { [caseless_form(email), ascii_form(email)] }

// Ignores case, and whether an accent is a character of its own, much as `Members.by_name` does.
fn caseless_form(email: Str) -> Text { unicode.nfc(unicode.fold_simple(unicode.nfc(email))) }

// The same, once the domain is in ASCII. `Members.by_name` tells a domain's two spellings apart.
fn ascii_form(email: Str) -> Text {
  (local_part, some(domain)) = email.cut('@') else return caseless_form(email)
  caseless_form("{local_part}@{ascii_domain(domain) else domain}")
}

// Unlike a Directory, which finds one account, this can tell that a new one has a twin.
pub fn count_accounts(accounts: Members, email: Str) -> Int {
  wanted = forms(email)
  accounts.list().items.count(member => forms(member.name).any(form => wanted.has(form)))
}

// Finds the addresses that a file repeats.
pub type Repeats { first_rows: Map<Text, Int> }  // by form

pub fn Repeats.new() -> Repeats { Repeats { first_rows: Map() } }

// Notes that the address is in this row, and returns the first earlier row that has it.
pub fn Repeats.add(edit self, email: Str, row: Int) -> Int? {
  its_forms = forms(email)
  earlier = its_forms.filter_map(form => @first_rows.get(form)).min()
  for form in its_forms {
    if not @first_rows.has(form) { @first_rows[form] = row }
  }

  earlier
}

// Finds accounts by address. Making one reads them all, so make just one for a whole roster.
pub type Directory {
  accounts: Members,

  // By ASCII form, those whose address isn't saved in ASCII. `by_name` finds the rest.
  accented: Map<Text, Member>,
}

pub fn Directory.new(accounts: Members) -> Directory {
  accented = accounts.list().items.filter(it => not it.name.bytes.is_ascii())
  Directory { accounts: copy accounts, accented: Map.of(accented, it => (ascii_form(it.name), it)) }
}

pub fn Directory.find(self, email: Str) -> Member? {
  // An earlier release may have saved both spellings, and then each is found by its own.
  claim if @accounts.by_name(email) is some(member) { result == member }

  // The library looks up the caseless form.
  @accounts.by_name(email) else @with_ascii_form(ascii_form(email))
}

fn Directory.with_ascii_form(self, form: Str) -> Member? {
  @accounts.by_name(form) else @accented.get(form)
}

// The name to give the library for what a visitor typed. An unknown address gets just one spelling
// too, or the limit on wrong passwords would show which addresses have accounts.
pub fn account_name(accounts: Members, typed: Str) -> Text {
  email = unicode.trim(typed)
  if not library.is_email(email) { return email }  // A visitor can send megabytes.
  Directory(accounts).find(email)?.name else ascii_form(email)
}

// Gives xn--mller-kva.example for müller.example, or none if it isn't a name that mail can find.
fn ascii_domain(domain: Str) -> Text? {
  // The library only converts the domain if the rest of the address is in ASCII.
  address = try smtp.Address.parse_international("a@{domain}")
  converted = Text(address.with_ascii_domain().as_str()["a@".size..])
  if converted.bytes.is_ascii() { converted } else { none }
}
