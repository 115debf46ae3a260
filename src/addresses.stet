// Which email addresses an account may have, and which account an address belongs to.
import calls
import smtp
import unicode
import server/account as library
import server/members { Member, Members }

// Mail is fussier than accounts are, so an earlier release may have saved one that fails this.
pub fn can_be_mailed(email: Str) -> Bool {
  (local_part, domain) = email.cut('@')
  in_ascii = ascii_domain(domain else "") else return false
  smtp.Address.parse_international(email) is not none
    and smtp.Address.parse_international("{local_part}@{in_ascii}") is not none
}

// The library also refuses an account whose name couldn't be part of a path.
pub fn is_valid(email: Str) -> Bool {
  claim if result { can_be_mailed(email) }

  library.is_email(email)
    and not email.split('/').list().any(part => part is "." | "..")
    and can_be_mailed(email)
}

// Returns what was typed as an address that could be invited, or else refuses it.
pub fn check_new(accounts: Members, typed: Str) -> Text {
  email = unicode.trim(typed)
  if not is_valid(email) {
    fail calls.invalid("That email address isn't valid.", field: "email")
  }

  if Directory(accounts).find(email) is not none {
    fail calls.invalid("That address has already been invited, or has an account.", field: "email")
  }

  email
}

// Accounts ignore an address's case, and whether an accent is a character of its own.
pub fn folded(email: Str) -> Text { unicode.nfc(unicode.fold_simple(unicode.nfc(email))) }

// This is also the same for a domain's two spellings, which accounts tell apart.
pub fn key(email: Str) -> Text {
  (local_part, some(domain)) = email.cut('@') else return folded(email)
  folded("{local_part}@{ascii_domain(domain) else domain}")
}

// Finds accounts by address. Making one reads them all, so make just one for a whole roster.
pub type Directory {
  accounts: Members,
  accented: Map<Text, Member>,  // those whose address isn't saved in ASCII, by `key`
}

pub fn Directory.new(accounts: Members) -> Directory {
  accented = accounts.list().items.filter(it => not it.name.bytes.is_ascii())
  Directory { accounts: copy accounts, accented: Map.of(accented, it => (key(it.name), it)) }
}

pub fn Directory.find(self, email: Str) -> Member? {
  // An earlier release may have saved both spellings, and then each is found by its own.
  claim if @accounts.by_name(email) is some(member) { result == member }

  @accounts.by_name(email) else @accounts.by_name(key(email)) else @accented.get(key(email))
}

// The name to give the library for what a visitor typed. An unknown address gets just one spelling
// too, or the limit on wrong passwords would show which addresses have accounts.
pub fn account_name(accounts: Members, typed: Str) -> Text {
  email = unicode.trim(typed)
  if not library.is_email(email) { return email }  // A visitor can send megabytes.
  Directory(accounts).find(email)?.name else key(email)
}

// Gives xn--mller-kva.example for müller.example, or none if it isn't a name that mail can find.
fn ascii_domain(domain: Str) -> Text? {
  // The library only converts the domain if the rest of the address is in ASCII.
  address = try smtp.Address.parse_international("a@{domain}")
  converted = Text(address.with_ascii_domain().as_str()["a@".size..])
  if converted.bytes.is_ascii() { converted } else { none }
}
