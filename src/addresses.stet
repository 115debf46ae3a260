// Which email addresses an account may have.
import calls
import smtp
import server/account as accounts

// Mail is fussier than accounts are, so an earlier release may have saved one that fails this.
pub fn can_be_mailed(email: Str) -> Bool {
  (local_part, domain) = email.cut('@')
  in_ascii = ascii_domain(domain else "") else return false
  smtp.Address.parse_international(email) is not none
    and smtp.Address.parse_international("{local_part}@{in_ascii}") is not none
}

// The library also refuses an account whose name couldn't be part of a path.
pub fn is_valid(email: Str) -> Bool {
  claim if result { can_be_mailed(email) }

  accounts.is_email(email)
    and not email.split('/').list().any(part => part is "." | "..")
    and can_be_mailed(email)
}

pub fn check_valid(email: Str) {
  if not is_valid(email) {
    fail calls.invalid("That email address isn't valid.", field: "email")
  }
}

// Gives xn--mller-kva.example for müller.example, or none if it isn't a name that mail can find.
fn ascii_domain(domain: Str) -> Text? {
  // The library only converts the domain if the rest of the address is in ASCII.
  address = try smtp.Address.parse_international("a@{domain}")
  converted = Text(address.with_ascii_domain().as_str()["a@".size..])
  if converted.bytes.is_ascii() { converted } else { none }
}
