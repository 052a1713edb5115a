// Email addresses, as joining reads them. They may be in any script.
import calls
import smtp
import unicode
import server/account

// Joining needs a valid name for the account, and an address that its code can be mailed to.
pub fn check_valid(address: Str) {
  if not account.is_email(address) or smtp.Address.parse_international(address) is none {
    fail calls.invalid("This must be an email address, such as ann@example.com.", field: "email")
  }
}

// Where its mail goes, which is ann@xn--mller-kva.de for ann@müller.de.
pub fn mailbox(address: Str) -> Text {
  parsed = smtp.Address.parse_international(address) else return Text(address)
  Text(parsed.with_ascii_domain().as_str())
}

// Every spelling of an account's address has the same key, but so may someone else's.
pub fn search_key(address: Str) -> Text { unicode.name_key(mailbox(address)) }
