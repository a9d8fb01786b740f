// Who a donor is. Anyone who was listed twice would get each pledge's limit twice, so this also
// says when two entries are taken for one person.
import email { Email }
import sha256
import unicode

pub type DonorName = Text
  where not it.is_blank() and it.char_count() <= 100, "Enter a name of up to 100 characters."

// `gave_before` says that they made a gift before there was a ledger.
pub data Donor { name: DonorName, email: Email?, gave_before: Bool }

// Any query can read an index, so donors are indexed by hashes.
pub type Key = [u8; 32]

// Capitals and spacing don't make a name a different one. Pasted names often have no-break spaces.
pub fn name_key(name: Str) -> Key {
  sha256.sha256(unicode.name_key(name).replace("\u{a0}", " ").words().list().join(" "))
}

// Mail to Ann+gala@Example.com reaches ann@example.com.
pub fn email_key(address: Email) -> Key {
  mailbox = address.local_part.cut('+').0
  sha256.sha256(unicode.lower("{mailbox}@{address.domain}"))
}

expect name_key("  ann   LEE ") == name_key("Ann Lee")
expect name_key("Ann Lee") != name_key("Anna Lee")
expect name_key("Ann\u{a0}Lee") == name_key("Ann Lee")
