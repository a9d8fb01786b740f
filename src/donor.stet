// Who a donor is. Anyone who was listed twice would get each pledge's limit twice, so this also
// says when two entries are taken for one person.
import email { Email }
import sha256
import unicode

pub type DonorName = Text
  where not it.is_blank() and it.char_count() <= 100, "Enter a name of up to 100 characters."

// `gave_before` says that they made a gift before there was a ledger.
pub data Donor { name: DonorName, email: Email?, gave_before: Bool }

pub fn Donor.email_text(self) -> Text {
  if @email is some(address) { "{address}" } else { "" }
}

// Any query can read an index, so donors are indexed by hashes.
pub type Key = [u8; 32]

// Capitals, spacing, punctuation and unseen characters don't make a name a different one.
pub fn name_key(name: Str) -> Key {
  // Folding can split an apostrophe off a letter, as it does with ŉ.
  letters = letters_of(unicode.name_key(letters_of(name)))

  // A name such as "?" mustn't be taken for one that hasn't been typed yet.
  if letters.is_empty() { return sha256.sha256(unicode.words(name).join("")) }

  // Turkish pairs i with İ and ı with I, so all four are taken for one letter.
  sha256.sha256(letters.replace("ı", "i").replace("i\u{307}", "i"))
}

fn letters_of(name: Str) -> Text {
  var letters = ""
  for character in name.chars {
    is_apostrophe = character is '\u{2b9}'..='\u{2bf}'  // Unicode counts these as letters.
    if is_apostrophe or unicode.is_default_ignorable(character) { continue }
    if unicode.is_word_char(character) { letters.push_char(character) }
  }

  letters
}

// Mail to Ann+gala@Example.com reaches ann@example.com.
pub fn email_key(address: Email) -> Key {
  mailbox = address.local_part.cut('+').0
  sha256.sha256(unicode.lower("{mailbox}@{address.domain}"))
}

expect name_key("  ann   LEE ") == name_key("Ann Lee")
expect name_key("Ann Lee") != name_key("Anna Lee")
expect name_key("Ann\u{a0}Lee") == name_key("Ann Lee")
expect name_key("Jo O’Neil, Jr.") == name_key("Jo O'Neil Jr")
expect name_key("?") != name_key("")
expect name_key(" ? ? ") == name_key("??")
