// Who a donor is. Anyone who was listed twice would get each pledge's limit twice, so this also
// says when two entries are taken for one person.
import email { Email }
import sha256
import unicode

pub type DonorName = Text
  where not it.is_blank() and it.char_count() <= 100, "Enter a name of up to 100 characters."

// `gave_before` says that they made a gift before there was a ledger.
pub data Donor { name: DonorName, email: Email?, gave_before: Bool }

pub fn Donor.email_text(self) -> Text {
  if @email is some(address) { "{address}" } else { "" }
}

// Any query can read an index, so donors are indexed by hashes.
pub type Key = [u8; 32]

// Capitals, spacing, punctuation, unseen characters, and accents or strokes on Latin letters don't
// make a name a different one.
pub fn name_key(name: Str) -> Key {
  // Folding can split an apostrophe off a letter, as it does with ŉ.
  letters = letters_of(unicode.name_key(letters_of(name)))

  // A name such as "?" mustn't be taken for one that hasn't been typed yet.
  if letters.is_empty() { return sha256.sha256(unicode.words(name).join("")) }
  sha256.sha256(without_latin_accents(letters))
}

fn letters_of(name: Str) -> Text {
  var letters = ""
  for character in name.chars {
    is_apostrophe = character is '\u{2b9}'..='\u{2bf}'  // Unicode counts these as letters.
    if is_apostrophe or unicode.is_default_ignorable(character) { continue }
    if unicode.is_word_char(character) { letters.push_char(character) }
  }

  letters
}

// In other scripts a mark can be a vowel, or make another letter, so those are kept.
fn without_latin_accents(letters: Str) -> Text {
  var plain = "", follows_latin = false
  for character in unicode.nfd(letters).chars {
    script = unicode.script(character)
    if script is :inherited and follows_latin { continue }
    follows_latin = script is :latin
    plain.push_char(base_letter(character))
  }

  plain
}

// Unicode doesn't split these into a letter and a mark. Turkish pairs ı with I, so that's here too.
table base_letter(letter: Char) -> Char {
  'ⱥ'                                    => 'a'
  'ƀ'                                    => 'b'
  'ȼ' or 'ꞓ'                             => 'c'
  'đ' or 'ð' or 'ꟈ'                      => 'd'
  'ɇ' or 'ꬳ'                             => 'e'
  'ꞙ'                                    => 'f'
  'ǥ' or 'ꞡ'                             => 'g'
  'ħ'                                    => 'h'
  'ı' or 'ɨ'                             => 'i'
  'ɉ'                                    => 'j'
  'ꝁ' or 'ꝃ' or 'ꝅ' or 'ꞣ'               => 'k'
  'ł' or 'ŀ' or 'ƚ' or 'ɫ' or 'ⱡ' or 'ꝉ' => 'l'
  'ꞥ'                                    => 'n'
  'ø' or 'ɵ' or 'ꝋ'                      => 'o'
  'ᵽ' or 'ꝑ'                             => 'p'
  'ꝗ' or 'ꝙ'                             => 'q'
  'ɍ' or 'ꞧ'                             => 'r'
  'ꞩ' or 'ꟊ' or 'ꟍ'                      => 's'
  'ŧ' or 'ⱦ'                             => 't'
  'ʉ' or 'ꞹ'                             => 'u'
  'ꝟ'                                    => 'v'
  'ɏ'                                    => 'y'
  'ƶ'                                    => 'z'
  'ǆ'                                    => 'ǳ'
  else                                   => letter
}

// Mail to Ann+gala@Example.com reaches ann@example.com. A + that begins an address, as it does one
// that reaches a phone, is part of it.
pub fn email_key(address: Email) -> Key {
  mailbox: Text = match address.local_part.strip_prefix("+") {
    some(rest) => "+{rest.cut('+').0}"
    none => address.local_part.cut('+').0
  }

  sha256.sha256(unicode.lower("{mailbox}@{address.domain}"))
}

expect name_key("  ann   LEE ") == name_key("Ann Lee")
expect name_key("Ann Lee") != name_key("Anna Lee")
expect name_key("Ann\u{a0}Lee") == name_key("Ann Lee")
expect name_key("Jo O’Neil, Jr.") == name_key("Jo O'Neil Jr")
expect name_key("?") != name_key("")
expect name_key(" ? ? ") == name_key("??")
