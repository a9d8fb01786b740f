import text_search

// ## Names
// These try every character that Unicode has, in the middle of a name.

// The characters that `is_wrong` is true of, in hexadecimal.
fn characters_where(is_wrong: fn(Char) -> Bool) -> List<Text> {
  var found = List<Text>()
  for code in 0..=0x10ffff {
    if Char.of(code) is some(character) and is_wrong(character) { found.push(code.hex(4)) }
  }

  found
}

test "no letter's capital makes a different name, by Unicode's rules or by Turkish ones" {
  expect characters_where(character => {
    if not unicode.is_lower(character) { return false }
    name = "B{character}b"
    [unicode.upper(name), unicode.upper(name.replace("i", "İ"))].any(
      capitals => name_key(capitals) != name_key(name)
    )
  }) == []
}

test "no space, punctuation or unseen character makes a different name" {
  // Unicode counts these as letters.
  apostrophes = "\u{2b9}\u{2ba}\u{2bb}\u{2bc}\u{2bd}\u{2be}\u{2bf}"
  expect characters_where(character => {
    is_filler = character.is_space()
      or unicode.is_punctuation_or_symbol(character)
      or unicode.is_default_ignorable(character)
      or apostrophes.contains("{character}")
    is_filler and name_key("Jo{character}Lee") != name_key("Jo Lee")
  }) == []
}

test "no letter or digit is dropped from a name" {
  expect characters_where(character => {
    unicode.category(character).label is "Lu" | "Ll" | "Nd"
      and name_key("Jo{character}Lee") == name_key("Jo Lee")
  }) == []
}

test "no accent on a Latin letter makes a different name, whether or not it's typed apart" {
  expect characters_where(character => {
    if unicode.script(character) is not :latin { return false }
    plain = unicode.nfd("{character}").chars.first() else panic("it has a first")
    name_key("B{character}b") != name_key("B{plain}b")
  }) == []

  expect characters_where(character => {
    is_accent = unicode.mark_category(character) is not none
      and unicode.script(character) is :inherited
      and character != '\u{345}'  // Greek's iota below is a letter in capitals.
    is_accent and name_key("Łé{character}x{character}") != name_key("Lex")
  }) == []
}

// Unicode doesn't split a stroke from its letter, so this goes by the donor search, which does.
test "no stroke through a Latin letter makes a different name" {
  // The search simplifies these too, but they're neither accented nor stroked.
  letters_of_their_own = "ĸŋƃƈƌƒƙƞƥƭƴǝȥɋɓɔɖɗəɛɠɣɩɲʃʈʊʋʌʒ"
  expect characters_where(character => {
    (letter, plain) = ("{character}", text_search.fold("{character}"))
    is_stroked = unicode.category(character).label == "Ll"
      and unicode.nfkd(letter) == letter
      and plain.size == 1
      and not letters_of_their_own.contains(letter)
    is_stroked and name_key("B{letter}b") != name_key("B{plain}b")
  }) == []
}

test "a mark in any other script makes a different name" {
  expect characters_where(character => {
    is_mark =
      unicode.mark_category(character) is not none and not unicode.is_default_ignorable(character)
    is_mark
      and ["र", "α", "и", "ب"].any(it => name_key("Jo {it}{character}") == name_key("Jo {it}"))
  }) == []
}

test "no two letters from A to Z are taken for each other" {
  alphabet = "abcdefghijklmnopqrstuvwxyz".chars.list()
  expect Set.of(alphabet.map(letter => name_key("{letter}"))).size == 26
}

// ## Addresses

// Only a mailbox's first character can be a +, since any other would begin a tag.
type First = Int where 0 <= it <= 3
type Later = Int where 0 <= it <= 2
data Mailbox { first: First, rest: List<Later>, is_at_x: Bool } where rest.size <= 3

// One way to write its address.
data Spelling { tags: List<Later>, is_in_capitals: Bool } where tags.size <= 2

fn key_of(mailbox: Mailbox, spelling: Spelling) -> Key {
  (characters, tags): (List<Text>, List<Text>) = (["a", "1", "-", "+"], ["+", "+a", "+1"])
  address = characters[mailbox.first]
    + mailbox.rest.map(it => copy characters[it]).join("")
    + spelling.tags.map(it => copy tags[it]).join("")
    + if mailbox.is_at_x { "@x.org" } else { "@y.org" }
  written = if spelling.is_in_capitals { address.upper_ascii() } else { address }
  email_key(Email.read(written) else panic("that's an address"))
}

test "two addresses are one person's just if they reach the same mailbox" (
  one: Mailbox,
  another: Mailbox,
  spellings: (Spelling, Spelling),
) {
  for other in [one, another] {
    expect (key_of(one, spellings.0) == key_of(other, spellings.1)) == (one == other)
  }
}
