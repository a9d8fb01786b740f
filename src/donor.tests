// These try every character that Unicode has, in the middle of a name.

// The characters that `is_wrong` is true of, in hexadecimal.
fn characters_where(is_wrong: fn(Char) -> Bool) -> List<Text> {
  var found = List<Text>()
  for code in 0..=0x10ffff {
    if Char.of(code) is some(character) and is_wrong(character) { found.push(code.hex(4)) }
  }

  found
}

test "no letter's capital makes a different name, by Unicode's rules or by Turkish ones" {
  expect characters_where(character => {
    if not unicode.is_lower(character) { return false }
    name = "B{character}b"
    [unicode.upper(name), unicode.upper(name.replace("i", "İ"))].any(
      capitals => name_key(capitals) != name_key(name)
    )
  }) == []
}

test "no space, punctuation or unseen character makes a different name" {
  // Unicode counts these as letters.
  apostrophes = "\u{2b9}\u{2ba}\u{2bb}\u{2bc}\u{2bd}\u{2be}\u{2bf}"
  expect characters_where(character => {
    is_filler = character.is_space()
      or unicode.is_punctuation_or_symbol(character)
      or unicode.is_default_ignorable(character)
      or apostrophes.contains("{character}")
    is_filler and name_key("Jo{character}Lee") != name_key("Jo Lee")
  }) == []
}

test "no letter or digit is dropped from a name" {
  expect characters_where(character => {
    unicode.category(character).label is "Lu" | "Ll" | "Nd"
      and name_key("Jo{character}Lee") == name_key("Jo Lee")
  }) == []
}
