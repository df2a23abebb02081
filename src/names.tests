// Every character that has this Unicode property or category.
fn chars_with(property: Str) -> List<Char> {
  var found = List<Char>()
  ranges = unicode.property_ranges(property) else unicode.category_ranges(property) else never
  for range in ranges.chunks(2) {
    for code in range[0]..=range[1] { found.push(Char(u32(code))) }
  }

  found
}

test "no kind of space, and no invisible character, makes a name a different one" {
  spaces = chars_with("White_Space") + ['\u{2800}']
  for space in spaces {
    expect is_same_name("", "{space}")
    expect is_same_name("Ann Lee", "{space}Ann{space}{space}Lee{space}")
    expect not is_same_name("AnnLee", "Ann{space}Lee")
  }

  controls = chars_with("Cc").filter(it => not spaces.has(it))
  for unseen in chars_with("Default_Ignorable_Code_Point") + controls {
    expect is_same_name("", "{unseen}")
    expect is_same_name("René Lee", "{unseen}Rene{unseen}\u{301} {unseen} Lee{unseen}")
  }

  expect is_same_name("Griffin", "Gri\u{fb03}n") and not is_same_name("René", "Rene")
}

// What a reader sees, and some of the ways to type it.
table Glyph  | spellings: [Str] {
  letter     | ["n", "N", "\u{ff4e}"]
  accented   | ["ë", "Ë", "e\u{308}", "e\u{1}\u{308}"]
  cyrillic   | ["н", "Н"]
  apostrophe | ["'", "‘", "’", "ʼ", "\u{ff07}"]
  space      | [" ", "\t", "\u{85}", "\u{a0}", "\u{2800}"]
  nothing    | ["", "\u{0}", "\u{1f}", "\u{7f}", "\u{9f}", "\u{200b}"]
}

fn typed(keys: [(Glyph, u8)]) -> Text {
  keys.map(((glyph, way)) => glyph.spellings[Int(way) % glyph.spellings.size]).join("")
}

fn as_read(keys: [(Glyph, u8)]) -> Text {
  shown = keys.map(((glyph, _)) => glyph.spellings[0]).join("")
  shown.words().list().join(" ")
}

test "two names are the same just when they read the same" (
  one: [(Glyph, u8)],
  other: [(Glyph, u8)],
) {
  expect is_same_name(typed(one), as_read(one))
  expect is_same_name(typed(one), typed(other)) == (as_read(one) == as_read(other))
}
