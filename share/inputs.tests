// Every character that has one of Unicode's properties.
fn characters_with(property: Str) -> List<Char> {
  bounds = unicode.property_ranges(property) else panic("there's no such property")
  var found = List<Char>()
  for range in bounds.chunks(2) {
    for code in range[0]..=range[1] { found.push(Char(code)) }
  }

  found
}

test "nothing that can't be seen fills in a field" {
  for unseen in characters_with(each("White_Space", "Default_Ignorable_Code_Point")) {
    expect not is_filled("{unseen}", 80) and not is_filled(" {unseen}\u{0}{unseen}", 80)
  }
}

test "no text may reverse the number that's drawn after it" (before: Text, after: Text) {
  expect not is_filled("Screw{before}\u{202e}{after}", 1_000_000)
}

test "text in any script fills in a field, even with the marks that pasting brings" {
  text = each("M4", "#", "Ø3 × 20°", "六角レンチ", "בורג", "پیچ\u{200c}گوشتی", "🔧")
  expect is_filled(text, 80) and is_filled("\u{202a} {text}\u{202c}\u{200b}", 80)
  expect is_filled(text, text.char_count()) and not is_filled(text, text.char_count() - 1)
}

test "nothing that can't be seen makes a name a different one" {
  for unseen in characters_with("Default_Ignorable_Code_Point") + ['\u{0}', '\u{7f}'] {
    expect name_key("{unseen} A{unseen}nn {unseen} B{unseen}") == name_key("Ann B")
    expect name_key("Zoe{unseen}\u{308}") == name_key("Zoë")
  }

  for space in characters_with("White_Space") {
    expect name_key("{space}Ann{space}{space}B{space}") == name_key("Ann B")
  }
}

test "case doesn't make a name a different one, in any script" {
  (one, other) = each(("Ann", "aNN"), ("Émile", "éMILE"), ("Νίκος", "ΝΊΚΟΣ"), ("Strauß", "STRAUSS"))
  expect name_key(one) == name_key(other)
}

test "a letter, an accent, a mark or a space between letters makes a name a different one" {
  names = ["Ann", "Anne", "An n", "Ánn", "Ann B", "AnnB", "Ann B.", "Ann 2", "安", "杏"]
  expect Set.of(names.map(name => name_key(name))).size == names.size
}
