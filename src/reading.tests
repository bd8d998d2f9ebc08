import ./disguises { Disguises, disguised }

fn chars_with(property: Str) -> List<Char> {
  ranges = unicode.property_ranges(property) else panic("there's no such property")
  var found = List<Char>()
  for range in ranges.chunks(2) {
    for code in range[0]..=range[1] { found.push(Char(code)) }
  }

  found
}

test "each control character is a flaw, and so is each that Unicode says sets direction" {
  for c in chars_with("Cc") + chars_with("Zl") + chars_with("Zp") {
    expect flaw_in("B{c}o") == :control
  }

  for c in chars_with("Bidi_Control") { expect flaw_in("B{c}o") == :direction }
}

test "no letter, mark, digit, punctuation, space or joiner of any script is a flaw" {
  set_time_limit(2m)
  for property in ["L", "M", "N", "P", "Zs", "Join_Control"] {
    for c in chars_with(property) { expect flaw_in("B{c}o") is none }
  }
}

test "a text is blank if nothing in it shows" (disguises: Disguises) {
  expect flaw_in(disguised("", disguises)) == :blank
  expect flaw_in(disguised("o", disguises)) != :blank
}
