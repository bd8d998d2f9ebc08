// The ways that typing or pasting can change a text and leave it reading the same.

table Space | text: Str {
  plain     | " "
  tab       | "\t"
  new_line  | "\n"
  no_break  | "\u{a0}"
  narrow    | "\u{202f}"
  braille   | "\u{2800}"
}

table Invisible    | text: Str {
  soft_hyphen      | "\u{ad}"
  zero_width_space | "\u{200b}"
  direction_mark   | "\u{200e}"
  word_joiner      | "\u{2060}"
  byte_order_mark  | "\u{feff}"
  annotation       | "\u{fff9}"
  missing_object   | "\u{fffc}"
}

pub type Disguise =
  | capitals
  | padded(Space)
  | spread(Space)
  | respaced(Space)
  | marked(Invisible, u8)

pub type Disguises = List<Disguise> where it.size <= 4

pub fn disguised(original: Str, disguises: [Disguise]) -> Text {
  var text = Text(original)
  for disguise in disguises {
    text = match disguise {
      :capitals => text.upper_ascii()
      :padded(space) => "{space.text}{text}{space.text}"
      :spread(space) => text.replace(" ", " {space.text}")
      :respaced(space) => text.replace(" ", space.text)
      :marked(mark, at) => {
        start = text.first_bytes(Int(at) % (text.size + 1))
        "{start}{mark.text}{text[start.size..]}"
      }
    }
  }

  text
}
