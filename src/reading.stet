// Comparing what people have typed by how it reads on a page.
import unicode

// Texts have the same key if they differ only in case, spacing or invisible characters.
pub fn key(typed: Str) -> Text {
  visible = unicode.split_where(typed, is_invisible).join("").replace(blank_braille, " ")
  unicode.name_key(unicode.words(visible).join(" "))
}

// Unicode counts this as a symbol, but it shows as a space.
const blank_braille = "\u{2800}"

// Nor does a browser draw the marks for an annotation or a missing object.
fn is_invisible(c: Char) -> Bool { unicode.is_default_ignorable(c) or Int(c) is 0xfff9..=0xfffc }

// Why a text can't be trusted to read as its letters do.
pub type Flaw = blank | control | direction

pub fn flaw_in(typed: Str) -> Flaw? {
  if key(typed).is_empty() { return :blank }
  for c in typed.chars {
    if unicode.category(c) is :control | :line_separator | :paragraph_separator { return :control }
    if Int(c) is 0x61c | 0x200e | 0x200f | 0x202a..=0x202e | 0x2066..=0x2069 { return :direction }
  }

  none
}
