// Comparing what people have typed by how it reads on a page.
import unicode

// Texts have the same key if they differ only in case, spacing or invisible characters.
pub fn key(typed: Str) -> Text {
  visible = unicode.split_where(typed, unicode.is_default_ignorable).join("")
  unicode.name_key(unicode.words(visible).join(" "))
}
