// Searching a list for what someone has typed.
import text_search
import unicode

// A search is compared with every row, so it's kept short. Any title and ticket fit.
const max_bytes = 700

pub type Search = Text where it.size <= max_bytes, "That's too long to search for."

// Someone may paste a whole message into a search box.
pub fn shortened(typed: Str) -> Search { typed.first_bytes(max_bytes) }

// Whether the text has each of the search's words, in any order.
pub fn matches(text: Str, search: Search) -> Bool {
  searched = folded(text)
  unicode.words(search).all(word => searched.contains(folded(word)))
}

// A phone types a curly apostrophe.
fn folded(text: Str) -> Text { text_search.fold(text).replace("’", "'") }
