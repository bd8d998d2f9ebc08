// Searching a list for what someone has typed.
import text_search

// A search is compared with every row, so it's kept short. Any title and ticket fit.
const max_bytes = 700

pub type Search = Text where it.size <= max_bytes, "That's too long to search for."

// Someone may paste a whole message into a search box.
pub fn shortened(typed: Str) -> Search { typed.first_bytes(max_bytes) }

pub fn matches(text: Str, search: Search) -> Bool { text_search.contains(text, search.trim()) }
