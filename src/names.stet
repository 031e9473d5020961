// The names of things, and the prose in the catalog.

// The id of a program or a tape. It has no lower case, so that one tape can't go by two spellings.
pub type Id = Text where is_id(it)

// A title or a description. Other people's terminals show it, so it has no control characters.
pub type Caption = Text where is_caption(it)

// A researcher's name, and the number of one of their orders.
pub type OrderKey = (Text, Int)

fn is_id(text: Str) -> Bool {
  1 <= text.size <= 40 and text.bytes.all(c => c is 'A'..='Z' | '0'..='9' | '-' | '_' | '.' | '/')
}

fn is_caption(text: Str) -> Bool {
  1 <= text.size <= 1_000 and not text.char_list().any(c => c.is_unsafe_to_print())
}
