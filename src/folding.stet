// Folds text for FIND, so that the ways to type one word all match. README.md lists them.
import unicode

// The order matters. Folding case first would turn the accent U+0345 into a letter, and `name_key`
// puts characters together again, so that part of one isn't found.
pub fn search_key(text: Str) -> Text {
  if text.is_ascii() { return unicode.name_key(text) }
  var kept = ""
  for c in unicode.nfd(text).chars {
    match c {
      '\u{966}'..='\u{96f}' => kept.add_int(Int(c) - 0x966)  // Devanagari's digits
      '\u{972}' => kept.add("\u{905}\u{945}")  // Unicode doesn't take the candra A apart.
      '\u{2019}' => kept.push('\'')
      else => if not is_ignored(c) { kept.push_char(c) }
    }
  }

  unicode.name_key(kept)
}

// The joiners, Devanagari's nukta and the accents.
fn is_ignored(c: Char) -> Bool {
  c is '\u{200c}' | '\u{200d}' | '\u{93c}' | '\u{300}'..='\u{36f}'
}
