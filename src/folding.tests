import random
import ./browse
import ./names { Caption }
import ./staff
import ./state { Program, State }

fn finds(word: Str, title: Str) -> Bool {
  var state = State {}
  caption = Caption.of(title) else panic("not a title")
  state.programs.put("-", Program { title: caption, length: 1 })
  lines =
    browse.page(state, staff.researcher("asha"), :programs([word]), "", is_in_doubt: false).lines
  expect lines.all(line => line == "program - 00:00:00:01 {title}")
  not lines.is_empty()
}

// Each row has the ways to type one letter, and no two rows are the same to FIND. Some are nearly
// so: the last rows count, even though they can be typed as separate characters.
const letters: List<List<Str>> = [
  ["a", "A", "\u{e5}", "\u{212b}", "\u{1ea4}"],
  ["e", "E", "\u{e9}", "\u{c9}", "\u{1ec7}"],
  ["i", "I", "\u{130}", "\u{ef}"],
  ["\u{3b1}", "\u{386}", "\u{1fb3}", "\u{1fbc}"],  // alpha, whose iota below is an accent
  ["र", "\u{931}"],
  ["ज", "\u{95b}"],
  ["न", "\u{929}"],
  ["क", "\u{958}"],
  ["0", "०"],
  ["1", "१"],
  ["2", "२"],
  ["3", "३"],
  ["4", "४"],
  ["5", "५"],
  ["6", "६"],
  ["7", "७"],
  ["8", "८"],
  ["9", "९"],
  ["\u{972}", "अ\u{945}", "अ\u{200d}\u{945}", "अ\u{200c}\u{945}"],
  ["'", "\u{2019}"],
  ["\u{2018}"],  // the opening quote
  ["\u{ae7}"],   // Gujarati's 1
  ["\u{90d}"],   // a candra E
  ["\u{abc}"],   // Gujarati's nukta
  ["\u{93e}"],   // a vowel sign
  ["\u{94d}"],   // the virama
  ["\u{902}"],   // the anusvara
  ["\u{304b}"],
  ["\u{304c}", "\u{304b}\u{3099}"],
  ["\u{ac00}"],
  ["\u{ac01}", "\u{1100}\u{1161}\u{11a8}"],
]

type Letter = Int where 0 <= it < 31
type Word = List<Letter> where it.size <= 8

// Types each letter in any of its ways, with ignored characters here and there.
fn spell(word: [Letter], edit rng: random.Rng) -> Text {
  var text = "\u{200c}"
  for letter in word {
    text.add(letters[letter][rng.below(letters[letter].size)])
    while rng.below(3) == 0 {
      codes = [0x200c, 0x200d, 0x93c, 0x300, 0x345, 0x36f, 0x300 + rng.below(0x70)]
      text.push_char(Char.of(u32(codes[rng.below(codes.size)])) else panic("not a character"))
    }
  }

  text
}

test "however they're typed, a word finds just the titles that have its letters" (
  title: Word,
  other: Word,
  seed: u64,
) {
  var rng = random.new(seed)
  start = rng.below(title.size + 1)
  part = title[start..start + rng.below(title.size - start + 1)]
  expect finds(spell(part, edit rng), spell(title, edit rng))

  has_other = List.filled_by(title.size + 1, at => title[at..].first_items(other.size) == other)
  expect finds(spell(other, edit rng), spell(title, edit rng)) == has_other.has(true)
}

test "each letter finds itself, typed in any way, and no other" {
  for at, ways in letters {
    for other_at, other_ways in letters {
      for word in ways {
        for title in other_ways { expect finds(word, title) == (at == other_at) }
      }
    }
  }
}

test "just the joiners, the nukta and the accents are ignored" {
  (first, last) = each((0x2f0, 0x375), (0x900, 0x97f), (0x200b, 0x200d))
  for code in first..=last {
    between = Char.of(u32(code)) else panic("not a character")
    is_ignored = code is 0x200c | 0x200d | 0x93c | 0x300..=0x36f
    expect finds("xy", "x{between}y") == is_ignored and finds("x{between}y", "xy") == is_ignored
  }
}

test "a no-break space is ignored at either end of a word, and counts inside one" {
  expect finds("\u{a0}x\u{a0}", "xy") and finds("\u{a0}", "xy")
  expect finds("x\u{a0}y", "x\u{a0}y") and not finds("x\u{a0}y", each("xy", "x y"))
}
