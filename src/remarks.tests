import random
import unicode/wrapping

expect speech("<Ann>", "a".repeat(66)) == "<Ann> {"a".repeat(66)}"
expect speech("<Ann>", "{"a".repeat(65)} b cd") == "<Ann>\n  | {"a".repeat(65)} b\n  | cd"
expect speech("<Zoë>", "é".repeat(32) + "a") == "<Zoë> {"é".repeat(32)}a"
expect speech("<Zoë>", "é".repeat(33)) == "<Zoë>\n  | {"é".repeat(33)}"
expect speech("<Ann>", "é".repeat(35)) == "<Ann>\n  | {"é".repeat(34)}\n  | é"
expect speech("<Ann>", "a".repeat(70)) == "<Ann>\n  | {"a".repeat(68)}\n  | aa"

// Cuts and wraps the words in two plain passes, the second of them the library's.
fn plain_margin(words: Str) -> Text {
  var pieces = List<Text>()
  for word in words.words() {
    pieces.push("")
    for c in word.chars {
      if widths.worst_case("{pieces[pieces.size - 1]}{c}") > 68 { pieces.push("") }
      pieces[pieces.size - 1].push_char(c)
    }
  }

  rows = wrapping.at_spaces(pieces.join(" "), 68.0, piece => F64(widths.worst_case(piece)))
  rows.map(row => "\n  | {row}").join("")
}

test "the margin's rows are filled as the book's own paragraphs are" (seed: Int) {
  parts: List<Text> = ["a", " a", " not ", " |", "\u{a0}", "\u{3000}", "李", "e\u{301}", "😀"]
  var rng = random.new(seed), words = "a"
  for _ in 0..rng.below(16) {
    words.add(parts[rng.below(parts.size)].repeat(rng.below(40)))
  }

  expect in_margin(words) == plain_margin(words)
}

// The widths here owe nothing to a table. A terminal may give two columns to any character that
// takes more than a byte.
test "no character can push a remark past the edge of the page, on any terminal" {
  set_time_limit(120s)
  var too_wide = List<Text>()
  for code in 0x80..=0x10ffff {
    c = "{Char.of(u32(code)) else continue}"
    page = speech("<Ann>", "{c.repeat(34)}<Bob>").replace(c, "##")
    if page.lines().any(row => row.size > 72) { too_wide.push(code.hex(4)) }
  }

  expect too_wide.first_items(3) == []
}
