// Small pieces of English, and the layout of a page.
import unicode
import unicode/wrapping

const page_width = 72
const margin = "  | "

const small_numbers: List<Text> = [
  "no", "one", "two", "three", "four", "five", "six", "seven", "eight", "nine", "ten",
]

// Returns "Ann", "Ann and Bob" or "Ann, Bob and Cy".
pub fn list(items: [Text]) -> Text {
  if items.size < 2 { return items.join("") }
  "{items[..items.size - 1].join(", ")} and {items[items.size - 1]}"
}

// Returns "no bags", "one bag" or "12 bags".
pub fn count(n: Int, noun: Str) -> Text {
  number = small_numbers.get(n) else "{n}"
  "{number} {noun}{if n == 1 { "" } else { "s" }}"
}

pub fn bags(n: Int) -> Text { count(n, "bag") }

pub fn signed(n: Int) -> Text {
  if n > 0 { "+{n}" } else { "{n}" }
}

// Starts one of the book's own phrases with a capital letter.
pub fn capital(phrase: Str) -> Text { "{phrase[..1].upper_ascii()}{phrase[1..]}" }

// Wraps `text` to the page after a blank line. Later lines are indented to clear the label.
pub fn paragraph(text: Str, label: Str = "") -> Text {
  width = F64(page_width - label.size)
  lines = wrapping.at_spaces(text, width, word => F64(unicode.display_width(word)))
  "\n{label}{lines.join("\n{" ".repeat(label.size)}")}"
}

// Puts a guest's words beside their label, or in a margin below it if they'd run off the page. If a
// terminal were left to break the line, the rest could pass for somebody else's, or for the book's.
pub fn speech(label: Str, words: Str) -> Text {
  claim result.starts_with(label)

  "{label}{if most_columns("{label} {words}") <= page_width { " {words}" } else { in_margin(words) }}"
}

fn in_margin(words: Str) -> Text {
  width = page_width - margin.size
  pieces = words.words().list().flat_map(word => cut_to_fit(word, width))
  rows = wrapping.at_spaces(pieces.join(" "), F64(width), piece => F64(most_columns(piece)))
  rows.map(row => "\n{margin}{row}").join("")
}

fn cut_to_fit(word: Str, width: Int) -> List<Text> {
  var pieces = List<Text>(), piece = "", used = 0
  for c in word.chars {
    if used + columns_for(c) > width {
      pieces.push(replace(edit piece, ""))
      used = 0
    }

    piece.push_char(c)
    used += columns_for(c)
  }

  pieces + [piece]
}

fn most_columns(text: Str) -> Int { text.char_list().sum(columns_for) }

// Terminals differ on which characters take no room, so none is counted as free.
fn columns_for(c: Char) -> Int { max(unicode.char_width(c), 1) }

pub fn heading(left: Str, right: Str = "") -> Text {
  title = "{left.pad_end(page_width - right.size)}{right}"
  "\n{"=".repeat(page_width)}\n{title.trim_end()}"
}

// Lines up columns after a blank line, and indents them.
pub fn columns(rows: [List<Text>], alignments: [unicode.Align]) -> Text {
  unicode.format_table(rows, alignments).lines().map(line => "\n    {line.trim_end()}").join("")
}
