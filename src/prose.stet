// Small pieces of English, and the layout of a page.
import unicode
import unicode/wrapping

const page_width = 72

const small_numbers: List<Text> = [
  "no", "one", "two", "three", "four", "five", "six", "seven", "eight", "nine", "ten",
]

// Returns "Ann", "Ann and Bob" or "Ann, Bob and Cy".
pub fn list(items: [Text]) -> Text {
  if items.size < 2 { return items.join("") }
  "{items[..items.size - 1].join(", ")} and {items[items.size - 1]}"
}

// Returns "no bags", "one bag" or "12 bags".
pub fn count(n: Int, noun: Str) -> Text {
  number = small_numbers.get(n) else "{n}"
  "{number} {noun}{if n == 1 { "" } else { "s" }}"
}

pub fn bags(n: Int) -> Text { count(n, "bag") }

pub fn signed(n: Int) -> Text {
  if n > 0 { "+{n}" } else { "{n}" }
}

// Starts one of the book's own phrases with a capital letter.
pub fn capital(phrase: Str) -> Text { "{phrase[..1].upper_ascii()}{phrase[1..]}" }

// Wraps `text` to the page after a blank line. Later lines are indented to clear the label.
pub fn paragraph(text: Str, label: Str = "") -> Text {
  width = F64(page_width - label.size)
  lines = wrapping.at_spaces(text, width, word => F64(unicode.display_width(word)))
  "\n{label}{lines.join("\n{" ".repeat(label.size)}")}"
}

pub fn heading(left: Str, right: Str = "") -> Text {
  title = "{left.pad_end(page_width - right.size)}{right}"
  "\n{"=".repeat(page_width)}\n{title.trim_end()}"
}

// Lines up columns after a blank line, and indents them.
pub fn columns(rows: [List<Text>], alignments: [unicode.Align]) -> Text {
  unicode.format_table(rows, alignments).lines().map(line => "\n    {line.trim_end()}").join("")
}
