// Small pieces of English, and the layout of a page.
part prose_terms

import unicode
import unicode/wrapping
import ./words { is_word, one_word, words_around_space }

const page_width = 72
const terminal_width = 80
const margin = "  | "
const row_width = page_width - margin.size

const small_numbers: List<Text> = [
  "no", "one", "two", "three", "four", "five", "six", "seven", "eight", "nine", "ten",
]

// Returns "Ann", "Ann and Bob" or "Ann, Bob and Cy".
pub fn list(items: [Text]) -> Text {
  if items.size < 2 { return items.join("") }
  "{items[..items.size - 1].join(", ")} and {items[items.size - 1]}"
}

// Returns "no bags", "one bag" or "12 bags".
pub fn count(n: Int, noun: Str) -> Text {
  number = small_numbers.get(n) else "{n}"
  "{number} {noun}{if n == 1 { "" } else { "s" }}"
}

pub fn bags(n: Int) -> Text { count(n, "bag") }

pub fn signed(n: Int) -> Text {
  if n > 0 { "+{n}" } else { "{n}" }
}

// Starts one of the book's own phrases with a capital letter.
pub fn capital(phrase: Str) -> Text { "{phrase[..1].upper_ascii()}{phrase[1..]}" }

// Wraps `text` to the page after a blank line. Later lines are indented to clear the label.
pub fn paragraph(text: Str, label: Str = "") -> Text {
  width = F64(page_width - label.size)
  lines = wrapping.at_spaces(text, width, word => F64(unicode.display_width(word)))
  "\n{label}{lines.join("\n{" ".repeat(label.size)}")}"
}

// Keeps a sentence on one line, unless its names are so wide that a terminal would break it.
pub fn sentence(text: Str, indent: Str = "") -> Text {
  width = F64(terminal_width - indent.size)
  lines = wrapping.at_spaces(text, width, word => F64(usual_columns(word)))
  "{indent}{lines.join("\n{indent}")}"
}

// Terminals differ on which characters take no room, so none is counted as free.
fn usual_columns(text: Str) -> Int { text.char_list().sum(c => max(unicode.char_width(c), 1)) }

// Puts a guest's words beside their label, or in a margin below it if they'd run off the page. If a
// terminal were left to break the line, the rest could pass for somebody else's, or for the book's.
pub fn speech(label: Str, words: Str) -> Text {
  claim result.starts_with(label)
  claim result.bytes[label.size..] == " " + words.bytes
    or is_margin_of(result.bytes[label.size..], words.bytes.word_list())

  "{label}{if most_columns("{label} {words}") <= page_width { " {words}" } else { in_margin(words) }}"
}

fn in_margin(words: Str) -> Text {
  claim is_margin_of(result, words.bytes.word_list())

  rows = fill_rows(cut_words(words))
  var text = ""
  for at, row in rows {
    // Each row so far is a line of its own, behind the margin.
    invariant text.bytes.parts('\n') == [""] + rows[..at].map(done => "  | " + done.bytes)

    proof parts_join(text.bytes, '\n', "  | " + row.bytes)
    text.add("\n{margin}{row}")
  }

  spec lines = text.bytes.parts('\n')[1..]
  proof flat_map_same(lines, words_in_row, rows, row => row.bytes.word_list())

  text
}

// Puts as many pieces in each row as fit.
fn fill_rows(pieces: [Text]) -> List<Text> {
  proved require every piece in pieces { is_word(piece) }
  claim result.flat_map(row => row.bytes.word_list()) == bytes_of(pieces)
  claim every row in result { not row.bytes.has('\n') }

  var rows = List<Text>(), used = 0
  for at, piece in pieces {
    invariant rows.flat_map(row => row.bytes.word_list()) == bytes_of(pieces[..at])
    invariant every row in rows { not row.bytes.has('\n') }

    proof one_word(piece)
    used += 1 + most_columns(piece)
    if used <= row_width and rows.pop() is some(row) {
      proof words_around_space(row, piece)
      rows.push("{row} {piece}")
    } else {
      rows.push(piece)
      used = most_columns(piece)
    }
  }

  rows
}

fn cut_words(words: Str) -> List<Text> {
  claim spells(bytes_of(result), words.bytes.word_list())
  claim every piece in result { is_word(piece) }

  var pieces = List<Text>()
  for at, word in words.words().list() {
    invariant spells(bytes_of(pieces), words.bytes.word_list()[..at])

    cut = cut_to_fit(word)
    proof spells_one_more(bytes_of(pieces), words.bytes.word_list()[..at], bytes_of(cut), word)
    pieces.append(cut)
  }

  pieces
}

fn cut_to_fit(word: Str) -> List<Text> {
  proved require is_word(word)
  claim is_cut_from(bytes_of(result), word)
  claim every piece in result { is_word(piece) }

  var pieces = List<Text>(), piece = "", used = 0
  for c in word.chars {
    invariant bytes_of(pieces).join("") + piece.bytes + _rest.bytes == word.bytes
    invariant every done in pieces { is_word(done) }
    invariant every byte in piece.bytes { not byte.is_space() }
    invariant every byte in _rest.bytes { not byte.is_space() }
    invariant piece.size > 0 or (used == 0 and _rest.size > 0)
    invariant if pieces.is_empty() {
      used + width_of(_rest) == width_of(word)
    } else {
      width_of(word) > 68
    }

    if used + columns_for(c) > row_width {
      pieces.push(replace(edit piece, ""))
      used = 0
    }

    piece.push_char(c)
    used += columns_for(c)
  }

  pieces + [piece]
}

fn most_columns(text: Str) -> Int { text.char_list().sum(columns_for) }

// Terminals disagree about everything outside ASCII, and a guest could use that to forge a row.
fn columns_for(c: Char) -> Int {
  if c.utf8_size() == 1 { 1 } else { 2 }
}

pub fn heading(left: Str, right: Str = "") -> Text {
  title = "{left.pad_end(page_width - right.size)}{right}"
  "\n{"=".repeat(page_width)}\n{title.trim_end()}"
}

// Lines up columns after a blank line, and indents them.
pub fn columns(rows: [List<Text>], alignments: [unicode.Align]) -> Text {
  unicode.format_table(rows, alignments).lines().map(line => "\n    {line.trim_end()}").join("")
}
