// Lays out a guest's remark or whisper, and proves that none of its words is lost.
part remarks_terms

import ./layout { page_width }
import ./widths
import ./words { is_word, one_word, words_around_space }

const margin = "  | "
const row_width = page_width - margin.size

// Puts a guest's words beside their label, or in a margin below it if they'd run off the page. If a
// terminal were left to break the line, the rest could pass for somebody else's, or for the book's.
pub fn speech(label: Str, words: Str) -> Text {
  claim result.starts_with(label)
  claim result.bytes[label.size..] == " " + words.bytes
    or is_margin_of(result.bytes[label.size..], words.bytes.word_list())

  does_fit = widths.worst_case("{label} {words}") <= page_width
  "{label}{if does_fit { " {words}" } else { in_margin(words) }}"
}

fn in_margin(words: Str) -> Text {
  claim is_margin_of(result, words.bytes.word_list())

  rows = fill_rows(cut_words(words))
  var text = ""
  for at, row in rows {
    // Each row so far is a line of its own, behind the margin.
    invariant text.bytes.parts('\n') == [""] + rows[..at].map(done => "  | " + done.bytes)

    proof parts_join(text.bytes, '\n', "  | " + row.bytes)
    text.add("\n{margin}{row}")
  }

  spec lines = text.bytes.parts('\n')[1..]
  proof flat_map_same(lines, words_in_row, rows, row => row.bytes.word_list())

  text
}

// Puts as many pieces in each row as fit.
fn fill_rows(pieces: [Text]) -> List<Text> {
  proved require every piece in pieces { is_word(piece) }
  claim result.flat_map(row => row.bytes.word_list()) == bytes_of(pieces)
  claim every row in result { not row.bytes.has('\n') }

  var rows = List<Text>(), used = 0
  for at, piece in pieces {
    invariant rows.flat_map(row => row.bytes.word_list()) == bytes_of(pieces[..at])
    invariant every row in rows { not row.bytes.has('\n') }

    proof one_word(piece)
    used += 1 + widths.worst_case(piece)
    if used <= row_width and rows.pop() is some(row) {
      proof words_around_space(row, piece)
      rows.push("{row} {piece}")
    } else {
      rows.push(piece)
      used = widths.worst_case(piece)
    }
  }

  rows
}

fn cut_words(words: Str) -> List<Text> {
  claim spells(bytes_of(result), words.bytes.word_list())
  claim every piece in result { is_word(piece) }

  var pieces = List<Text>()
  for at, word in words.words().list() {
    invariant spells(bytes_of(pieces), words.bytes.word_list()[..at])

    cut = cut_to_fit(word)
    proof spells_one_more(bytes_of(pieces), words.bytes.word_list()[..at], bytes_of(cut), word)
    pieces.append(cut)
  }

  pieces
}

fn cut_to_fit(word: Str) -> List<Text> {
  proved require is_word(word)
  claim is_cut_from(bytes_of(result), word)
  claim every piece in result { is_word(piece) }

  var pieces = List<Text>(), piece = "", used = 0
  for c in word.chars {
    invariant bytes_of(pieces).join("") + piece.bytes + _rest.bytes == word.bytes
    invariant every done in pieces { is_word(done) }
    invariant every byte in piece.bytes { not byte.is_space() }
    invariant every byte in _rest.bytes { not byte.is_space() }
    invariant piece.size > 0 or (used == 0 and _rest.size > 0)
    invariant if pieces.is_empty() {
      used + width_of(_rest) == width_of(word)
    } else {
      width_of(word) > 68
    }

    if used + widths.worst_case_char(c) > row_width {
      pieces.push(replace(edit piece, ""))
      used = 0
    }

    piece.push_char(c)
    used += widths.worst_case_char(c)
  }

  pieces + [piece]
}
