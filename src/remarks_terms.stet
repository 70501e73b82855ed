// The terms that say when a guest's words have been laid out whole.
part of remarks

// `text` is rows, each on a new line and behind the margin, and all that they hold is `words`.
pub spec fn is_margin_of(text: [u8], words: [List<u8>]) -> Bool {
  lines = text.parts('\n')
  lines[0].is_empty()
    and (every line in lines[1..] { line.starts_with("  | ") })
    and spells(lines[1..].flat_map(words_in_row), words)
}

spec fn words_in_row(line: [u8]) -> List<List<u8>> {
  (line.strip_prefix("  | ") else line).word_list()
}

// The pieces are the words, in order. Only a word that's wider than a row may be in several.
spec fn spells(pieces: [List<u8>], words: [List<u8>]) -> Bool {
  decreases words.size

  word = words.last() else return pieces.is_empty()
  any at in 0..pieces.size {
    is_cut_from(pieces[at..], word) and spells(pieces[..at], words[..words.size - 1])
  }
}

spec fn is_cut_from(pieces: [List<u8>], word: [u8]) -> Bool {
  pieces.join("") == word
    and (pieces.size == 1 or (word.utf8() is some(text) and width_of(text) > 68))
}

spec fn width_of(text: Str) -> Int { text.chars.remaining().sum(widths.worst_case_char) }

spec fn bytes_of(texts: [Text]) -> [List<u8>] { texts.map(text => text.bytes) }

proof fn spells_one_more(pieces: [List<u8>], words: [List<u8>], cut: [List<u8>], word: [u8]) {
  require spells(pieces, words), is_cut_from(cut, word), word.size > 0
  claim spells(pieces + cut, words + [word])

  prove (pieces + cut)[pieces.size..] == cut and (pieces + cut)[..pieces.size] == pieces
}
