// Lemmas about the words of a text, for the proofs that none is lost.

pub spec fn is_word(text: [u8]) -> Bool {
  text.size > 0 and every c in text { not c.is_space() }
}

pub proof fn one_word(word: [u8]) {
  require is_word(word)
  claim word.word_list() == [word]
}

pub proof fn all_are_words(text: [u8]) {
  claim every word in text.word_list() { is_word(word) }
}

pub proof fn words_around_space(left: [u8], right: [u8]) {
  decreases left.size
  claim (left + [' '] + right).word_list() == left.word_list() + right.word_list()

  whole = left + [' '] + right
  start = left.word_start(0)
  if start == left.size {
    spaces_are_skipped(left + [' '], right)
  } else {
    end = left.word_end(start + 1)
    prove whole.word_start(0) == start
    prove whole.word_end(start + 1) == end
    prove whole[start..end] == left[start..end]
    prove whole[end..] == left[end..] + [' '] + right
    words_around_space(left[end..], right)
  }
}

proof fn spaces_are_skipped(spaces: [u8], text: [u8]) {
  require every c in spaces { c.is_space() }
  claim (spaces + text).word_list() == text.word_list()

  whole = spaces + text
  start = text.word_start(0)
  prove whole.word_start(0) == spaces.size + start
  if start < text.size {
    end = text.word_end(start + 1)
    prove whole.word_end(spaces.size + start + 1) == spaces.size + end
    prove whole[spaces.size + start..spaces.size + end] == text[start..end]
    prove whole[spaces.size + end..] == text[end..]
  }
}
