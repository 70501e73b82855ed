// Lemmas about the words of a text, for the proofs that none is lost.

pub spec fn is_word(text: [u8]) -> Bool {
  text.size > 0 and every c in text { not c.is_space() }
}

pub proof fn one_word(word: [u8]) {
  require is_word(word)
  claim word.word_list() == [word]
}

pub proof fn all_are_words(text: [u8]) {
  claim every word in text.word_list() { is_word(word) }
}

pub proof fn words_around_space(left: [u8], right: [u8]) {
  decreases left.size
  claim (left + [' '] + right).word_list() == left.word_list() + right.word_list()

  whole = left + [' '] + right
  start = left.word_start(0)
  if start == left.size {
    spaces_are_skipped(left + [' '], right)
  } else {
    end = left.word_end(start + 1)
    prove whole.word_start(0) == start
    prove whole.word_end(start + 1) == end
    prove whole[start..end] == left[start..end]
    prove whole[end..] == left[end..] + [' '] + right
    words_around_space(left[end..], right)
  }
}

proof fn spaces_are_skipped(spaces: [u8], text: [u8]) {
  require every c in spaces { c.is_space() }
  claim (spaces + text).word_list() == text.word_list()

  whole = spaces + text
  start = text.word_start(0)
  prove whole.word_start(0) == spaces.size + start
  if start < text.size {
    end = text.word_end(start + 1)
    prove whole.word_end(spaces.size + start + 1) == spaces.size + end
    prove whole[spaces.size + start..spaces.size + end] == text[start..end]
    prove whole[spaces.size + end..] == text[end..]
  }
}

// Words that are joined by spaces can be read back, all together or one at a time.
pub proof fn joined_words(words: [List<u8>]) {
  require every word in words { is_word(word) }
  decreases words.size
  claim words.join(" ").word_list() == words
  claim if words.size >= 2 { words.join(" ") == words[0] + " " + words[1..].join(" ") }

  if words.last() is some(last) {
    earlier = words[..words.size - 1]
    joined_words(earlier)
    one_word(last)
    words_around_space(earlier.join(" "), last)
    if words.size >= 2 { prove words[1..][..words.size - 2] == earlier[1..] }
  }
}

pub proof fn first_word_is_cut_off(words: [List<u8>]) {
  require words.size > 0, every word in words { is_word(word) }
  claim words.join(" ").cut(' ').0 == words[0]
  claim if words.size == 1 {
    words.join(" ").cut(' ').1 is none
  } else {
    words.join(" ").cut(' ').1 == some(words[1..].join(" "))
  }

  joined_words(words)
  cut_join(words[0], ' ', words[1..].join(" "))
}
