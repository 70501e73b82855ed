// Lemmas about the words of a text, for the proofs that none is lost.

pub spec fn is_word(text: [u8]) -> Bool {
  text.size > 0 and every c in text { not c.is_space() }
}

pub proof fn one_word(word: [u8]) {
  require is_word(word)
  claim word.word_list() == [word]
}

pub proof fn words_around_space(left: [u8], right: [u8]) {
  decreases left.size
  claim (left + [' '] + right).word_list() == left.word_list() + right.word_list()

  start = left.word_start(0)
  if start < left.size {
    end = left.word_end(start + 1)
    words_around_space(left[end..], right)
  }
}

pub proof fn first_word_is_cut_off(words: [List<u8>]) {
  require words.size > 0, every word in words { is_word(word) }
  claim words.join(" ").cut(' ').0 == words[0]
  claim if words.size == 1 {
    words.join(" ").cut(' ').1 is none
  } else {
    words.join(" ").cut(' ').1 == some(words[1..].join(" "))
  }
}
