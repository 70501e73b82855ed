// Reads the lines that players type.
import unicode
import ./door { Move }
import ./words { first_word_is_cut_off }

pub const max_name_length = 16
const spaces_and_marks = ascii_set(" .,!?")

// An accusation as it was typed. Without an exercise, it's about the one last played.
pub data TypedAccusation { name: Text, move: Move, exercise: Int? }

pub type Command =
  | say(Text)
  | whisper(name: Text, words: Text)
  | start(compartments: Int?)
  | choose(Move)
  | promise(Move)
  | accuse(TypedAccusation)
  | rejoin(ticket: Text)
  | look
  | working
  | answers
  | scores
  | help
  | quit

// The words that a command can begin with, unless it's a bare move. `parse` and `mistake_in` both
// go by this list, so a new command's word can't be taken as a guest's name.
type Verb =
  | say
  | whisper
  | promise
  | push
  | accuse
  | start
  | rejoin
  | look
  | working
  | answers
  | scores
  | help
  | quit

// What's wrong with a line that isn't a command.
pub type Mistake = unfinished | bad_accusation | unknown

// Returns the line with single spaces between its words, or none if it isn't safe to show to other
// players. With a control character, a remark could pass for someone else's, or for the book's.
pub fn tidy(line: [u8]) -> Text? {
  claim if result is some(text) {
    every c in text.chars { not c.is_unsafe_to_print() }
  }

  spec spaced = line.word_list().join(" ")
  claim if result is some(text) {
    text.bytes == spaced
  } else {
    line.utf8() is none
      or (spaced.utf8() is some(text) and any c in text.chars { c.is_unsafe_to_print() })
  }

  text = (try line.utf8()).words().list().join(" ")
  if text.char_list().any(c => c.is_unsafe_to_print()) { none } else { text }
}

// Chat needs `say`, so that a mistyped secret is never read out to the party.
pub fn parse(line: Str) -> Command? {
  spec parts = line.bytes.cut(' ')
  claim (result is some(:say(_))) == (parts.0.lower_ascii() == "say" and parts.1 is not none)
  claim if result is some(:say(words)) { parts.1 == some(words.bytes) }
  claim (result is some(:whisper(_, _)))
    == (parts.0.lower_ascii() == "whisper"
      and parts.1 is some(more)
      and more.cut(' ').1 is not none)
  claim if result is some(:whisper(name, words)) {
    parts.1 is some(more) and more.cut(' ').0 == name.bytes and more.cut(' ').1 == some(words.bytes)
  }

  if parse_move(line) is some(move) { return :choose(move) }
  if line == "?" { return :help }
  (first, rest) = line.cut(' ')
  match (try parse_verb(first), rest) {
    (:say, some(words)) => :say(words)
    (:whisper, some(addressed)) => {
      (name, words) = addressed.cut(' ')
      :whisper(name, try words)
    }
    (:promise, some(words)) => :promise(try parse_move(words.trim_prefix("to ")))
    (:accuse, some(words)) => :accuse(try parse_accusation(words))
    (:start, none) => :start(none)
    (:start, some(number)) => :start(try number.to_int())
    (:rejoin, some(ticket)) => :rejoin(ticket)
    (:look, none) => :look
    (:working, none) => :working
    (:answers, none) => :answers
    (:scores, none) => :scores
    (:help, none) => :help
    (:quit, none) => :quit
    else => none
  }
}

// This is for a line that `parse` couldn't read.
pub fn mistake_in(line: Str) -> Mistake {
  (first, rest) = line.cut(' ')
  verb = parse_verb(first) else return :unknown
  if verb is :accuse { :bad_accusation } else if rest is none { :unfinished } else { :unknown }
}

fn parse_verb(word: Str) -> Verb? { Verb.from_name(word.lower_ascii()) }

// Reads "NAME MOVE" or "NAME MOVE in 3".
fn parse_accusation(words: Str) -> TypedAccusation? {
  (name, rest) = words.cut(' ')
  deed = (try rest).lower_ascii()
  (move, number) = deed.cut_text(" in ")
  exercise = if number is some(digits) { some(try digits.to_int()) } else { none }
  TypedAccusation { name, move: try parse_move(move), exercise }
}

// What a guest means by the bytes that they typed.
pub spec fn meaning(typed: [u8]) -> Command? { parse(try tidy(typed)) }

// A readable line is a remark or a whisper just when it begins like one, and then that has all the
// rest of the words that were typed.
pub proof fn chat_is_read_whole(typed: [u8]) {
  require tidy(typed) is not none

  spec all = typed.word_list()
  claim (meaning(typed) is some(:say(_))) == (all.size >= 2 and all[0].lower_ascii() == "say")
  claim if meaning(typed) is some(:say(words)) { words.bytes.word_list() == all[1..] }
  claim (meaning(typed) is some(:whisper(_, _)))
    == (all.size >= 3 and all[0].lower_ascii() == "whisper")
  claim if meaning(typed) is some(:whisper(name, words)) {
    name.bytes == all[1] and words.bytes.word_list() == all[2..]
  }

  if all.size >= 1 { first_word_is_cut_off(all) }
  if all.size >= 2 { first_word_is_cut_off(all[1..]) }
}

// Returns none unless a whisper is nothing but a move, give or take a please and punctuation.
pub fn requested_move(words: Str) -> Move? {
  bare = words.split_in(spaces_and_marks).filter(word => not word.is_empty()).join(" ")
  parse_move(bare.lower_ascii().trim_prefix("please ").trim_suffix(" please"))
}

fn parse_move(words: Str) -> Move? {
  match words.lower_ascii().trim_prefix("push ") {
    "forward" | "forwards" | "f" => :forward
    "backward" | "backwards" | "back" | "b" => :backward
    "hug" | "h" => :hug
    else => none
  }
}

// A name is one word, so it can't be made to look like a remark.
pub fn parse_name(line: Str) -> Text? {
  name = unicode.nfc(line)
  chars = name.char_list()
  is_name = chars.size <= max_name_length
    and is_visible_letter(try chars.first())
    and chars.all(
      c => is_visible_letter(c) or is_visible_mark(c) or c.is_digit() or c is '-' | '\''
    )
  if is_name { name } else { none }
}

fn is_visible_letter(c: Char) -> Bool {
  unicode.is_letter(c) and not unicode.is_default_ignorable(c)
}

// In many scripts, a vowel sign or an accent is a character of its own.
fn is_visible_mark(c: Char) -> Bool {
  unicode.category(c) is :nonspacing_mark | :spacing_mark and not unicode.is_default_ignorable(c)
}

pub fn is_same_name(a: Str, b: Str) -> Bool { unicode.name_key(a) == unicode.name_key(b) }
