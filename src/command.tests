import random
import unicode

expect tidy("  say \t hello   there ") == "say hello there"
expect tidy(each("say \u{1b}[2J", "say a\u{8}b", "say \u{202e}olleh")) is none
expect tidy([0xff, 0xfe]) is none

expect parse("SAY Trust Me") == :say("Trust Me")
expect parse(each("forward", "F", "push forwards")) == :choose(:forward)
expect parse(each("backward", "b", "Push back")) == :choose(:backward)
expect parse(each("hug", "h")) == :choose(:hug)
expect parse(each("promise f", "promise to push forward")) == :promise(:forward)
expect parse("whisper Bob you first") == :whisper("Bob", "you first")
expect parse("start") == :start(none) and parse("start 5") == :start(5)
expect parse(each("help", "?")) == :help and parse("? me") is none
expect parse(each("answers", "ANSWERS")) == :answers and parse("answers please") is none
expect parse(each("working", "WORKING")) == :working and parse("working hard") is none
expect parse(each("scores", "SCORES")) == :scores and parse("scores please") is none
expect requested_move(each("push backward!", "Back, please.", "back,please")) == :backward
expect requested_move(each("don't hug, push backward!", "hello", "for.ward", "?")) is none
expect parse(each("start again", "promise", "promise the moon", "whisper Bob")) is none
expect parse(each("push", "forward march", "say", "hello", "quit pushing")) is none

expect parse(each("accuse Cy forward", "ACCUSE Cy F", "accuse Cy push forwards"))
  == :accuse(TypedAccusation { name: "Cy", move: :forward, exercise: none })

expect parse(each("accuse in back in 3", "accuse in Push Backward IN 3"))
  == :accuse(TypedAccusation { name: "in", move: :backward, exercise: 3 })

test "a malformed accusation isn't a command, and is told apart from other mistakes" {
  line = each(
    "accuse",
    "accuse Cy",
    "accuse hug",
    "accuse Cy lying",
    "accuse Cy in 3",
    "accuse Cy h 3",
    "accuse Cy h in",
    "accuse Cy h in x",
    "accuse Cy h in 3 in 4",
  )
  expect parse(line) is none and mistake_in(line) == :bad_accusation
}

expect mistake_in(each("say", "WHISPER", "promise", "push", "rejoin")) == :unfinished
expect mistake_in(each("Ann", "accused", "whisper Bob", "push Bob", "look out")) == :unknown

expect parse_name(each("Maureen", "Zoë", "O'Hara", "Mary-Jane", "R2D2", "Abcdefghijklmnop"))
  is not none

expect parse_name(each("राम", "முருகன்", "สมศักดิ์", "Ọ̀ṣun")) is not none
expect parse_name(each("", "Big Ron", "Ann:", "7", "-", "Abcdefghijklmnopq", "Ann\u{3164}")) is none
expect is_same_name("ZOË", "zoë")

test "a name may have any visible letter or accent in it, but has to start with a letter" {
  for code in 0x80..=0x10ffff {
    c = Char.of(u32(code)) else continue
    kind = unicode.category(c).label
    is_visible = not unicode.is_default_ignorable(c)
    is_letter = kind.starts_with("L") and is_visible
    is_accent = (kind == "Mn" or kind == "Mc") and is_visible
    expect (parse_name("{c}a") is not none) == is_letter
    expect (parse_name("a{c}") is not none) == (is_letter or is_accent)
  }
}

// Returns every phrase of up to `most` of these words.
fn phrases(vocabulary: [Text], most: Int) -> List<List<Text>> {
  if most == 0 { return [[]] }
  shorter = phrases(vocabulary, most - 1)
  [List<Text>()] + vocabulary.flat_map(word => shorter.map(rest => [copy word] + rest))
}

// Writes a phrase in any case, with any marks around its words.
fn scrawl(phrase: [Text], edit rng: random.Rng) -> Text {
  marks: List<Text> = ["", "", "", ".", ",", "!", "?", "?!", "...", " ! "]
  var text = ""
  for word in phrase {
    text.add(" {marks[rng.below(marks.size)]}")
    for c in word.chars {
      text.add(if rng.chance(0.3) { "{c}".upper_ascii() } else { "{c}" })
    }

    text.add(marks[rng.below(marks.size)])
  }

  tidy(text) else panic("it's all printable")
}

test "a whisper asks for a move just when, but for a please, typing it would choose that move" {
  vocabulary: List<Text> = [
    "please", "push", "forward", "forwards", "f", "backward", "backwards", "back", "b", "hug", "h",
    "not", "don't", "to", "hug;", "pleaseb",
  ]
  var requests = Map<List<Text>, Move>(), rng = random.new(1)
  please: List<Text> = ["please"]
  for phrase in phrases(vocabulary, 4) {
    some(:choose(move)) = parse(phrase.join(" ")) else continue
    for polite in [phrase, please + phrase, phrase + please, please + phrase + please] {
      requests[polite] = move
    }
  }

  expect requests.size == 9 * 2 * 4
  var misheard = List<Text>()
  for phrase in phrases(vocabulary, 4) {
    for words in [phrase.join(" "), scrawl(phrase, edit rng)] {
      if requested_move(words) != requests.get(phrase) { misheard.push(words) }
    }
  }

  expect misheard.first_items(3) == []
}
