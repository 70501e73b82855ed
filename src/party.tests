// These tests type lines at a party, and read what each guest is told.

import tasks
import unicode
import ./party_tests/evening { Evening, friends, gather, rob }
import ./party_tests/mystery { four_accusations, mystery, play_until, seven_accusations }
import ./reading { public_part, rejoin_line, reprint_of, rows_in }

// These let the tests in other files see the secrets, and load the dice.
pub fn heist_of(party: Party) -> Heist? { party.heist }

pub fn reseed(edit party: Party, seed: Int) { party.rng = random.new(seed) }

const not_there_yet = "The answers are at the back of the book, and we have not got there yet."

// Bob is cut off in the last round, and comes back. Returns what `answers` should send.
fn Evening.bob_misses_midnight(edit self) -> Text {
  for _ in 0..9 { @everybody_types("hug") }
  @types("Ann", "forward")
  @types("Cy", "hug")
  @leaves("Bob")
  @arrive("Bob", "Bob")
  reprint_of(@page("Ann"))
}

test "the answers are refused in private until a game has reached midnight" {
  var evening = gather(3)
  expect evening.asks("Ann", "answers") == "{not_there_yet}\n"
  evening.types("Ann", "start")
  for _ in 0..10 {
    expect evening.asks("Ann", "answers") == "{not_there_yet}\n"
    evening.everybody_types("hug")
  }
}

test "a robber who was cut off at midnight reads the pages that the others got" {
  var evening = rob(3)
  reprint = evening.bob_misses_midnight()
  expect reprint.contains("\nANSWERS\n") and reprint.contains("teacher's comment")
  expect evening.asks("Bob", "ANSWERS") == reprint
}

test "anybody may read the answers during a later game, which goes on as it was" {
  var evening = rob(3)
  reprint = evening.bob_misses_midnight()
  evening.types("Ann", "start")
  for _ in 0..2 { evening.everybody_types("hug") }
  evening.types("Bob", "forward")
  deadline = evening.deadline()
  _ = tasks.sleep(5s)
  expect evening.asks("Bob", "answers") == reprint
  expect evening.deadline() == deadline

  evening.arrive("Di", "Di")
  expect evening.asks("Di", "answers") == reprint
  for name in ["Ann", "Cy"] { evening.types(name, "hug") }
  expect evening.reads("Bob").contains("The door turns one place forward")
}

test "only the latest game to reach midnight is kept, and not one that was replaced" {
  var evening = rob(3)
  first = evening.bob_misses_midnight()
  evening.types("Ann", "start")
  for _ in 0..each(2, 9) { evening.everybody_types("hug") }
  evening.arrive("Di", "Di")
  for name in ["Ann", "Bob", "Cy"] { evening.leaves(name) }
  evening.types("Di", "start")
  expect evening.asks("Di", "answers") == first

  for _ in 0..10 { evening.types("Di", "hug") }
  third = reprint_of(evening.page("Di"))
  expect third != first and evening.asks("Di", "answers") == third
}

test "a game that ran to midnight with nobody connected has its answers kept" {
  var evening = rob(3)
  evening.everybody_types("forward")
  for name in ["Ann", "Bob", "Cy"] { evening.leaves(name) }
  evening.wait_until_midnight()
  evening.arrive("Di", "Di")
  evening.types("Di", "answers")
  expect evening.reads("Di").contains("Ann F . . . . . . . . .")
}

test "answers is in the help, and isn't a name" {
  var evening = rob(3)
  if each(false, true) { _ = evening.bob_misses_midnight() }
  expect evening.asks("Ann", "help").contains("\n  answers  ")
  evening.arrive("stranger", "answers")
  expect evening.reads("stranger") == book.refusal(:name_first)
}

test "once a game has ended, whoever gives a name or rejoins is told to type answers" {
  hint = "Type answers to see how the last game ended."
  has_one_ended = each(false, true)
  var evening = gather(3)
  if has_one_ended {
    evening.types("Ann", "start")
    _ = evening.bob_misses_midnight()
    expect evening.reads("Bob").ends_with(hint)
  }

  evening.skip()
  evening.types("Ann", "start")
  line = each("Di", rejoin_line(evening.page("Ann")))
  evening.arrive("phone", line)
  expect evening.reads("phone").count(hint) == Int(has_one_ended)
  expect not evening.reads("Bob").contains(hint)
}

test "the scores are refused in private until a game starts, are in the help, and aren't a name" {
  var evening = gather(3)
  evening.expect_refusal("Ann", "scores", :no_scores_yet)
  expect evening.asks("Ann", "help").contains("\n  scores  ")
  evening.arrive("stranger", "Scores")
  expect evening.reads("stranger") == book.refusal(:name_first)

  evening.types("Ann", "start")
  expect evening.scores("Ann") == ["Ann 1 0 0 0", "Bob 1 0 0 0", "Cy 1 0 0 0"]
}

test "the scores take in the game that's being played, which goes on as it was" {
  var evening = mystery()
  play_until(edit evening, 7)
  deadline = evening.deadline()
  _ = tasks.sleep(5s)
  expect evening.asks("Cy", "SCORES") == """

    {"=".repeat(72)}
    THE EVENING SO FAR

             games  wins  bags  marks
        Bob      1     0     4      0
        Ann      1     0     2      0
        Cy       1     0     0      0

    This game's wins and marks will be added at midnight.

    """

  expect evening.game().hand(each(0, 1, 2)).choice is none
  expect evening.deadline() == deadline
}

test "until midnight the scores mark no accusation, and a watcher's row goes if they do" {
  var evening = seven_accusations()
  robbers: List<Text> = ["Ann 1 0 4 0", "Bob 1 0 4 0", "Cy 1 0 0 0"]
  expect evening.scores("Di") == robbers + ["Di 0 0 0 0"]

  evening.leaves("Di")
  evening.arrive("Di", "Di")
  evening.leaves("Cy")
  expect evening.scores("Di") == robbers
}

test "a shared win counts in full, and a row keeps its first spelling" {
  var evening = mystery()
  play_until(edit evening, 11)
  expect evening.scores("Cy") == ["Ann 1 1 4 0", "Bob 1 1 4 0", "Cy 1 0 0 0"]
  expect not evening.asks("Cy", "scores").contains("midnight")

  evening.leaves("Bob")
  evening.arrive("BOB", "BOB")
  evening.types("BOB", "start")
  expect evening.scores("BOB") == ["Ann 2 1 4 0", "Bob 2 1 4 0", "Cy 2 0 0 0"]
  for _ in 0..10 { evening.everybody_types("hug") }
  expect evening.scores("BOB").count(row => row.starts_with("Bob 2 ")) == 1
}

const first_scores: List<Text> = ["Ann 1 1 4 2", "Bob 1 0 4 -1", "Di 0 0 0 9", "Cy 1 0 0 3"]

test "wins and marks join the scores at midnight, and stay when a watcher leaves" {
  var evening = seven_accusations()
  play_until(edit evening, 11)
  expect evening.scores("Di") == first_scores
  evening.types("Ann", "answers")
  expect evening.scores("Ann") == first_scores
  evening.leaves("Di")
  expect evening.scores("Ann") == first_scores
}

// After the mystery, Di leaves. Returns the next game in its third exercise, with Cy at the gap.
fn second_game() -> Evening {
  for seed in 0..100 {
    var evening = seven_accusations()
    play_until(edit evening, 11)
    evening.leaves("Di")
    reseed(edit evening.party, seed)
    evening.types("Ann", "start")
    for _ in 0..2 { evening.everybody_types("hug") }
    if evening.game().board.names[0] == "Cy" { return evening }
  }

  panic("no seed seats them like that")
}

test "a second game is added to the first, as it's played and at midnight" {
  var evening = second_game()
  expect evening.scores("Bob") == ["Ann 2 1 4 2", "Bob 2 0 4 -1", "Cy 2 0 2 3", "Di 0 0 0 9"]
  for _ in 0..8 { evening.everybody_types("hug") }
  expect evening.scores("Bob") == ["Cy 2 1 4 3", "Ann 2 1 4 2", "Bob 2 0 4 -1", "Di 0 0 0 9"]
}

test "a game that's replaced drops out of the scores, and stand-ins have rows" {
  var evening = second_game()
  for name in ["Ann", "Bob", "Cy"] { evening.leaves(name) }
  evening.arrive("Ed", "Ed")
  evening.types("Ed", "start")
  seated = evening.game().board.names.sorted()
  expect seated.size == 3 and seated.has("Ed")
  expect evening.scores("Ed") == first_scores + seated.map(name => "{name} 1 0 0 0")
}

test "a replaced game or a struck-out accusation doesn't fix a spelling" {
  var evening = mystery()
  play_until(edit evening, 2)
  evening.arrive("DI", "DI")
  evening.types("DI", "accuse Cy forward")
  for name in ["Ann", "Bob", "Cy", "DI"] { evening.leaves(name) }
  evening.arrive("Di", "Di")
  evening.types("Di", "start")
  expect evening.scores("Di").has("Di 1 0 0 0")

  evening.leaves("Di")
  for name in ["cy", "BOB", "ann"] { evening.arrive(name, name) }
  evening.types("cy", "start")
  expect evening.scores("cy") == ["ann 1 0 0 0", "BOB 1 0 0 0", "cy 1 0 0 0"]
}

test "a game that ran to midnight with nobody connected is in the scores" {
  var evening = mystery()
  for name in ["Ann", "Bob", "Cy"] { evening.leaves(name) }
  evening.wait_until_midnight()
  evening.arrive("Di", "Di")
  expect evening.scores("Di") == ["Ann 1 1 4 0", "Bob 1 0 0 0", "Cy 1 0 0 0"]
}

// Watchers arrive, last name first, and each rightly accuses Cy of the mystery's first push.
fn Evening.watchers_accuse(edit self, names: [Text]) {
  for name in names.reversed() {
    @arrive(name, name)
    @types(name, "accuse Cy forward in 1")
  }
}

test "the scores show twenty rows, and say how many more there are" {
  (watchers, more) = each((17, ""), (18, "is one more name,"), (22, "are five more names,"))
  names = List.filled_by(watchers, at => "W{(at + 1).zero_pad(2)}")
  var evening = mystery()
  play_until(edit evening, 2)
  evening.watchers_accuse(names)
  expect evening.asks("Cy", "scores").contains(more)
  play_until(edit evening, 11)

  page = evening.asks("Cy", "scores")
  var rows: List<Text> = ["Ann 1 1 4 0", "Bob 1 1 4 0"]
  for name in names { rows.push("{name} 0 0 0 3") }
  expect rows_in(page) == (rows + ["Cy 1 0 0 0"])[..20]
  expect page.contains(more) and page.contains(" more ") == (watchers > 17)
}

test "the scores fit in 80 columns, even with the widest names" {
  letter = each("W", "李")
  var evening = mystery()
  play_until(edit evening, 10)
  evening.watchers_accuse(List.filled_by(20, at => "{letter.repeat(15)}{Char(u8('a' + at))}"))
  expect evening.asks("Cy", "scores").lines().all(line => unicode.display_width(line) <= 80)
}
