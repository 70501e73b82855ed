// These tests type lines at a party, and read what each guest is told.

import tasks
import unicode
import ./party_tests/evening { Evening, friends, gather, rob }
import ./party_tests/mystery { four_accusations, mystery, play_until, seven_accusations }
import ./reading { public_part, rejoin_line, reprint_of, rows_in }

// These let the tests in other files see the secrets, and load the dice.
pub fn heist_of(party: Party) -> Heist? { party.heist }

pub fn reseed(edit party: Party, seed: Int) { party.rng = random.new(seed) }

const not_there_yet = "The answers are at the back of the book, and we have not got there yet."

// Bob is cut off in the last round, and comes back. Returns what `answers` should send.
fn Evening.bob_misses_midnight(edit self) -> Text {
  for _ in 0..9 { @everybody_types("hug") }
  @types("Ann", "forward")
  @types("Cy", "hug")
  @leaves("Bob")
  @arrive("Bob", "Bob")
  reprint_of(@page("Ann"))
}

test "the answers are refused in private until a game has reached midnight" {
  var evening = gather(3)
  expect evening.asks("Ann", "answers") == "{not_there_yet}\n"
  evening.types("Ann", "start")
  for _ in 0..10 {
    expect evening.asks("Ann", "answers") == "{not_there_yet}\n"
    evening.everybody_types("hug")
  }
}

test "a robber who was cut off at midnight reads the pages that the others got" {
  var evening = rob(3)
  reprint = evening.bob_misses_midnight()
  expect reprint.contains("\nANSWERS\n") and reprint.contains("teacher's comment")
  expect evening.asks("Bob", "ANSWERS") == reprint
}

test "anybody may read the answers during a later game, which goes on as it was" {
  var evening = rob(3)
  reprint = evening.bob_misses_midnight()
  evening.types("Ann", "start")
  for _ in 0..2 { evening.everybody_types("hug") }
  evening.types("Bob", "forward")
  deadline = evening.deadline()
  _ = tasks.sleep(5s)
  expect evening.asks("Bob", "answers") == reprint
  expect evening.deadline() == deadline

  evening.arrive("Di", "Di")
  expect evening.asks("Di", "answers") == reprint
  for name in ["Ann", "Cy"] { evening.types(name, "hug") }
  expect evening.reads("Bob").contains("The door turns one place forward")
}

test "only the latest game to reach midnight is kept, and not one that was replaced" {
  var evening = rob(3)
  first = evening.bob_misses_midnight()
  evening.types("Ann", "start")
  for _ in 0..each(2, 9) { evening.everybody_types("hug") }
  evening.arrive("Di", "Di")
  for name in ["Ann", "Bob", "Cy"] { evening.leaves(name) }
  evening.types("Di", "start")
  expect evening.asks("Di", "answers") == first

  for _ in 0..10 { evening.types("Di", "hug") }
  third = reprint_of(evening.page("Di"))
  expect third != first and evening.asks("Di", "answers") == third
}

test "a game that ran to midnight with nobody connected has its answers kept" {
  var evening = rob(3)
  evening.everybody_types("forward")
  for name in ["Ann", "Bob", "Cy"] { evening.leaves(name) }
  evening.wait_until_midnight()
  evening.arrive("Di", "Di")
  evening.types("Di", "answers")
  expect evening.reads("Di").contains("Ann F . . . . . . . . .")
}

test "answers is in the help, and isn't a name" {
  var evening = rob(3)
  if each(false, true) { _ = evening.bob_misses_midnight() }
  expect evening.asks("Ann", "help").contains("\n  answers  ")
  evening.arrive("stranger", "answers")
  expect evening.reads("stranger") == book.refusal(:name_first)
}

test "once a game has ended, whoever gives a name or rejoins is told to type answers" {
  hint = "Type answers to see how the last game ended."
  has_one_ended = each(false, true)
  var evening = gather(3)
  if has_one_ended {
    evening.types("Ann", "start")
    _ = evening.bob_misses_midnight()
    expect evening.reads("Bob").ends_with(hint)
  }

  evening.skip()
  evening.types("Ann", "start")
  line = each("Di", rejoin_line(evening.page("Ann")))
  evening.arrive("phone", line)
  expect evening.reads("phone").count(hint) == Int(has_one_ended)
  expect not evening.reads("Bob").contains(hint)
}

test "everybody hears an accusation, which isn't a choice and doesn't move the deadline" {
  var evening = mystery()
  play_until(edit evening, 2)
  deadline = evening.deadline()
  _ = tasks.sleep(5s)
  expect evening.announces("Ann", "ACCUSE cy f")
    == "Ann accuses Cy of pushing forward in exercise 1.\n"
  expect evening.announces("Bob", "accuse Ann backward")
    == "Bob accuses Ann of pushing backward in exercise 1.\n"
  expect evening.game().hand(each(0, 1, 2)).choice is none
  expect evening.deadline() == deadline
}

test "an accusation is refused in private, with its reason, and nothing is used up" {
  var evening = mystery()
  play_until(edit evening, 2)
  for (line, reason) in [
    ("accuse Bob forward", Refusal.own_story),
    ("accuse Ann hug", Refusal.own_story),
    ("accuse Cy forward", Refusal.accusing_self),
    ("accuse CY forward", Refusal.accusing_self),
    ("accuse Zed forward", Refusal.not_in_door),
    ("accuse Bob backward in 2", Refusal.not_played),
    ("accuse Bob backward in 0", Refusal.not_played),
    ("accuse Bob backward in -9223372036854775808", Refusal.not_played),
    ("accuse Bob", Refusal.bad_accusation),
  ] {
    evening.expect_refusal("Cy", line, reason)
  }

  expect evening.announces("Cy", "accuse Bob hug") == "Cy accuses Bob of hugging in exercise 1.\n"
}

test "nobody can be accused between games, or before an exercise has been played" {
  var evening = gather(3)
  evening.expect_refusal("Ann", "accuse Bob forward", :not_started)
  evening.types("Ann", "start")
  evening.expect_refusal("Ann", each("accuse Bob forward", "accuse Bob forward in 1"), :not_played)
  play_until(edit evening, 11)
  evening.expect_refusal("Ann", "accuse Bob forward", :not_started)
}

test "a robber has one accusation for each exercise, even after rejoining, and anew each game" {
  var evening = mystery()
  ticket = rejoin_line(evening.page("Ann"))
  play_until(edit evening, 2)
  evening.types("Ann", "accuse Cy forward")
  evening.expect_refusal("Ann", "accuse Bob hug", :second_accusation)
  evening.leaves("Ann")
  evening.arrive("Ann", ticket)
  evening.expect_refusal("Ann", "accuse Bob hug", :second_accusation)

  play_until(edit evening, 3)
  evening.expect_refusal("Ann", "accuse Bob hug in 1", :second_accusation)
  expect evening.announces("Ann", "accuse Bob b").ends_with("backward in exercise 2.\n")

  play_until(edit evening, 11)
  evening.types("Ann", "start")
  play_until(edit evening, 2)
  expect evening.announces("Ann", "accuse Bob hug") == "Ann accuses Bob of hugging in exercise 1.\n"
}

test "a watcher may accuse a robber who has left, but can't be accused" {
  var evening = mystery()
  play_until(edit evening, 3)
  evening.arrive("Di", "Di")
  evening.leaves("Cy")
  expect evening.announces("Di", "accuse Cy f in 1")
    == "Di accuses Cy of pushing forward in exercise 1.\n"
  evening.expect_refusal("Di", "accuse Bob hug in 1", :second_accusation)
  evening.expect_refusal("Ann", "accuse Di forward", :not_in_door)

  // Whoever next takes the name starts with a clean sheet.
  evening.leaves("Di")
  evening.arrive("Di", "Di")
  expect evening.announces("Di", "accuse Bob hug in 1").starts_with("Di accuses Bob")
}

test "at midnight each accusation is marked, and answers repeats that after its maker has left" {
  var evening = seven_accusations()
  play_until(edit evening, 11)
  page = evening.page("Bob")
  expect page.ends_with("""


    Accusations in exercise 1
        Ann accuses Cy of pushing forward. Right (+3).
        Bob accuses Ann of pushing backward. Wrong (-1).
        Cy accuses Bob of hugging. Right (+3).
        Di accuses Cy of pushing forward. Right (+3).

    Accusations in exercise 5
        Ann accuses Bob of pushing backward. Wrong (-1).
        Di accuses Cy of pushing backward. Right (+3).

    Accusations in exercise 9
        Di accuses Cy of pushing forward. Right (+3).

             marks
        Di       9
        Cy       3
        Ann      2
        Bob     -1

    Di is Teacher's Pet, with nine marks, and may clean the blackboard.

    Type start to rob it again.

    """)

  evening.leaves("Di")
  expect evening.asks("Cy", "answers") == reprint_of(page)
}

test "a watcher who leaves isn't marked, even if somebody takes the name, but a robber is" {
  var evening = seven_accusations()
  evening.leaves("Di")
  evening.arrive("Di", "Di")
  expect evening.asks("Di", "working").count(" accuses ") == 4
  evening.leaves("Cy")
  evening.skip()
  for name in ["Ann", "Bob"] { evening.types(name, "hug") }
  page = evening.reads("Di")
  expect page.count(" accuses ") == 4 and not page.contains("Di accuses")
  expect page.contains("Ann wins on marks.")
  expect page.contains("marks Cy 3 Ann 2 Bob -1 Cy is Teacher's Pet, with three marks")
}

test "lying isn't enough for marks: the move has to be exactly right" {
  var evening = mystery()
  play_until(edit evening, 2)
  evening.types("Ann", "accuse Bob backward")
  evening.types("Bob", "accuse Ann backward")
  play_until(edit evening, 11)
  page = evening.reads("Cy")
  expect page.contains("marks Cy 0 Ann -1 Bob -1 Type start") and not page.contains("Pet")
}

test "marks separate robbers who tie for most bags, but don't beat a bag" {
  var evening = seven_accusations()
  play_until(edit evening, 11)
  page = evening.reads("Di")
  expect page.contains("Ann and Bob have posted four bags each. Ann wins on marks.")
  expect page.count("Top of the class") == 1
  expect page.contains("teacher's comment Ann 4 4 Top of the class, by hugging. Bob 4 0 Must learn")
}

test "robbers who are level on marks too share the win, even below 0" {
  var evening = mystery()
  play_until(edit evening, 2)
  evening.types("Ann", "accuse Bob backward")
  evening.types("Bob", "accuse Ann backward")
  play_until(edit evening, 11)
  page = evening.reads("Cy")
  expect page.contains("Ann and Bob have posted four bags each, and share the win.")
  expect page.count("Top of the class") == 2 and not page.contains("on marks")
}

test "working shows a robber the evidence and their own sums, and a watcher just the evidence" {
  var evening = four_accusations()
  page = evening.asks("Ann", "working")
  expect page.contains("""

    Exercise 1
    Stories: Ann to hug, Cy to hug and Bob to push forward. They add up to
             +1.
    Result:  The door turns one place forward (+1). Bob stops at the street
             gap, and posts a bag.
    Private: Ann has four bags. Ann hugs them. Ann finds four bags where Cy
             was standing. How many bags has Ann now?
             4 + 4 = 8
        Ann accuses Cy of pushing forward.
        Bob accuses Ann of pushing backward.
        Cy accuses Bob of hugging.

    Exercise 2
    """)
  expect page.count("\nExercise ") == 6 and page.count("Private: Ann has") == 6
  expect page.contains("    Ann accuses Bob of pushing backward.\n\nExercise 6\n")
  expect page.ends_with("\nYou can still accuse in exercises 2, 3, 4 and 6.\n")

  evening.arrive("Di", "Di")
  expect evening.asks("Di", "working")
    == "{public_part(page)}You can still accuse in exercises 1, 2, 3, 4, 5 and 6.\n"
}

test "working has the rounds that a robber missed, and changes nothing" {
  var evening = mystery()
  ticket = rejoin_line(evening.page("Ann"))
  evening.leaves("Ann")
  evening.types("Bob", "hug")
  evening.types("Cy", "forward")
  evening.arrive("Ann", ticket)
  evening.types("Ann", "backward")
  deadline = evening.deadline()
  _ = tasks.sleep(5s)

  page = evening.asks("Ann", "working")
  expect page.contains("Ann hugs them.") and page.contains(" 4 + 4 = 8\n")
  expect page.ends_with("\nYou can still accuse in exercise 1.\n")
  expect evening.asks("Ann", "working") == page
  expect evening.game().hand(0).choice == :backward and evening.deadline() == deadline

  evening.types("Ann", "accuse Cy forward")
  expect evening.asks("Ann", "working").ends_with("in every exercise so far.\n")
}

test "working is refused in private between games, and until an exercise has been played" {
  var evening = gather(3)
  for _ in 0..2 {
    evening.expect_refusal("Ann", "working", :not_started)
    evening.types("Ann", "start")
    evening.expect_refusal("Ann", "working", :no_working_yet)
    play_until(edit evening, 11)
  }
}

test "after the first exercise of each game, everybody is told once how to accuse" {
  var evening = gather(9)
  for _ in 0..2 {
    evening.types("Ann", "start")
    for exercise in 1..=10 {
      for name in evening.game().board.names { evening.types(name, "hug") }
      for name in friends {
        expect evening.reads(name).count("Type accuse NAME MOVE") == Int(exercise == 1)
      }
    }
  }
}

test "all that's said of accusations fits in 80 columns, even with the widest names" {
  letter = each("W", "李")
  names = List.filled_by(10, at => "{letter.repeat(15)}{at}")
  var evening = gather(0)
  for name in names { evening.arrive(name, name) }
  evening.skip()
  evening.types(names[0], "start")
  for exercise in 1..=10 {
    for at, name in names { evening.types(name, "accuse {names[(at + 1) % 8]} backward") }

    if exercise == 10 { evening.types(names[0], "working") }
    for at, name in names[..8] {
      evening.types(name, if at < 7 { "backward" } else { "hug" })
    }
  }

  evening.types(names[0], "help")
  page = evening.page(names[0])
  expect page.count(" accuses ") == 3 * 90 and page.contains("Teacher's Pet, with")
  if letter == "W" {
    expect page.contains("\n{names[9]} accuses {names[2]} of pushing backward in exercise 9.\n")
  }

  // The list of who is still thinking isn't wrapped, and wide names stretch the school reports.
  reports = (page.cut_text("! broke a promise").1 else "").cut_text("Accusations in").0
  for line in page.lines() {
    if line.contains("Still thinking: ") or (letter == "李" and reports.contains(line)) { continue }
    expect unicode.display_width(line) <= 80
  }
}

test "the scores are refused in private until a game starts, are in the help, and aren't a name" {
  var evening = gather(3)
  evening.expect_refusal("Ann", "scores", :no_scores_yet)
  expect evening.asks("Ann", "help").contains("\n  scores  ")
  evening.arrive("stranger", "Scores")
  expect evening.reads("stranger") == book.refusal(:name_first)

  evening.types("Ann", "start")
  expect evening.scores("Ann") == ["Ann 1 0 0 0", "Bob 1 0 0 0", "Cy 1 0 0 0"]
}

test "the scores take in the game that's being played, which goes on as it was" {
  var evening = mystery()
  play_until(edit evening, 7)
  deadline = evening.deadline()
  _ = tasks.sleep(5s)
  expect evening.asks("Cy", "SCORES") == """

    {"=".repeat(72)}
    THE EVENING SO FAR

             games  wins  bags  marks
        Bob      1     0     4      0
        Ann      1     0     2      0
        Cy       1     0     0      0

    This game's wins and marks will be added at midnight.

    """

  expect evening.game().hand(each(0, 1, 2)).choice is none
  expect evening.deadline() == deadline
}

test "until midnight the scores mark no accusation, and a watcher's row goes if they do" {
  var evening = seven_accusations()
  robbers: List<Text> = ["Ann 1 0 4 0", "Bob 1 0 4 0", "Cy 1 0 0 0"]
  expect evening.scores("Di") == robbers + ["Di 0 0 0 0"]

  evening.leaves("Di")
  evening.arrive("Di", "Di")
  evening.leaves("Cy")
  expect evening.scores("Di") == robbers
}

test "a shared win counts in full, and a row keeps its first spelling" {
  var evening = mystery()
  play_until(edit evening, 11)
  expect evening.scores("Cy") == ["Ann 1 1 4 0", "Bob 1 1 4 0", "Cy 1 0 0 0"]
  expect not evening.asks("Cy", "scores").contains("midnight")

  evening.leaves("Bob")
  evening.arrive("BOB", "BOB")
  evening.types("BOB", "start")
  expect evening.scores("BOB") == ["Ann 2 1 4 0", "Bob 2 1 4 0", "Cy 2 0 0 0"]
  for _ in 0..10 { evening.everybody_types("hug") }
  expect evening.scores("BOB").count(row => row.starts_with("Bob 2 ")) == 1
}

const first_scores: List<Text> = ["Ann 1 1 4 2", "Bob 1 0 4 -1", "Di 0 0 0 9", "Cy 1 0 0 3"]

test "wins and marks join the scores at midnight, and stay when a watcher leaves" {
  var evening = seven_accusations()
  play_until(edit evening, 11)
  expect evening.scores("Di") == first_scores
  evening.types("Ann", "answers")
  expect evening.scores("Ann") == first_scores
  evening.leaves("Di")
  expect evening.scores("Ann") == first_scores
}

// After the mystery, Di leaves. Returns the next game in its third exercise, with Cy at the gap.
fn second_game() -> Evening {
  for seed in 0..100 {
    var evening = seven_accusations()
    play_until(edit evening, 11)
    evening.leaves("Di")
    reseed(edit evening.party, seed)
    evening.types("Ann", "start")
    for _ in 0..2 { evening.everybody_types("hug") }
    if evening.game().board.names[0] == "Cy" { return evening }
  }

  panic("no seed seats them like that")
}

test "a second game is added to the first, as it's played and at midnight" {
  var evening = second_game()
  expect evening.scores("Bob") == ["Ann 2 1 4 2", "Bob 2 0 4 -1", "Cy 2 0 2 3", "Di 0 0 0 9"]
  for _ in 0..8 { evening.everybody_types("hug") }
  expect evening.scores("Bob") == ["Cy 2 1 4 3", "Ann 2 1 4 2", "Bob 2 0 4 -1", "Di 0 0 0 9"]
}

test "a game that's replaced drops out of the scores, and stand-ins have rows" {
  var evening = second_game()
  for name in ["Ann", "Bob", "Cy"] { evening.leaves(name) }
  evening.arrive("Ed", "Ed")
  evening.types("Ed", "start")
  seated = evening.game().board.names.sorted()
  expect seated.size == 3 and seated.has("Ed")
  expect evening.scores("Ed") == first_scores + seated.map(name => "{name} 1 0 0 0")
}

test "a replaced game or a struck-out accusation doesn't fix a spelling" {
  var evening = mystery()
  play_until(edit evening, 2)
  evening.arrive("DI", "DI")
  evening.types("DI", "accuse Cy forward")
  for name in ["Ann", "Bob", "Cy", "DI"] { evening.leaves(name) }
  evening.arrive("Di", "Di")
  evening.types("Di", "start")
  expect evening.scores("Di").has("Di 1 0 0 0")

  evening.leaves("Di")
  for name in ["cy", "BOB", "ann"] { evening.arrive(name, name) }
  evening.types("cy", "start")
  expect evening.scores("cy") == ["ann 1 0 0 0", "BOB 1 0 0 0", "cy 1 0 0 0"]
}

test "a game that ran to midnight with nobody connected is in the scores" {
  var evening = mystery()
  for name in ["Ann", "Bob", "Cy"] { evening.leaves(name) }
  evening.wait_until_midnight()
  evening.arrive("Di", "Di")
  expect evening.scores("Di") == ["Ann 1 1 4 0", "Bob 1 0 0 0", "Cy 1 0 0 0"]
}

// Watchers arrive, last name first, and each rightly accuses Cy of the mystery's first push.
fn Evening.watchers_accuse(edit self, names: [Text]) {
  for name in names.reversed() {
    @arrive(name, name)
    @types(name, "accuse Cy forward in 1")
  }
}

test "the scores show twenty rows, and say how many more there are" {
  (watchers, more) = each((17, ""), (18, "is one more name,"), (22, "are five more names,"))
  names = List.filled_by(watchers, at => "W{(at + 1).zero_pad(2)}")
  var evening = mystery()
  play_until(edit evening, 2)
  evening.watchers_accuse(names)
  expect evening.asks("Cy", "scores").contains(more)
  play_until(edit evening, 11)

  page = evening.asks("Cy", "scores")
  var rows: List<Text> = ["Ann 1 1 4 0", "Bob 1 1 4 0"]
  for name in names { rows.push("{name} 0 0 0 3") }
  expect rows_in(page) == (rows + ["Cy 1 0 0 0"])[..20]
  expect page.contains(more) and page.contains(" more ") == (watchers > 17)
}

test "the scores fit in 80 columns, even with the widest names" {
  letter = each("W", "李")
  var evening = mystery()
  play_until(edit evening, 10)
  evening.watchers_accuse(List.filled_by(20, at => "{letter.repeat(15)}{Char(u8('a' + at))}"))
  expect evening.asks("Cy", "scores").lines().all(line => unicode.display_width(line) <= 80)
}
