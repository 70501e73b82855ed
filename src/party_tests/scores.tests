// The `scores` command.
import tasks
import unicode
import ../book
import ../party { reseed }
import ../reading { rows_in }
import ./evening { Evening, gather }
import ./mystery { mystery, play_until, seven_accusations }

const first_scores: List<Text> = ["Ann 1 1 4 2", "Bob 1 0 4 -1", "Di 0 0 0 9", "Cy 1 0 0 3"]

// After the mystery, Di leaves. Returns the next game in its third exercise, with Cy at the gap.
fn second_game() -> Evening {
  for seed in 0..100 {
    var evening = seven_accusations()
    play_until(edit evening, 11)
    evening.leaves("Di")
    reseed(edit evening.party, seed)
    evening.types("Ann", "start")
    for _ in 0..2 { evening.everybody_types("hug") }
    if evening.game().board.names[0] == "Cy" { return evening }
  }

  panic("no seed seats them like that")
}

// Watchers arrive, last name first, and each rightly accuses Cy of the mystery's first push.
fn Evening.watchers_accuse(edit self, names: [Text]) {
  for name in names.reversed() {
    @arrive(name, name)
    @types(name, "accuse Cy forward in 1")
  }
}

test "the scores are refused in private until a game starts, are in the help, and aren't a name" {
  var evening = gather(3)
  evening.expect_refusal("Ann", "scores", :no_scores_yet)
  expect evening.asks("Ann", "help").contains("\n  scores  ")
  evening.arrive("stranger", "Scores")
  expect evening.reads("stranger") == book.refusal(:name_first)

  evening.types("Ann", "start")
  expect evening.scores("Ann") == ["Ann 1 0 0 0", "Bob 1 0 0 0", "Cy 1 0 0 0"]
}

test "the scores take in the game that's being played, which goes on as it was" {
  var evening = mystery()
  play_until(edit evening, 7)
  deadline = evening.deadline()
  _ = tasks.sleep(5s)
  expect evening.asks("Cy", "SCORES") == """

    {"=".repeat(72)}
    THE EVENING SO FAR

             games  wins  bags  marks
        Bob      1     0     4      0
        Ann      1     0     2      0
        Cy       1     0     0      0

    This game's wins and marks will be added at midnight.

    """

  expect evening.game().hand(each(0, 1, 2)).choice is none
  expect evening.deadline() == deadline
}

test "until midnight the scores mark no accusation, and a watcher's row goes if they do" {
  var evening = seven_accusations()
  robbers: List<Text> = ["Ann 1 0 4 0", "Bob 1 0 4 0", "Cy 1 0 0 0"]
  expect evening.scores("Di") == robbers + ["Di 0 0 0 0"]

  evening.leaves("Di")
  evening.arrive("Di", "Di")
  evening.leaves("Cy")
  expect evening.scores("Di") == robbers
}

test "wins and marks join the scores at midnight, and stay when a watcher leaves" {
  var evening = seven_accusations()
  play_until(edit evening, 11)
  expect evening.scores("Di") == first_scores
  evening.types("Ann", "answers")
  expect evening.scores("Ann") == first_scores
  evening.leaves("Di")
  expect evening.scores("Ann") == first_scores
}

test "a second game is added to the first, as it's played and at midnight" {
  var evening = second_game()
  expect evening.scores("Bob") == ["Ann 2 1 4 2", "Bob 2 0 4 -1", "Cy 2 0 2 3", "Di 0 0 0 9"]
  for _ in 0..8 { evening.everybody_types("hug") }
  expect evening.scores("Bob") == ["Cy 2 1 4 3", "Ann 2 1 4 2", "Bob 2 0 4 -1", "Di 0 0 0 9"]
}

test "a game that's replaced drops out of the scores, and stand-ins have rows" {
  var evening = second_game()
  for name in ["Ann", "Bob", "Cy"] { evening.leaves(name) }
  evening.arrive("Ed", "Ed")
  evening.types("Ed", "start")
  seated = evening.game().board.names.sorted()
  expect seated.size == 3 and seated.has("Ed")
  expect evening.scores("Ed") == first_scores + seated.map(name => "{name} 1 0 0 0")
}

test "a game that ran to midnight with nobody connected is in the scores" {
  var evening = mystery()
  for name in ["Ann", "Bob", "Cy"] { evening.leaves(name) }
  evening.wait_until_midnight()
  evening.arrive("Di", "Di")
  expect evening.scores("Di") == ["Ann 1 1 4 0", "Bob 1 0 0 0", "Cy 1 0 0 0"]
}

test "a shared win counts in full, and a row keeps its first spelling" {
  var evening = mystery()
  play_until(edit evening, 11)
  expect evening.scores("Cy") == ["Ann 1 1 4 0", "Bob 1 1 4 0", "Cy 1 0 0 0"]
  expect not evening.asks("Cy", "scores").contains("midnight")

  evening.leaves("Bob")
  evening.arrive("BOB", "BOB")
  evening.types("BOB", "start")
  expect evening.scores("BOB") == ["Ann 2 1 4 0", "Bob 2 1 4 0", "Cy 2 0 0 0"]
  for _ in 0..10 { evening.everybody_types("hug") }
  expect evening.scores("BOB").count(row => row.starts_with("Bob 2 ")) == 1
}

test "a replaced game or a struck-out accusation doesn't fix a spelling" {
  var evening = mystery()
  play_until(edit evening, 2)
  evening.arrive("DI", "DI")
  evening.types("DI", "accuse Cy forward")
  for name in ["Ann", "Bob", "Cy", "DI"] { evening.leaves(name) }
  evening.arrive("Di", "Di")
  evening.types("Di", "start")
  expect evening.scores("Di").has("Di 1 0 0 0")

  evening.leaves("Di")
  for name in ["cy", "BOB", "ann"] { evening.arrive(name, name) }
  evening.types("cy", "start")
  expect evening.scores("cy") == ["ann 1 0 0 0", "BOB 1 0 0 0", "cy 1 0 0 0"]
}

test "the scores show twenty rows, and say how many more there are" {
  (watchers, more) = each((17, ""), (18, "is one more name,"), (22, "are five more names,"))
  names = List.filled_by(watchers, at => "W{(at + 1).zero_pad(2)}")
  var evening = mystery()
  play_until(edit evening, 2)
  evening.watchers_accuse(names)
  expect evening.asks("Cy", "scores").contains(more)
  play_until(edit evening, 11)

  page = evening.asks("Cy", "scores")
  var rows: List<Text> = ["Ann 1 1 4 0", "Bob 1 1 4 0"]
  for name in names { rows.push("{name} 0 0 0 3") }
  expect rows_in(page) == (rows + ["Cy 1 0 0 0"])[..20]
  expect page.contains(more) and page.contains(" more ") == (watchers > 17)
}

test "the scores fit in 80 columns, even with the widest names" {
  letter = each("W", "李")
  var evening = mystery()
  play_until(edit evening, 10)
  evening.watchers_accuse(List.filled_by(20, at => "{letter.repeat(15)}{Char(u8('a' + at))}"))
  expect evening.asks("Cy", "scores").lines().all(line => unicode.display_width(line) <= 80)
}
