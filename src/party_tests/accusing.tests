// Which accusations are taken, and who is told.
import tasks
import unicode
import ../book { Refusal }
import ../reading { rejoin_line }
import ./evening { friends, gather, rob }
import ./mystery { mystery, play_until }

test "after the first exercise of each game, everybody is told once how to accuse" {
  var evening = gather(9)
  for _ in 0..2 {
    evening.types("Ann", "start")
    for exercise in 1..=10 {
      for name in evening.game().board.names { evening.types(name, "hug") }
      for name in friends {
        expect evening.reads(name).count("Type accuse NAME MOVE") == Int(exercise == 1)
      }
    }
  }
}

test "everybody hears an accusation, which isn't a choice and doesn't move the deadline" {
  var evening = mystery()
  play_until(edit evening, 2)
  deadline = evening.deadline()
  _ = tasks.sleep(5s)
  expect evening.announces("Ann", "ACCUSE cy f")
    == "Ann accuses Cy of pushing forward in exercise 1.\n"
  expect evening.announces("Bob", "accuse Ann backward")
    == "Bob accuses Ann of pushing backward in exercise 1.\n"
  expect evening.game().hand(each(0, 1, 2)).choice is none
  expect evening.deadline() == deadline
}

test "an accusation is refused in private, with its reason, and nothing is used up" {
  var evening = mystery()
  play_until(edit evening, 2)
  for (line, reason) in [
    ("accuse Bob forward", Refusal.own_story),
    ("accuse Ann hug", Refusal.own_story),
    ("accuse Cy forward", Refusal.accusing_self),
    ("accuse CY forward", Refusal.accusing_self),
    ("accuse Zed forward", Refusal.not_in_door),
    ("accuse Bob backward in 2", Refusal.not_played),
    ("accuse Bob backward in 0", Refusal.not_played),
    ("accuse Bob backward in -9223372036854775808", Refusal.not_played),
    ("accuse Bob", Refusal.bad_accusation),
  ] {
    evening.expect_refusal("Cy", line, reason)
  }

  expect evening.announces("Cy", "accuse Bob hug") == "Cy accuses Bob of hugging in exercise 1.\n"
}

test "nobody can be accused between games, or before an exercise has been played" {
  var evening = gather(3)
  evening.expect_refusal("Ann", "accuse Bob forward", :not_started)
  evening.types("Ann", "start")
  evening.expect_refusal("Ann", each("accuse Bob forward", "accuse Bob forward in 1"), :not_played)
  play_until(edit evening, 11)
  evening.expect_refusal("Ann", "accuse Bob forward", :not_started)
}

test "a promise that's changed at the last moment is the story, and exercise 10 can't be accused" {
  var evening = rob(3)
  evening.types("Ann", "promise forward")
  for name in ["Bob", "Cy"] { evening.types(name, "hug") }
  for line in ["promise backward", "backward"] { evening.types("Ann", line) }
  evening.expect_refusal("Bob", "accuse Ann backward", :own_story)

  for _ in 2..10 { evening.everybody_types("hug") }
  expect evening.asks("Bob", "accuse Ann f in 10")
    == "That exercise has not been played. Nobody has done anything in it.\n"
  evening.everybody_types("hug")
  page = evening.reads("Bob")
  expect page.contains("Ann B . . . . . . . . .")
  expect page.count("!") == page.count("! broke a promise")
  expect evening.asks("Bob", "accuse Ann f in 10")
    == "Nobody is stuck yet. Type start when everybody is here.\n"
}

test "a robber has one accusation for each exercise, even after rejoining, and anew each game" {
  var evening = mystery()
  ticket = rejoin_line(evening.page("Ann"))
  play_until(edit evening, 2)
  evening.types("Ann", "accuse Cy forward")
  evening.expect_refusal("Ann", "accuse Bob hug", :second_accusation)
  evening.leaves("Ann")
  evening.arrive("Ann", ticket)
  evening.expect_refusal("Ann", "accuse Bob hug", :second_accusation)

  play_until(edit evening, 3)
  evening.expect_refusal("Ann", "accuse Bob hug in 1", :second_accusation)
  expect evening.announces("Ann", "accuse Bob b").ends_with("backward in exercise 2.\n")

  play_until(edit evening, 11)
  evening.types("Ann", "start")
  play_until(edit evening, 2)
  expect evening.announces("Ann", "accuse Bob hug") == "Ann accuses Bob of hugging in exercise 1.\n"
}

test "a watcher may accuse a robber who has left, but can't be accused" {
  var evening = mystery()
  play_until(edit evening, 3)
  evening.arrive("Di", "Di")
  evening.leaves("Cy")
  expect evening.announces("Di", "accuse Cy f in 1")
    == "Di accuses Cy of pushing forward in exercise 1.\n"
  evening.expect_refusal("Di", "accuse Bob hug in 1", :second_accusation)
  evening.expect_refusal("Ann", "accuse Di forward", :not_in_door)

  // Whoever next takes the name starts with a clean sheet.
  evening.leaves("Di")
  evening.arrive("Di", "Di")
  expect evening.announces("Di", "accuse Bob hug in 1").starts_with("Di accuses Bob")
}

test "all that's said of accusations fits in 80 columns, even with the widest names" {
  letter = each("W", "李")
  names = List.filled_by(10, at => "{letter.repeat(15)}{at}")
  var evening = gather(0)
  for name in names { evening.arrive(name, name) }
  evening.skip()
  evening.types(names[0], "start")
  for exercise in 1..=10 {
    for at, name in names { evening.types(name, "accuse {names[(at + 1) % 8]} backward") }

    if exercise == 10 { evening.types(names[0], "working") }
    for at, name in names[..8] {
      evening.types(name, if at < 7 { "backward" } else { "hug" })
    }
  }

  evening.types(names[0], "help")
  page = evening.page(names[0])
  expect page.count(" accuses ") == 3 * 90 and page.contains("Teacher's Pet, with")
  if letter == "W" {
    expect page.contains("\n{names[9]} accuses {names[2]} of pushing backward in exercise 9.\n")
  }

  // The list of who is still thinking isn't wrapped, and wide names stretch the school reports.
  reports = (page.cut_text("! broke a promise").1 else "").cut_text("Accusations in").0
  for line in page.lines() {
    if line.contains("Still thinking: ") or (letter == "李" and reports.contains(line)) { continue }
    expect unicode.display_width(line) <= 80
  }
}
