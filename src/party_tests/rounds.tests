// Choosing and promising, when a round ends, and what stays secret until midnight.
import ../door { Move }
import ../pages
import ./evening { friends, rob }

test "a round ends once everybody has chosen, and a choice can be changed until then" {
  var evening = rob(3)
  evening.types("Ann", "backward")
  evening.types("Ann", "forward")
  evening.types("Bob", "hug")
  expect evening.reads("Cy")
    == "Ann has decided. Still thinking: Bob and Cy. " + "Bob has decided. Still thinking: Cy."

  evening.types("Cy", "forward")
  expect evening.reads("Ann").contains("Ann puts them down to push forward.")
  page = evening.reads("Bob")
  expect page.contains("The door turns two places forward (+2).")
  expect page.contains("Private: Bob has four bags. Bob hugs them. Bob finds four bags")
  expect page.count("Private:") == 1 and page.contains("EXERCISE 2 of 10 11:51 pm")
}

test "a change of mind is noted in private, and only its robber's look shows it" {
  var evening = rob(3)
  evening.types("Ann", "f")
  expect evening.asks("Ann", "b") == "Noted in secret: you will push backward.\n"
  expect evening.asks("Ann", "look").ends_with("You mean to push backward.\n")
  expect evening.asks("Bob", "look").ends_with("Type forward, backward or hug.\n")
}

test "any line that comes after the deadline ends the round, even a blank or unreadable one" {
  var evening = rob(3)
  line = each("", "\u{1b}", "forwrad", "look", "start", "promise hug")
  evening.party.hear(evening.client("Ann"), line, Clock.monotonic() + 60s)
  expect evening.reads("Bob").count("Pencils down.") == 1
}

test "a promise is heard by everybody, and isn't a choice" {
  var evening = rob(3)
  evening.types("Ann", "promise forward")
  expect evening.reads("Ann") == "Ann promises to push forward. {pages.promise_is_not_choice}"
  expect evening.reads("Bob") == "Ann promises to push forward."
  evening.types("Cy", "look")
  expect evening.reads("Cy").contains("Ann 0 forward")

  evening.everybody_types("hug")
  expect evening.reads("Bob").contains("The door does not move.")
}

type Round { one: [Move; 5], other: [Move; 5] }

// Two parties choose differently. So long as the door turns and the bags are posted alike, a guest
// on the pavement can't tell them apart, and nor can Ann if her own fortunes are the same.
test "before midnight, nobody is told anything that depends on another's choice" (
  rounds: List<Round>,
) {
  var one = rob(5), other = rob(5), is_ann_alike = true
  one.arrive("Ivy", "Ivy")
  other.arrive("Ivy", "Ivy")
  for round in rounds.first_items(9) {
    // The second party makes the same pushes, dealt out differently, so the door turns alike.
    order = [1, 2, 3, 4].sorted_by(at => Int(round.other[at]))
    for at, name in friends[..5] {
      expect one.reads("Ivy") == other.reads("Ivy")
      if is_ann_alike { expect one.reads("Ann") == other.reads("Ann") }
      one.types(name, round.one[at].name)
      other.types(name, round.one[if at == 0 { 0 } else { order[at - 1] }].name)
      for watcher in ["Ann", "Ivy"] {
        one.types(watcher, "look")
        other.types(watcher, "look")
      }
    }

    if one.game().board.posted != other.game().board.posted { return }
    if one.bags_of("Ann") != other.bags_of("Ann") { is_ann_alike = false }
  }

  expect one.reads("Ivy") == other.reads("Ivy")
  if is_ann_alike { expect one.reads("Ann") == other.reads("Ann") }
}

test "the winner is named after ten rounds, and then the party can play again" {
  var evening = rob(3)
  first = friends.first_where(name => evening.seat_of(name) == 0) else panic("no gap")
  for _ in 0..10 {
    expect not evening.reads("Bob").contains("HAPPY NEW YEAR")
    evening.everybody_types("hug")
  }

  page = evening.reads("Bob")
  expect page.contains("{first} has posted four bags, and wins.")
  expect page.contains("4 posted + 8 in the door = 12 bags.")
  evening.types("Bob", "start")
  expect evening.reads("Cy").contains("EXERCISE 1 of 10")
}

test "at midnight, everybody is told who pushed" {
  var evening = rob(3)
  evening.types("Bob", "promise hug")
  for _ in 0..10 {
    expect not evening.reads("Cy").contains("ANSWERS")
    evening.types("Ann", "forward")
    evening.types("Bob", "backward")
    evening.types("Cy", "hug")
  }

  page = evening.reads(each("Ann", "Bob", "Cy"))
  expect page.contains("Ann F F F F F F F F F F") and page.contains("Bob B! B B B B B B B B B")
  expect page.contains("Question 10. ") and page.contains("ANSWERS 1. ")
  expect page.contains("Cy . . . . . . . . . .")
}
