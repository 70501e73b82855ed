// Who may start a game, and who gets a compartment in it.
import random
import ../book
import ./evening { gather, rob }

test "a game has three to eight robbers, leaves nobody out, and can't be started twice" {
  var evening = gather(2)
  evening.types("Ann", "hug")
  expect evening.reads("Ann") == book.refusal(:not_started)
  evening.types("Ann", each("start 2", "start 9", "start -3"))
  expect evening.reads("Ann") == book.refusal(:bad_door_size)

  evening = gather(4)
  evening.types("Ann", "start 3")
  expect evening.reads("Ann") == book.refusal(:bad_door_size)

  evening = rob(3)
  evening.types("Bob", "start")
  expect evening.reads("Bob") == book.refusal(:already_started)
}

test "a ninth guest watches, and is in the next game" {
  var evening = rob(9)
  evening.types("Ivy", "forward")
  expect evening.reads("Ivy") == book.refusal(:only_watching)
  for _ in 0..10 { evening.everybody_types("hug") }
  page = evening.reads("Ivy")
  expect page.contains("HAPPY NEW YEAR") and not page.contains("Private:")

  evening.types("Ann", "start")
  expect evening.reads("Ivy").contains("Ivy (you)")
}

test "a latecomer to a full door is in the next game" {
  var evening = rob(8)
  evening.arrive("Ivy", "Ivy")
  for _ in 0..10 { evening.everybody_types("hug") }
  evening.types("Ann", "start")
  expect evening.game().board.names.has("Ivy")
}

test "whoever comes and goes, those who sat a game out are seated first, in turn" (seed: Int) {
  var evening = gather(0), rng = random.new(seed)
  var waiting = List<Text>(), last_robbers = List<Text>()
  for _ in 0..5 {
    // Guests come and go between games and during them. Some are robbers who come back.
    var robbers = List<Text>()
    for step in 0..40 {
      if step == 20 and evening.clients.keys().first() is some(host) {
        evening.types(host, "start")
        robbers = evening.game().board.names
        expect waiting.first_items(8).all(name => robbers.has(name))
        expect robbers.count(name => evening.clients.has(name)) == min(evening.clients.size, 8)
        waiting.retain(name => not robbers.has(name))
        waiting.extend(evening.party.room.names()
          .filter(name => { last_robbers.has(name) and not robbers.has(name) }))
        last_robbers = robbers
      }

      name = "Guest{rng.below(24)}"
      if not evening.clients.has(name) {
        if robbers.has(name) { continue }
        evening.arrive(name, name)
        if not last_robbers.has(name) { waiting.push(name) }
      } else if rng.chance(0.5) {
        evening.leaves(name)
        waiting.retain(other => other != name)
      }
    }

    evening.wait_until_midnight()
  }
}

test "a latecomer watches, and may start afresh once all the robbers have left" {
  var evening = rob(3)
  for name in ["Di", "Ed", "Flo"] { evening.arrive(name, name) }
  expect evening.reads("Di").contains("You are watching from the pavement.")
  for name in ["Ann", "Bob", "Cy"] { evening.leaves(name) }
  evening.types("Di", "start")
  expect evening.reads("Di").contains("Di (you)")
}
