// The `answers` command.
import tasks
import ../book
import ../reading { rejoin_line, reprint_of }
import ./evening { Evening, gather, rob }

const not_there_yet = "The answers are at the back of the book, and we have not got there yet."

// Bob is cut off in the last round, and comes back. Returns what `answers` should send.
fn Evening.bob_misses_midnight(edit self) -> Text {
  for _ in 0..9 { @everybody_types("hug") }
  @types("Ann", "forward")
  @types("Cy", "hug")
  @leaves("Bob")
  @arrive("Bob", "Bob")
  reprint_of(@page("Ann"))
}

test "the answers are refused in private until a game has reached midnight" {
  var evening = gather(3)
  expect evening.asks("Ann", "answers") == "{not_there_yet}\n"
  evening.types("Ann", "start")
  for _ in 0..10 {
    expect evening.asks("Ann", "answers") == "{not_there_yet}\n"
    evening.everybody_types("hug")
  }
}

test "a robber who was cut off at midnight reads the pages that the others got" {
  var evening = rob(3)
  reprint = evening.bob_misses_midnight()
  expect reprint.contains("\nANSWERS\n") and reprint.contains("teacher's comment")
  expect evening.asks("Bob", "ANSWERS") == reprint
}

test "anybody may read the answers during a later game, which goes on as it was" {
  var evening = rob(3)
  reprint = evening.bob_misses_midnight()
  evening.types("Ann", "start")
  for _ in 0..2 { evening.everybody_types("hug") }
  evening.types("Bob", "forward")
  deadline = evening.deadline()
  _ = tasks.sleep(5s)
  expect evening.asks("Bob", "answers") == reprint
  expect evening.deadline() == deadline

  evening.arrive("Di", "Di")
  expect evening.asks("Di", "answers") == reprint
  for name in ["Ann", "Cy"] { evening.types(name, "hug") }
  expect evening.reads("Bob").contains("The door turns one place forward")
}

test "only the latest game to reach midnight is kept, and not one that was replaced" {
  var evening = rob(3)
  first = evening.bob_misses_midnight()
  evening.types("Ann", "start")
  for _ in 0..each(2, 9) { evening.everybody_types("hug") }
  evening.arrive("Di", "Di")
  for name in ["Ann", "Bob", "Cy"] { evening.leaves(name) }
  evening.types("Di", "start")
  expect evening.asks("Di", "answers") == first

  for _ in 0..10 { evening.types("Di", "hug") }
  third = reprint_of(evening.page("Di"))
  expect third != first and evening.asks("Di", "answers") == third
}

test "a game that ran to midnight with nobody connected has its answers kept" {
  var evening = rob(3)
  evening.everybody_types("forward")
  for name in ["Ann", "Bob", "Cy"] { evening.leaves(name) }
  evening.wait_until_midnight()
  evening.arrive("Di", "Di")
  evening.types("Di", "answers")
  expect evening.reads("Di").contains("Ann F . . . . . . . . .")
}

test "answers is in the help, and isn't a name" {
  var evening = rob(3)
  if each(false, true) { _ = evening.bob_misses_midnight() }
  expect evening.asks("Ann", "help").contains("\n  answers  ")
  evening.arrive("stranger", "answers")
  expect evening.reads("stranger") == book.refusal(:name_first)
}

test "once a game has ended, whoever gives a name or rejoins is told to type answers" {
  hint = "Type answers to see how the last game ended."
  has_one_ended = each(false, true)
  var evening = gather(3)
  if has_one_ended {
    evening.types("Ann", "start")
    _ = evening.bob_misses_midnight()
    expect evening.reads("Bob").ends_with(hint)
  }

  evening.skip()
  evening.types("Ann", "start")
  line = each("Di", rejoin_line(evening.page("Ann")))
  evening.arrive("phone", line)
  expect evening.reads("phone").count(hint) == Int(has_one_ended)
  expect not evening.reads("Bob").contains(hint)
}
