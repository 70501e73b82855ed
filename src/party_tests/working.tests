// The `working` command.
import tasks
import ../reading { public_part, rejoin_line }
import ./evening { gather }
import ./mystery { four_accusations, mystery, play_until }

test "working is refused in private between games, and until an exercise has been played" {
  var evening = gather(3)
  for _ in 0..2 {
    evening.expect_refusal("Ann", "working", :not_started)
    evening.types("Ann", "start")
    evening.expect_refusal("Ann", "working", :no_working_yet)
    play_until(edit evening, 11)
  }
}

test "working shows a robber the evidence and their own sums, and a watcher just the evidence" {
  var evening = four_accusations()
  page = evening.asks("Ann", "working")
  expect page.contains("""

    Exercise 1
    Stories: Ann to hug, Cy to hug and Bob to push forward. They add up to
             +1.
    Result:  The door turns one place forward (+1). Bob stops at the street
             gap, and posts a bag.
    Private: Ann has four bags. Ann hugs them. Ann finds four bags where Cy
             was standing. How many bags has Ann now?
             4 + 4 = 8
        Ann accuses Cy of pushing forward.
        Bob accuses Ann of pushing backward.
        Cy accuses Bob of hugging.

    Exercise 2
    """)
  expect page.count("\nExercise ") == 6 and page.count("Private: Ann has") == 6
  expect page.contains("    Ann accuses Bob of pushing backward.\n\nExercise 6\n")
  expect page.ends_with("\nYou can still accuse in exercises 2, 3, 4 and 6.\n")

  evening.arrive("Di", "Di")
  expect evening.asks("Di", "working")
    == "{public_part(page)}You can still accuse in exercises 1, 2, 3, 4, 5 and 6.\n"
}

test "working has the rounds that a robber missed, and changes nothing" {
  var evening = mystery()
  ticket = rejoin_line(evening.page("Ann"))
  evening.leaves("Ann")
  evening.types("Bob", "hug")
  evening.types("Cy", "forward")
  evening.arrive("Ann", ticket)
  evening.types("Ann", "backward")
  deadline = evening.deadline()
  _ = tasks.sleep(5s)

  page = evening.asks("Ann", "working")
  expect page.contains("Ann hugs them.") and page.contains(" 4 + 4 = 8\n")
  expect page.ends_with("\nYou can still accuse in exercise 1.\n")
  expect evening.asks("Ann", "working") == page
  expect evening.game().hand(0).choice == :backward and evening.deadline() == deadline

  evening.types("Ann", "accuse Cy forward")
  expect evening.asks("Ann", "working").ends_with("in every exercise so far.\n")
}
