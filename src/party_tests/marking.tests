// What the accusations earn at midnight, and how that settles a tie.
import ../reading { reprint_of }
import ./mystery { mystery, play_until, seven_accusations }

test "at midnight each accusation is marked, and answers repeats that after its maker has left" {
  var evening = seven_accusations()
  play_until(edit evening, 11)
  page = evening.page("Bob")
  expect page.ends_with("""


    Accusations in exercise 1
        Ann accuses Cy of pushing forward. Right (+3).
        Bob accuses Ann of pushing backward. Wrong (-1).
        Cy accuses Bob of hugging. Right (+3).
        Di accuses Cy of pushing forward. Right (+3).

    Accusations in exercise 5
        Ann accuses Bob of pushing backward. Wrong (-1).
        Di accuses Cy of pushing backward. Right (+3).

    Accusations in exercise 9
        Di accuses Cy of pushing forward. Right (+3).

             marks
        Di       9
        Cy       3
        Ann      2
        Bob     -1

    Di is Teacher's Pet, with nine marks, and may clean the blackboard.

    Type start to rob it again.

    """)

  evening.leaves("Di")
  expect evening.asks("Cy", "answers") == reprint_of(page)
}

test "a watcher who leaves isn't marked, even if somebody takes the name, but a robber is" {
  var evening = seven_accusations()
  evening.leaves("Di")
  evening.arrive("Di", "Di")
  expect evening.asks("Di", "working").count(" accuses ") == 4
  evening.leaves("Cy")
  evening.skip()
  for name in ["Ann", "Bob"] { evening.types(name, "hug") }
  page = evening.reads("Di")
  expect page.count(" accuses ") == 4 and not page.contains("Di accuses")
  expect page.contains("Ann wins on marks.")
  expect page.contains("marks Cy 3 Ann 2 Bob -1 Cy is Teacher's Pet, with three marks")
}

test "lying isn't enough for marks: the move has to be exactly right" {
  var evening = mystery()
  play_until(edit evening, 2)
  evening.types("Ann", "accuse Bob backward")
  evening.types("Bob", "accuse Ann backward")
  play_until(edit evening, 11)
  page = evening.reads("Cy")
  expect page.contains("marks Cy 0 Ann -1 Bob -1 Type start") and not page.contains("Pet")
}

test "marks separate robbers who tie for most bags, but don't beat a bag" {
  var evening = seven_accusations()
  play_until(edit evening, 11)
  page = evening.reads("Di")
  expect page.contains("Ann and Bob have posted four bags each. Ann wins on marks.")
  expect page.count("Top of the class") == 1
  expect page.contains("teacher's comment Ann 4 4 Top of the class, by hugging. Bob 4 0 Must learn")
}

test "robbers who are level on marks too share the win, even below 0" {
  var evening = mystery()
  play_until(edit evening, 2)
  evening.types("Ann", "accuse Bob backward")
  evening.types("Bob", "accuse Ann backward")
  play_until(edit evening, 11)
  page = evening.reads("Cy")
  expect page.contains("Ann and Bob have posted four bags each, and share the win.")
  expect page.count("Top of the class") == 2 and not page.contains("on marks")
}
