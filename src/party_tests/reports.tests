// The teacher's comments at the back of the book.
import ./mystery { mystery }

// Ann begins at the street gap, Bob at +1 and Cy at -1, and everybody hugs but for one push
// backward. Returns the ending.
fn ending_after_one_push(pusher: Str, exercise: Int) -> Text {
  var evening = mystery()
  for round in 1..=10 {
    for name in ["Ann", "Bob", "Cy"] {
      evening.types(name, if name == pusher and round == exercise { "backward" } else { "hug" })
    }
  }

  evening.reads("Ann")
}

test "a robber who only hugs can win, and the one who pushed can be left with nothing" {
  page = ending_after_one_push("Bob", 1)
  expect page.contains("Cy 4 0 Top of the class, by hugging.")
  expect page.contains("Ann 0 8 Will be explaining this to a judge.")
  expect page.contains("Bob 0 0 Shares nicely with others.")
}

test "a robber who pushes once and posts a little could do better" {
  page = ending_after_one_push("Ann", 2)
  expect page.contains("Cy has posted seven bags, and wins.")
  expect page.contains("Ann 1 0 Could do better.")
}

test "robbers who cancel out in every exercise try hard" {
  var evening = mystery()
  for _ in 0..10 {
    for (name, move) in [("Ann", "hug"), ("Bob", "f"), ("Cy", "b")] { evening.types(name, move) }
  }

  page = evening.reads("Ann")
  expect page.contains("Ann has posted four bags, and wins.")
  for name in ["Bob", "Cy"] {
    expect page.contains("{name} 0 4 Tries hard, in all directions.")
  }
}
