// What becomes of a robber who is cut off, and how their ticket gets them back in.
import ../book
import ../reading { rejoin_line }
import ./evening { Evening, friends, gather, rob }
import ./mystery { mystery }

// Ann promises forward, chooses forward and is cut off. Returns her rejoin line too.
fn ann_is_cut_off() -> (Evening, Text) {
  var evening = mystery()
  ticket = rejoin_line(evening.page("Ann"))
  for line in ["promise forward", "forward"] { evening.types("Ann", line) }
  evening.skip()
  evening.leaves("Ann")
  (evening, ticket)
}

test "a robber who disconnects hugs, isn't waited for, and can't be impersonated" {
  var evening = rob(3)
  evening.types("Ann", "forward")
  evening.types("Bob", "hug")
  evening.leaves("Ann")
  evening.arrive("stranger", "ann")
  expect evening.reads("stranger") == book.refusal(:seat_kept)

  evening.leaves("Cy")
  expect evening.reads("Bob").contains("The door does not move.")
}

test "a robber who is cut off has their promise withdrawn, and isn't called a liar" {
  var (evening, _) = ann_is_cut_off()
  for name in ["Bob", "Cy"] {
    expect evening.page(name) == "Ann has left.\nAnn's promise is withdrawn.\n"
  }

  expect not evening.asks("Bob", "look").contains("promises")
  evening.everybody_types("hug")
  expect evening.asks("Bob", "working").contains("Stories: Ann to hug,")
  evening.expect_refusal("Bob", "accuse Ann hug", :own_story)

  for _ in 2..10 { evening.everybody_types("hug") }
  evening.skip()
  evening.leaves("Cy")
  expect evening.page("Bob") == "Cy has left.\n"
  evening.types("Bob", "hug")
  page = evening.reads("Bob")
  expect page.contains("Ann . . . . . . . . . .") and not page.contains("marks")
  expect page.count("!") == page.count("! broke a promise")
}

test "a promise made after coming back counts, and stands once its exercise has been played" {
  var (evening, ticket) = ann_is_cut_off()
  evening.arrive("Ann", ticket)
  evening.types("Ann", "promise backward")
  evening.everybody_types("hug")
  evening.types("Ann", "promise forward")
  evening.leaves("Ann")
  expect evening.announces("Bob", "accuse Ann hug in 1")
    == "Bob accuses Ann of hugging in exercise 1.\n"

  for _ in 2..=10 { evening.everybody_types("hug") }
  page = evening.reads("Bob")
  expect page.contains("Ann .! . . . . . . . . .") and page.contains("marks Bob 3 ")
}

test "a robber who was cut off gets back in with their own ticket, for that game only" {
  var evening = gather(3)
  evening.types("Ann", "start")
  line = rejoin_line(evening.page("Ann"))
  expect not evening.reads("Bob").contains(line)
  evening.types("Bob", line)
  expect evening.reads("Bob") == book.refusal(:already_here)

  evening.leaves("Ann")
  evening.arrive("Ann", each("rejoin {"0".repeat(32)}", line[..line.size - 1] + ""))
  expect evening.reads("Ann") == book.refusal(:bad_ticket)
  evening.types("Ann", line)
  expect evening.reads("Ann").contains("Ann (you)")
  for _ in 0..10 {
    evening.types("Ann", "forward")
    evening.types("Bob", "hug")
    evening.types("Cy", "hug")
  }

  expect evening.reads("Bob").contains("Ann F F F F F F F F F F")
  evening.types("Ann", "start")
  evening.arrive("stranger", line)
  expect evening.reads("stranger") == book.refusal(:bad_ticket)
}

test "a robber who leaves the ticket off their rejoin line can try again" {
  var evening = gather(3)
  evening.types("Ann", "start")
  line = rejoin_line(evening.page("Ann"))
  evening.leaves("Ann")
  evening.arrive("Ann", "rejoin")
  evening.types("Ann", line)
  expect evening.reads("Ann").contains("Ann (you)")
}

test "a ticket can't be worked out from the party's seed" {
  var lines = Set<Text>()
  for _ in 0..2 {
    var evening = gather(3, seed: 1)
    evening.types("Ann", "start")
    for name in friends[..3] { lines.add(rejoin_line(evening.page(name))) }
  }

  expect lines.size == 6
}

test "a ticket takes over from a connection that hasn't closed" {
  var evening = gather(3)
  evening.types("Ann", "start")
  line = rejoin_line(evening.page("Ann"))
  evening.arrive("phone", line)
  evening.types("phone", "forward")

  evening.types("Ann", "backward")
  expect evening.party.collect(evening.client("Ann")).is_last
  evening.leaves("Ann")
  evening.types("Bob", "hug")
  evening.types("Cy", "hug")
  expect evening.reads("phone").contains("Ann puts them down to push forward.")
}

test "a ticket that takes over withdraws nothing, and a silent robber still breaks a promise" {
  var evening = mystery()
  ticket = rejoin_line(evening.page("Ann"))
  for line in ["promise forward", "forward"] { evening.types("Ann", line) }
  evening.arrive("phone", ticket)
  evening.leaves("Ann")
  evening.types("Bob", "promise backward")
  expect evening.promise_of("Ann") == :forward

  evening.wait_until_midnight()
  page = evening.reads("Cy")
  expect page.contains("Ann F . . . . . . . . .") and page.contains("Bob .! . . . . . . . . .")
  expect not page.contains("withdrawn")
}

// talk.stet may be holding a line back, to slow its typist down, when the ticket is used.
test "a line that's still on its way from a replaced connection is ignored" {
  var evening = gather(3)
  evening.types("Ann", "start")
  line = rejoin_line(evening.page("Ann"))
  evening.arrive("phone", line)
  evening.skip()

  evening.types("Ann", each("forwrad", line))
  expect evening.reads("Bob") == "" and evening.reads("phone") == ""
}
