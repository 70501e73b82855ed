import ./acting { Play, line_up, play_both }
import ./door { Headcount }
import ./game { Game }
import ./reading { one_line }

const gang: List<Text> = ["Maureen", "Colin", "Zoë", "Di"]

test "the figure shows the turn that would bring each robber to the gap" {
  expect figure(Board.new(gang).after(-1, true), 0) == """

        turn needed     robber         posted
                 +2  |  Di             0
                 +1  |  Maureen (you)  0
         STREET GAP  <  Colin          1 $
                 -1  |  Zoë            0
    """
}

test "the outcome says how the door moved, and who posted" {
  (turn, did_post, expected) = each(
    (0, true, "does not move. Maureen is still at the street gap, and posts a bag."),
    (
      -2,
      false,
      "turns two places backward (-2). Zoë stops at the street gap, and has nothing to post.",
    ),
    (
      4,
      true,
      "turns a full circle forward (+4). Maureen is still at the street gap, and posts a bag.",
    ),
  )
  board = Board.new(gang).after(turn, did_post)
  expect one_line(outcome(board, board.reports[0])) == "Pencils down. The door {expected}"
}

test "a robber is told where their bags went, and whose they found" {
  board = Board.new(gang).after(-1, true)
  page = private_sum(board, board.reports[0], 1, Slip { move: :backward, had: 4, has: 2 })
  expect one_line(page)
    == "Private: Colin has four bags. Colin puts them down to push backward. "
      + "Zoë is delighted. Colin finds three bags where Maureen was standing. Colin posts one. "
      + "How many bags has Colin now? 4 - 4 + 3 - 1 = 2"
}

test "a tie shares the win" {
  board = Board.new(gang).after(0, true).after(1, true)
  expect one_line(midnight(board, [0, 3])).contains("Maureen and Di have posted one bag each")
}

test "the verdict says when marks have decided a tie, wholly or in part" {
  board = Board.new(gang).after(0, true).after(1, true).after(1, true)
  tie = "Maureen, Zoë and Di have posted one bag each"
  expect verdict(board, [2]) == "{tie}. Zoë wins on marks."
  expect verdict(board, [0, 3])
    == "{tie}. Maureen and Di share the win on marks. Sharing is covered in Book Two."
  expect verdict(board, [0, 2, 3]) == "{tie}, and share the win. Sharing is covered in Book Two."
}

test "each outcome, private sum and verdict is true of robbers who act the game out" (
  robbers: Headcount,
  plays: [Play; 10],
) {
  others: List<Text> = ["Ed", "Flo", "Gus", "Hal"]
  names = copy (gang + others)[..robbers]
  var game = Game.new(names), places = line_up(robbers)
  for at, play in plays {
    scene = play_both(edit game, edit places, play)
    report = game.board.reports[at]
    at_gap = scene.after[0].seat
    has_moved = scene.before[0].seat != at_gap
    expect one_line(outcome(game.board, report)).ends_with(
      "{names[at_gap]} {if has_moved { "stops" } else { "is still" }} at the street gap, and "
        + if scene.did_post(at_gap) { "posts a bag." } else { "has nothing to post." }
    )

    for seat, name in names {
      slip = game.slip(Seat(seat)) else panic("a round has been played")
      page = one_line(private_sum(game.board, report, Seat(seat), slip))
      expect page.starts_with("Private: {name} has {bags(scene.had(seat))}.")
      expect page.contains("{names[scene.follower(seat)]} is delighted.")
        == (has_moved and scene.put_down(seat) > 0)
      for other in 0..robbers {
        found = scene.put_down(other)
        expect page.contains("finds {bags(found)} where {names[other]} was standing.")
          == (has_moved and found > 0 and scene.follower(other) == seat)
      }

      expect page.contains("posts one.") == scene.did_post(seat)
      expect page.ends_with(" = {scene.has(seat)}") and worked_out(page) == scene.has(seat)
    }
  }

  most = places.map(robber => robber.posted).max() else panic("the door is empty")
  winners = places.filter(robber => robber.posted == most).map(robber => robber.seat).sorted()
  leaders = (game.answers() else panic("the answers are shut"))[9].after.leaders()
  page = one_line(midnight(game.board, leaders))
  expect page.contains(
    "bags. {prose.list(winners.map(seat => names[seat]))} "
      + "{if winners.size == 1 { "has" } else { "have" }} posted {bags(most)}"
  )
  expect page.contains("and {bags(places.sum(robber => robber.held))} in a door.")
}

// Does the arithmetic that a private sum ends with.
fn worked_out(page: Str) -> Int {
  (sum, _) = (page.cut_text("now? ").1 else panic("there's no sum")).cut_text(" = ")
  terms = sum.replace("+ ", "+").replace("- ", "-")
  terms.words().list().sum(term => term.to_int() else panic("{term} isn't a number"))
}
