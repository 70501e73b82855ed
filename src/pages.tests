const gang: List<Text> = ["Maureen", "Colin", "Zoë", "Di"]

// Undoes the wrapping.
fn prose_of(page: Str) -> Text { page.words().list().join(" ") }

test "the figure shows the turn that would bring each robber to the gap" {
  expect figure(Board.new(gang).after(-1, true), 0) == """

        turn needed     robber         posted
                 +2  |  Di             0
                 +1  |  Maureen (you)  0
         STREET GAP  <  Colin          1 $
                 -1  |  Zoë            0
    """
}

test "the outcome says how the door moved, and who posted" {
  (turn, did_post, expected) = each(
    (0, true, "does not move. Maureen is still at the street gap, and posts a bag."),
    (
      -2,
      false,
      "turns two places backward (-2). Zoë stops at the street gap, and has nothing to post.",
    ),
    (
      4,
      true,
      "turns a full circle forward (+4). Maureen is still at the street gap, and posts a bag.",
    ),
  )
  board = Board.new(gang).after(turn, did_post)
  expect prose_of(outcome(board, board.reports[0])) == "Pencils down. The door {expected}"
}

test "a robber is told where their bags went, and whose they found" {
  board = Board.new(gang).after(-1, true)
  page = private_working(board, board.reports[0], 1, Slip { move: :backward, had: 4, has: 2 })
  expect prose_of(page)
    == "Private: Colin has four bags. Colin puts them down to push backward. "
      + "Zoë is delighted. Colin finds three bags where Maureen was standing. Colin posts one. "
      + "How many bags has Colin now? 4 - 4 + 3 - 1 = 2"
}

test "a tie shares the win" {
  board = Board.new(gang).after(0, true).after(1, true)
  expect prose_of(midnight(board, [0, 3])).contains("Maureen and Di have posted one bag each")
}
