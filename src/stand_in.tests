import ./door

const gang: List<Text> = ["Ann", "Bob", "Colin", "Di"]

test "a stand-in hugs for a free ride to the gap, and pushes back to stay there" {
  var board = Board.new(gang), rng = random.new(each(0..5))
  board.promises[1] = :forward
  expect best_move(board, 3, 4, edit rng) == :hug
  expect best_move(board, 0, 4, edit rng) == :backward
}

test "a stand-in with nothing to lose pushes the leader away from the gap" {
  var rng = random.new(each(0..5))
  board = Board.new(gang).after(0, true).after(0, true)
  expect best_move(board, 2, 0, edit rng) is not :hug
}

test "Derek keeps most of his costly promises, and Colin few" {
  (character, least, most) = each((Character.derek, 80, 99), (Character.colin, 1, 20))
  var board = Board.new(gang), rng = random.new(1), kept = 0
  board.promises[2] = :forward
  for _ in 0..100 {
    if StandIn.new(character, 2).choice(board, 4, edit rng) is :forward { kept += 1 }
  }

  expect least <= kept <= most
}

test "a stand-in can't be nagged" {
  var colin = StandIn.new(:colin, 2), rng = random.new(each(0..5))
  _ = colin.agrees(Board.new(gang), edit rng)
  expect not colin.agrees(Board.new(gang), edit rng)
}

expect Character.all.size == door.max_robbers
