import ./board { Report }

const gang: List<Text> = ["Ann", "Bob", "Cy", "Di"]

test "the last choice counts, and a robber who has none hugs" {
  var game = Game.new(gang)
  game.choose(3, :backward)
  game.choose(3, :forward)
  game.choose(1, :forward)
  game.choose(1, none)
  game.promise(0, :backward)
  expect game.slip(3) is none

  game.play_round()
  expect game.board.reports
    == [Report { promises: [:backward, none, none, none], turn: 1, at_gap: 3, did_post: false }]
  expect game.board.promises.all(promise => promise is none)
  expect game.slip(1) == Slip { move: :hug, had: 4, has: 4 }
  expect game.slip(2) == Slip { move: :hug, had: 4, has: 8 }
  expect game.slip(3) == Slip { move: :forward, had: 4, has: 0 }
  expect game.hand(3) == Hand { bags: 0, choice: none }
}

test "the answers are shut until the tenth round has been played" {
  var game = Game.new(gang)
  game.choose(2, :backward)
  for _ in 0..10 {
    expect game.answers() is none
    game.play_round()
  }

  answers = game.answers() else panic("the answers are still shut")
  expect answers[0].moves == [:hug, :hug, :backward, :hug]
  expect answers[9].after.posted == [0, 4, 0, 0]
}
