import ./game { Game }

test "the answers show every move, mark the broken promises and rank the robbers" {
  var game = Game.new(["Maureen", "Colin", "Di"])
  game.promise(0, :backward)
  game.promise(1, :backward)
  game.choose(0, :backward)
  game.play_round()
  game.promise(2, :hug)
  game.choose(2, :forward)
  game.choose(1, :backward)
  while not game.board.is_over() { game.play_round() }

  workings = game.answers() else panic("the answers are shut")
  expect who_pushed(game.board, workings) == """

        exercise  1   2   3   4   5   6   7   8   9   10
        Maureen   B   .   .   .   .   .   .   .   .   .
        Colin     .!  B   .   .   .   .   .   .   .   .
        Di        .   F!  .   .   .   .   .   .   .   .
        the door  -1  0   0   0   0   0   0   0   0   0
    """
  expect school_reports(game.board, workings) == """

                 posted  holding  teacher's comment
        Colin         8        0  Top of the class. See me.
        Maureen       0        0  Shares nicely with others.
        Di            0        4  The driver has gone home.
    """
}
