import random
import ./acting { Play, Scene, line_up, play_both }
import ./door { Headcount }
import ./game { Game }
import ./reading { one_line }

const gang: List<Text> = ["Maureen", "Colin", "Cy", "Di", "Ed", "Flo", "Gus", "Hal"]

test "the answers show every move, mark the broken promises and rank the robbers" {
  var game = Game.new(["Maureen", "Colin", "Di"])
  game.promise(0, :backward)
  game.promise(1, :backward)
  game.choose(0, :backward)
  game.play_round()
  game.promise(2, :hug)
  game.choose(2, :forward)
  game.choose(1, :backward)
  while not game.board.is_over() { game.play_round() }

  truths = game.answers() else panic("the answers are shut")
  expect who_pushed(game.board, truths) == """

        exercise  1   2   3   4   5   6   7   8   9   10
        Maureen   B   .   .   .   .   .   .   .   .   .
        Colin     .!  B   .   .   .   .   .   .   .   .
        Di        .   F!  .   .   .   .   .   .   .   .
        the door  -1  0   0   0   0   0   0   0   0   0
    """
  expect school_reports(game.board, truths, []) == """

                 posted  holding  teacher's comment
        Colin         8        0  Top of the class. See me.
        Maureen       0        0  Shares nicely with others.
        Di            0        4  The driver has gone home.
    """
}

test "a tie for the most marks shares the title, and nobody gets it for 0" {
  expect one_line(mark_book([Tally { name: "Cy", marks: 1 }, Tally { name: "Di", marks: 1 }]))
    == "marks Cy 1 Di 1 Cy and Di share the title of Teacher's Pet, with one mark each."
  expect one_line(mark_book([Tally { name: "Cy", marks: 0 }, Tally { name: "Di", marks: -1 }]))
    == "marks Cy 0 Di -1"
}

fn true_cell(scene: Scene, seat: Int) -> Text {
  move = match scene.moves[seat] {
    :forward => "F"
    :backward => "B"
    :hug => "."
  }

  "{move}{if scene.did_lie(seat) { "!" } else { "" }}"
}

test "the whole page is true of robbers who act the game out" (
  robbers: Headcount,
  plays: [Play; 10],
  seed: Int,
) {
  var game = Game.new(gang[..robbers]), places = line_up(robbers), rng = random.new(seed)
  var scenes = List<Scene>(), questions = List<Exercise>()
  for play in plays {
    scenes.push(play_both(edit game, edit places, play))
    questions.push(exercises.set(game.board, questions, edit rng))
  }

  truths = game.answers() else panic("the answers are shut")
  text = page(game.board, truths, questions, [])
  lines = text.lines().map(one_line)

  // exercises.tests shows that an answer is true of the round that it's given.
  for at, question in questions {
    expect one_line(text).contains(" {at + 1}. {question.answer(truths[at])} ")
  }

  expect not text.contains("Accusations") and not lines.has("marks")
  expect lines.has("the door {scenes.map(scene => signed(scene.turn())).join(" ")}")
  for robber in places {
    name = gang[robber.seat]
    expect lines.has("{name} {scenes.map(scene => true_cell(scene, robber.seat)).join(" ")}")

    report = lines.first_where(line => line.starts_with("{name} {robber.posted} {robber.held} "))
      else panic("{name}'s marks are wrong")
    is_winner = places.all(other => other.posted <= robber.posted)
    lies = scenes.count(scene => scene.did_lie(robber.seat))
    only_hugged = scenes.all(scene => scene.moves[robber.seat] is :hug)
    expect report.contains("Top of the class") == is_winner
    expect report.contains("See me.") == (is_winner and lies > 0)
    expect report.contains("talent for fiction") == (not is_winner and lies >= 3)
    expect only_hugged or not (report.contains("by hugging") or report.contains("let go"))
  }
}
