import ./door { Headcount }
import ./game { Game }

const gang: List<Text> = ["Maureen", "Colin", "Cy", "Di", "Ed", "Flo", "Gus", "Hal"]

// Maureen promises to push backward and Colin to push forward. Then they make `moves`.
fn answer_to(topic: Topic, moves: [Move], subject: Seat = 0) -> Text {
  var game = Game.new(gang[..moves.size])
  game.promise(0, :backward)
  game.promise(1, :forward)
  for seat, move in moves { game.choose(Seat(seat), move) }
  while not game.board.is_over() { game.play_round() }

  exercise = Exercise { topic, subject, names: game.board.names, report: game.board.reports[0] }
  expect exercise.fits()
  exercise.answer((game.answers() else panic("the answers are shut"))[0])
}

test "the answers are true when Maureen pushes and Colin doesn't" {
  (topic, expected) = each(
    (Topic.friendship, "Maureen had no bags. Colin, the friend, had seven bags."),
    (Topic.promises, "Colin broke a promise."),
    (Topic.honest_face, "Maureen really did push backward."),
    (Topic.teamwork, "Maureen helped. Nobody pushed the other way."),
    (Topic.sharing, "Colin had the most equal share, of seven bags."),
    (Topic.polish, "Four bags touched the floor."),
    (Topic.customers, "Maureen had no bags,"),
    (Topic.hands, "Two hands were on the door. The prints match Maureen."),
  )
  expect answer_to(topic, [:backward, :hug, :hug]).starts_with(expected)
}

test "the answers are true of other rounds" {
  expect answer_to(:circle, [:forward, :forward, :forward]).starts_with("No closer")
  expect answer_to(:driver, [:hug, :hug, :hug]).starts_with("Maureen was holding three bags.")
  expect answer_to(:stillness, [:hug, :hug, :hug]).starts_with("Every robber was at rest.")
  expect answer_to(:stillness, [:backward, :hug, :forward])
    .starts_with("Maureen and Cy were pushing")
  expect answer_to(:promises, [:backward, :forward, :hug]).starts_with("No promises were broken.")
  expect answer_to(:honest_face, [:hug, :hug, :hug]).starts_with("Maureen chose to hug.")
  expect answer_to(:teamwork, [:backward, :forward, :forward])
    == "Colin and Cy helped. Maureen pushed the other way."
  expect answer_to(:empty_hands, [:hug, :backward, :hug], subject: 1)
    == "Colin put down four bags in order to go and post one. Cy would like to say thank you."
}

type Play { promises: [Move?; 8], choices: [Move?; 8] }

test "any game gets ten questions and answers, and no topic twice running" (
  robbers: Headcount,
  plays: [Play; 10],
  seed: Int,
) {
  var game = Game.new(gang[..robbers]), rng = random.new(seed), set_so_far = List<Exercise>()
  for play in plays {
    for seat in 0..robbers {
      if play.promises[seat] is some(move) { game.promise(Seat(seat), move) }
      game.choose(Seat(seat), play.choices[seat])
    }

    game.play_round()
    exercise = set(game.board, set_so_far, edit rng)
    expect exercise.question().ends_with("?")
    expect set_so_far.last()?.topic != exercise.topic
    set_so_far.push(exercise)
  }

  for at, working in game.answers() else panic("the answers are shut") {
    expect set_so_far[at].answer(working).ends_with(".")
  }
}
