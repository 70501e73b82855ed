import ./acting { Play, Scene, line_up, play_both }
import ./door { Headcount }
import ./game { Game }

const gang: List<Text> = ["Maureen", "Colin", "Cy", "Di", "Ed", "Flo", "Gus", "Hal"]

// Maureen promises to push backward and Colin to push forward. Then they make `moves`.
fn answer_to(topic: Topic, moves: [Move], subject: Seat = 0) -> Text {
  var game = Game.new(gang[..moves.size])
  game.promise(0, :backward)
  game.promise(1, :forward)
  for seat, move in moves { game.choose(Seat(seat), move) }
  while not game.board.is_over() { game.play_round() }

  exercise = Exercise { topic, subject, names: game.board.names, report: game.board.reports[0] }
  expect exercise.fits()
  exercise.answer((game.answers() else panic("the answers are shut"))[0])
}

test "the answers are true when Maureen pushes and Colin doesn't" {
  (topic, expected) = each(
    (Topic.friendship, "Maureen had no bags. Colin, the friend, had seven bags."),
    (Topic.promises, "Colin broke a promise."),
    (Topic.honest_face, "Maureen really did push backward."),
    (Topic.teamwork, "Maureen helped. Nobody pushed the other way."),
    (Topic.sharing, "Colin had the most equal share, of seven bags."),
    (Topic.polish, "Four bags touched the floor."),
    (Topic.customers, "Maureen had no bags,"),
    (Topic.hands, "Two hands were on the door. The prints match Maureen."),
  )
  expect answer_to(topic, [:backward, :hug, :hug]).starts_with(expected)
}

test "the answers are true of other rounds" {
  expect answer_to(:circle, [:forward, :forward, :forward]).starts_with("No closer")
  expect answer_to(:driver, [:hug, :hug, :hug]).starts_with("Maureen was holding three bags.")
  expect answer_to(:stillness, [:hug, :hug, :hug]).starts_with("Every robber was at rest.")
  expect answer_to(:stillness, [:backward, :hug, :forward])
    .starts_with("Maureen and Cy were pushing")
  expect answer_to(:promises, [:backward, :forward, :hug]).starts_with("No promises were broken.")
  expect answer_to(:honest_face, [:hug, :hug, :hug]).starts_with("Maureen chose to hug.")
  expect answer_to(:teamwork, [:backward, :forward, :forward])
    == "Colin and Cy helped. Maureen pushed the other way."
  expect answer_to(:empty_hands, [:hug, :backward, :hug], subject: 1)
    == "Colin put down four bags in order to go and post one. Cy would like to say thank you."
}

test "any game gets ten questions and answers, and no topic twice running" (
  robbers: Headcount,
  plays: [Play; 10],
  seed: Int,
) {
  var game = Game.new(gang[..robbers]), places = line_up(robbers)
  var rng = random.new(seed), set_so_far = List<Exercise>()
  for play in plays {
    scene = play_both(edit game, edit places, play)
    exercise = set(game.board, set_so_far, edit rng)
    expect true_question(exercise.topic, exercise.subject, scene) is some(facts)
      and exercise.question().contains(facts)
    expect exercise.question().ends_with("?")
    expect set_so_far.last()?.topic != exercise.topic
    set_so_far.push(exercise)
  }

  for at, truth in game.answers() else panic("the answers are shut") {
    expect set_so_far[at].answer(truth).ends_with(".")
  }
}

// Returns the facts that a question states, or none if it would be untrue of this round.
fn true_question(topic: Topic, subject: Int, scene: Scene) -> Text? {
  name = scene.names[subject]
  robbers = count(scene.names.size, "robber")
  has_moved = scene.follower(subject) != subject
  promises = scene.promises.filter_map(promise => promise)
  promised = promises.count(move => move is :forward) - promises.count(move => move is :backward)
  (is_true, facts): (Bool, Text) = match topic {
    :circle => (
      scene.moves.all(move => move is not :hug and move == scene.moves[0]),
      "{capital(robbers)} run in a complete circle.",
    )
    :friendship => (
      has_moved,
      "{name} left the vault with four bags. {scene.names[scene.follower(subject)]} claims to be "
        + "{name}'s friend, and is now standing exactly where {name} was. "
        + "How many bags has {name} now?",
    )
    :empty_hands => (
      has_moved and scene.after[0].seat == subject and not scene.did_post(subject),
      "{name}'s driver holds out both arms for a bag. {name} waves. How many bags did {name} put",
    )
    :promises => (
      promises.size > 1,
      "{capital(count(promises.size, "robber"))} make promises, which add up to "
        + "{signed(promised)}. The door turns by {signed(scene.turn())}.",
    )
    :honest_face => (true, "{name} promises to {deed(try scene.promises[subject])}.")
    :stillness => (scene.turn() == 0, "{capital(robbers)} are in a door. The door is at rest.")
    :teamwork => (
      has_moved,
      "It takes {robbers} one minute to turn a door {count(scene.turn().abs(), "place")}.",
    )
    :driver => (scene.did_post(subject), "How many bags is {name} still holding?")
    :sharing => (true, "{capital(robbers)} agree to share everything equally. Who has the most?")
    :polish => (true, "How many bags touched it?")
    :customers => (true, "How many customers are in the door?")
    :hands => (true, "{capital(robbers)} have {count(2 * scene.names.size, "hand")} between them.")
  }

  if is_true { facts } else { none }
}

// Returns how the answer has to begin. What follows is only a joke.
fn true_answer(topic: Topic, subject: Int, scene: Scene) -> Text {
  name = scene.names[subject]
  follower = scene.follower(subject)
  forward = scene.who(seat => scene.moves[seat] is :forward)
  backward = scene.who(seat => scene.moves[seat] is :backward)
  (helpers, hinderers) = if forward.size > backward.size {
    (forward, backward)
  } else {
    (backward, forward)
  }

  pushers = scene.who(seat => scene.moves[seat] is :forward | :backward)
  liars = scene.who(seat => scene.did_lie(seat))
  customers = scene.who(seat => scene.has(seat) == 0)
  most = scene.after.map(robber => robber.held).max() else panic("the door is empty")
  richest = scene.who(seat => scene.has(seat) == most)
  match topic {
    :circle => "No closer to home. But everybody pushed"
    :friendship => "{name} had {bags(scene.has(subject))}. "
      + "{scene.names[follower]}, the friend, had {bags(scene.has(follower))}."
    :empty_hands if scene.had(subject) == 0 => "{name} had no bags to put down"
    :empty_hands => "{name} put down {bags(scene.put_down(subject))} in order to go and post one. "
      + "{scene.names[follower]} would like"
    :promises if liars.is_empty() => "No promises were broken."
    :promises if liars.size == 1 => "{liars[0]} broke a promise."
    :promises => "{list(liars)} each broke a promise."
    :honest_face if scene.did_lie(subject) => "{name} chose to {deed(scene.moves[subject])}."
    :honest_face => "{name} really did {deed(scene.moves[subject])}."
    :stillness if pushers.is_empty() => "Every robber was at rest."
    :stillness => "{list(pushers)} were pushing"
    :teamwork if hinderers.is_empty() => "{list(helpers)} helped. Nobody pushed the other way."
    :teamwork => "{list(helpers)} helped. {list(hinderers)} pushed the other way."
    :driver => "{name} was holding {bags(scene.has(subject))}."
    :sharing if richest == scene.names => "The shares were equal."
    :sharing => "{list(richest)} had the most equal share, of {bags(most)}."
    :polish => "{capital(bags(scene.seats().sum(seat => scene.put_down(seat))))} touched the floor."
    :customers if customers.is_empty() => "There were no customers."
    :customers => "{list(customers)} had no bags"
    :hands if pushers.is_empty() => "No hands were on the door."
    :hands => "{capital(count(2 * pushers.size, "hand"))} were on the door. "
      + "The prints match {list(pushers)}."
  }
}

// Tries every exercise that could be set on each round, and not just the one that would be.
fn expect_true_exercises(robbers: Headcount, plays: [Play]) {
  var game = Game.new(gang[..robbers]), places = line_up(robbers), scenes = List<Scene>()
  for play in plays { scenes.push(play_both(edit game, edit places, play)) }
  while not game.board.is_over() { game.play_round() }

  truths = game.answers() else panic("the answers are shut")
  for at, scene in scenes {
    report = game.board.reports[at]
    for topic in Topic.all {
      for subject in 0..robbers {
        exercise = Exercise { topic, subject: Seat(subject), names: scene.names, report }
        question = true_question(topic, subject, scene)
        expect exercise.fits() == (question is not none)
        facts = question else continue
        expect exercise.question().contains(facts)
        expect exercise.answer(truths[at]).starts_with(true_answer(topic, subject, scene))
      }
    }
  }
}

test "every question and answer is true of robbers who act the game out" (
  robbers: Headcount,
  plays: [Play; 10],
) {
  expect_true_exercises(robbers, plays)
}

// Drawn games seldom have a full circle, or a round in which everybody hugs.
test "they are true of every first round that three robbers can play" {
  var play = Play {}
  play.choices[0] = each(Move.all)
  play.choices[1] = each(Move.all)
  play.choices[2] = each(Move.all)
  expect_true_exercises(3, [play])
}
