// The question that the book sets after each round. It's chosen and worded from the board alone.
// Only its answer, which is printed at midnight, draws on what really happened.
import random { Rng }
import ./board { Board, Report }
import ./door { Move, Seat, bags_each, stops_at, sum_of_pushes }
import ./game { Truth }
import ./pages { deed }
import ./prose { bags, capital, count, list, signed }

// A topic with a lower rank suits the round more closely, so it's set sooner.
table Topic   | rank: Int {
  circle      | 0
  friendship  | 1
  empty_hands | 1
  promises    | 1
  honest_face | 1
  stillness   | 1
  teamwork    | 1
  driver      | 2
  sharing     | 2
  polish      | 2
  customers   | 2
  hands       | 2
}

// `subject` is the robber whom the question is about, if it's about one.
pub type Exercise { topic: Topic, subject: Seat, names: List<Text>, report: Report }

// Sets an exercise on the round that has just been played, and goes through the topics in turn.
pub fn set(board: Board, earlier: [Exercise], edit rng: Rng) -> Exercise {
  report = board.reports.last() else panic("a round has just been played")
  var candidates = List<Exercise>()
  for topic in Topic.all {
    for seat in 0..board.names.size {
      exercise = Exercise { topic, subject: Seat(seat), names: board.names, report }
      if exercise.fits() and earlier.last()?.topic != topic { candidates.push(exercise) }
    }
  }

  rng.shuffle(edit candidates)
  candidates.min_by(next => (earlier.count(past => past.topic == next.topic), next.topic.rank))
    else panic("some topics fit any round")
}

fn Exercise.fits(self) -> Bool {
  has_moved = @report.turn % @names.size != 0
  is_at_gap = @subject == @report.at_gap
  match @topic {
    :circle => @report.turn.abs() == @names.size
    :friendship | :teamwork => has_moved
    :empty_hands => has_moved and is_at_gap and not @report.did_post
    :promises => @promises().size >= 2
    :honest_face => @report.promises[@subject] is not none
    :stillness => @report.turn == 0
    :driver => is_at_gap and @report.did_post
    :sharing | :polish | :customers | :hands => true
  }
}

pub fn Exercise.question(self) -> Text {
  name = @names[@subject]
  robbers = count(@names.size, "robber")
  match @topic {
    :circle => "{capital(robbers)} run in a complete circle. How much closer are they to home?"
    :friendship => "{name} left the vault with {bags(bags_each)}. {@names[@follower()]} claims to "
      + "be {name}'s friend, and is now standing exactly where {name} was. "
      + "How many bags has {name} now?"
    :empty_hands => "{name}'s driver holds out both arms for a bag. {name} waves. "
      + "How many bags did {name} put down on the way?"
    :promises => "{capital(count(@promises().size, "robber"))} make promises, which add up to "
      + "{signed(sum_of_pushes(@promises()))}. The door turns by {signed(@report.turn)}. "
      + "How many promises were broken?"
    :honest_face =>
      "{name} promises to {deed(@promise())}. {name} has an honest face. " + "What does {name} do?"
    :stillness =>
      "{capital(robbers)} are in a door. The door is at rest. " + "How many of the robbers are not?"
    :teamwork => "It takes {robbers} one minute to turn a door "
      + "{count(@report.turn.abs(), "place")}. How many of them were helping?"
    :driver => "{name}'s driver is parked on a double yellow line, and asks if there is much "
      + "more to come. How many bags is {name} still holding?"
    :sharing => "{capital(robbers)} agree to share everything equally. Who has the most?"
    :polish => "The floor of the bank has just been polished. How many bags touched it?"
    :customers =>
      "A robber with no bags is, in law, a customer. How many customers are in the door?"
    :hands => "{capital(robbers)} have {count(2 * @names.size, "hand")} between them. "
      + "Ignoring friction, how many hands were on the door?"
  }
}

// Each answer can be read without turning back to its question.
pub fn Exercise.answer(self, truth: Truth) -> Text {
  name = @names[@subject]
  held = truth.after.held
  move = truth.moves[@subject]
  pushers = @who(seat => truth.moves[seat] is not :hug)
  match @topic {
    :circle => "No closer to home. But everybody pushed, and gets a mark for effort."
    :friendship => "{name} had {bags(held[@subject])}. {@names[@follower()]}, the friend, had "
      + "{bags(held[@follower()])}."
    :empty_hands => match dropped(truth, @subject) {
      0 => "{name} had no bags to put down, and only came for the fresh air."
      else => "{name} put down {bags(dropped(truth, @subject))} in order to go and post one. "
        + "{@names[@follower()]} would like to say thank you."
    }
    :promises => {
      fibbers = @who(seat => truth.breaks_promise(@report, seat))
      if fibbers.is_empty() { return "No promises were broken. This is not a misprint." }
      "{list(fibbers)} {if fibbers.size == 1 { "broke" } else { "each broke" }} a promise."
    }
    :honest_face => if move == @promise() {
      "{name} really did {deed(move)}. Do not expect this in the examination."
    } else {
      "{name} chose to {deed(move)}. The honest face was there to mislead you."
    }
    :stillness => if pushers.is_empty() {
      "Every robber was at rest. Each was waiting for a friend to push."
    } else {
      "{list(pushers)} were pushing as hard as they could. The forces were equal and opposite."
    }
    :teamwork => {
      helpers = @who(seat => truth.moves[seat].push * @report.turn > 0)
      hinderers = @who(seat => truth.moves[seat].push * @report.turn < 0)
      others = if hinderers.is_empty() { "Nobody" } else { list(hinderers) }
      "{list(helpers)} helped. {others} pushed the other way."
    }
    :driver => "{name} was holding {bags(held[@subject])}. The driver got a ticket."
    :sharing => {
      richest = @who(seat => held.all(other => other <= held[seat]))
      if richest.size == @names.size { return "The shares were equal. This was an accident." }
      "{list(richest)} had the most equal share, of {bags(held.max() else panic("no robbers"))}."
    }
    :polish => {
      total = List.filled_by(@names.size, seat => dropped(truth, seat)).sum()
      "{capital(bags(total))} touched the floor. The cleaner is {if total == 0 { "pleased" } else { "a witness" }}."
    }
    :customers => {
      customers = @who(seat => held[seat] == 0)
      if customers.is_empty() {
        return "There were no customers. It was a quiet night for banking."
      }

      "{list(customers)} had no bags, and could have asked about a savings account."
    }
    :hands => if pushers.is_empty() {
      "No hands were on the door. It is a mystery why it did not turn."
    } else {
      "{capital(count(2 * pushers.size, "hand"))} were on the door. The prints match {list(pushers)}."
    }
  }
}

// The robber who has stopped where the subject stood.
fn Exercise.follower(self) -> Int { stops_at(@subject, -@report.turn, @names.size) }

fn Exercise.promises(self) -> List<Move> { @report.promises.filter_map(promise => promise) }

fn Exercise.promise(self) -> Move {
  @report.promises[@subject] else panic("this topic only fits a robber who made a promise")
}

fn Exercise.who(self, matches: fn(Int) -> Bool) -> List<Text> {
  var names = List<Text>()
  for seat, name in @names {
    if matches(seat) { names.push(name) }
  }

  names
}

fn dropped(truth: Truth, seat: Int) -> Int {
  if truth.moves[seat] is :hug { 0 } else { truth.before.held[seat] }
}
