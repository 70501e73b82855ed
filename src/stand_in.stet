// Robbers who make up the numbers. Like any player, one sees only the board and its own bags.
import random { Rng }
import ./accusations { Accusation }
import ./board { Board, rounds }
import ./door { Move, Seat, bags_each, stops_at, sum_of_pushes }

// `honesty` is the chance of keeping a promise even at a loss, and `eagerness` that of offering a
// push, or of agreeing to a request. There are as many as a door has seats, so guests who share
// their names always leave enough.
pub table Character | title: Str | honesty: F64 | eagerness: F64 | motto: Str {
  colin             | "Colin"    | 0.1          | 0.9            | "I am your friend."
  maureen           | "Maureen"  | 0.8          | 0.6            | "I am sure we can all be sensible."
  derek             | "Derek"    | 0.9          | 0.8            | "Is this not the way to the toilets?"
  brenda            | "Brenda"   | 0.3          | 0.3            | "These bags and I have been through a lot."
  nigel             | "Nigel"    | 0.5          | 0.5            | "I have drawn a diagram."
  pauline           | "Pauline"  | 0.7          | 0.4            | "I only came for the buffet."
  keith             | "Keith"    | 0.6          | 0.9            | "I have never lost to a door."
  sandra            | "Sandra"   | 0.2          | 0.6            | "Would I lie to you at New Year?"
}

pub type StandIn {
  pub readonly character: Character,
  pub readonly seat: Seat,
  asked_in_round: Int = 0,
}

pub fn StandIn.new(character: Character, seat: Seat) -> StandIn { StandIn { character, seat } }

pub fn StandIn.promise(self, board: Board, bags: Int, edit rng: Rng) -> Move {
  best = best_move(board, @seat, bags, edit rng)
  is_posting = board.at_gap == @seat and bags > 0
  if best is not :hug or is_posting { return best }

  // One volunteer is enough. If everybody pushed, nobody would have a bag to post.
  has_volunteer = board.promises.any(promise => promise is some(:forward | :backward))
  if has_volunteer or not rng.chance(@character.eagerness) { return :hug }
  if rng.chance(0.5) { :forward } else { :backward }
}

// Returns whether it will promise what it has been asked to. Asking twice in a round doesn't help.
pub fn StandIn.agrees(edit self, board: Board, edit rng: Rng) -> Bool {
  replace(edit @asked_in_round, board.round()) != board.round() and rng.chance(@character.eagerness)
}

pub fn StandIn.choice(self, board: Board, bags: Int, edit rng: Rng) -> Move {
  if board.promises[@seat] is some(promised) and rng.chance(@character.honesty) { return promised }
  best_move(board, @seat, bags, edit rng)
}

// Returns the accusation that one of the stand-ins makes, if the last round's stories don't add up.
// It goes only by the board, since going by its own move would give that away.
pub fn accusation(robbers: [StandIn], board: Board, edit rng: Rng) -> Accusation? {
  claim if result is some(made) {
    robbers.any(robber => robber.character.title == made.accuser)
  }

  report = try board.reports.last()
  stories = report.stories()
  unexplained = report.turn - sum_of_pushes(stories)
  if unexplained == 0 or board.is_over() { return none }

  lies = possible_lies(stories, report.turn)
  var candidates = robbers.flat_map(robber => {
    lies.filter(((accused, _)) => accused != robber.seat).map(((accused, move)) => Accusation {
      accuser: robber.character.title,
      accused,
      move,
      exercise: board.reports.size,
    })
  })

  rng.shuffle(edit candidates)
  candidates.min_by(made => (unexplained - (made.move.push - stories[made.accused].push)).abs())
}

// Returns each move that isn't a robber's story, and that the turn doesn't rule out.
fn possible_lies(stories: [Move], turn: Int) -> List<(Seat, Move)> {
  var lies = List<(Seat, Move)>()
  for seat, story in stories {
    for move in Move.all {
      // The other robbers have to make up the rest of the turn, with one push each.
      if move != story and (turn - move.push).abs() <= stories.size - 1 {
        lies.push((Seat(seat), move))
      }
    }
  }

  lies
}

fn best_move(board: Board, seat: Seat, bags: Int, edit rng: Rng) -> Move {
  var moves: List<Move> = [:forward, :backward, :hug]
  rng.shuffle(edit moves)
  moves.max_by(move => prospects(board, seat, bags, move)) else panic("there are three moves")
}

// Scores a move, supposing that every promise is kept and that the silent will hug.
fn prospects(board: Board, seat: Seat, bags: Int, move: Move) -> Int {
  robbers = board.names.size
  var moves = board.promises.map(promise => promise else :hug)
  moves[seat] = move
  turn = sum_of_pushes(moves)
  forerunner = stops_at(seat, turn, robbers)
  at_gap = stops_at(board.at_gap, -turn, robbers)

  average = (bags_each * robbers - board.posted.sum()) / robbers
  found = if moves[forerunner] is :hug { 0 } else if forerunner == seat { bags } else { average }
  held = found + if move is :hug { bags } else { 0 }

  // A bag is worth holding only while there's time to post it, and a leader is worth stopping.
  keeping = min(held, (rounds - board.round()).ceil_div(2))
  if at_gap == seat {
    return keeping + if held > 0 { 4 } else { 0 }
  }

  keeping - max(board.posted[at_gap] - board.posted[seat], 0)
}
