// One game, from ten to midnight until midnight. Its secrets are private to this module, and leave
// it only by `hand`, `slip`, `slips` and `answers`.
import ./board { Board, Report, rounds }
import ./door { Door, Move, Seat, max_robbers, min_robbers, sum_of_pushes }

// What really happened in a round. It's secret until midnight.
pub data Truth { moves: List<Move>, before: Door, after: Door }

pub fn Truth.breaks_promise(self, report: Report, seat: Int) -> Bool {
  report.promises[seat] is some(promised) and promised != @moves[seat]
}

// What one robber knows of their own affairs, now and in a round that has been played.
pub data Hand { bags: Int, choice: Move? }
pub data Slip { move: Move, had: Int, has: Int }

fn Truth.slip(self, seat: Seat) -> Slip {
  Slip { move: @moves[seat], had: @before.held[seat], has: @after.held[seat] }
}

pub type Game {
  pub readonly board: Board,
  door: Door,
  choices: List<Move?>,
  truths: List<Truth> = [],
}
  claim @board.names.size == @door.held.size and @choices.size == @door.held.size
  claim @board.promises.size == @door.held.size
  claim @truths.size == @board.reports.size and @truths.size <= rounds
  claim every truth in @truths {
    truth.moves.size == @choices.size
      and truth.before.held.size == @choices.size
      and truth.after.held.size == @choices.size
  }
  // The board tells the truth.
  claim @board.posted == @door.posted and @board.at_gap == @door.at_gap
  claim if @truths.last() is some(latest) { latest.after.posted == @door.posted }

pub fn Game.new(names: [Text]) -> Game {
  require min_robbers <= names.size <= max_robbers
  claim result.truths.is_empty() and result.choices.all(choice => choice is none)

  Game {
    board: Board.new(names),
    door: Door.new(names.size),
    choices: List.filled(names.size, none),
  }
}

// Makes, changes or withdraws a robber's secret choice.
pub fn Game.choose(edit self, seat: Seat, choice: Move?) {
  require seat < @board.names.size
  claim @choices[seat] == choice and @hand(seat).choice == choice

  // Nothing that anybody else can see changes.
  claim identical(self, Game { ..old self, choices: @choices })
  claim every other in 0..@choices.size {
    if other != seat { @hand(other) == (old self).hand(other) }
  }

  @choices[seat] = choice
}

// Makes, changes or withdraws a public promise, which binds nobody.
pub fn Game.promise(edit self, seat: Seat, move: Move?) {
  require seat < @board.names.size
  claim @board.promises[seat] == move
  claim identical(self, Game {
    ..old self,
    board: Board { ..old @board, promises: @board.promises },
  })

  claim every other in 0..@choices.size {
    if other != seat { @board.promises[other] == (old @board).promises[other] }
  }

  @board.promises[seat] = move
}

pub fn Game.play_round(edit self) {
  require not @board.is_over()
  spec moves_made = (old @choices).map(choice => choice else :hug)

  // Each robber does what they chose, or hugs if they didn't, and that's what is written down.
  claim @door == turned(old @door, moves_made)
  claim @truths == old @truths + [Truth { moves: moves_made, before: old @door, after: @door }]

  // No choice carries over to the next round.
  claim every choice in @choices { choice is none }

  // The board learns only how far the door turned, and whether a bag was posted.
  claim @board == (old @board).after(sum_of_pushes(moves_made), @door.posted != old @door.posted)

  moves = @choices.map(choice => choice else :hug)
  after = turned(@door, moves)
  did_post = after.posted[after.at_gap] > @door.posted[after.at_gap]
  @truths.push(Truth { moves, before: @door, after })
  @board = @board.after(sum_of_pushes(moves), did_post)
  @door = after
  @choices = List.filled(moves.size, none)
}

pub spec fn Game.choice_at(self, seat: Int) -> Move? { try @choices.get(seat) }

// A robber has no choice and no promise, so they'll hug, and that will be their story.
pub spec fn Game.is_blank(self, seat: Int) -> Bool {
  @choice_at(seat) is none and @board.promises.get(seat) is some(none)
}

// The boards are the same, and the same robbers have decided.
pub spec fn Game.looks_like(self, other: Game) -> Bool {
  @board == other.board
    and every seat in 0..@choices.size { (@choices[seat] is none) == (other.choices[seat] is none) }
}

pub spec fn Game.has_same_hand(self, other: Game, seat: Int) -> Bool {
  @choices.get(seat) == other.choices.get(seat)
    and @door.held.get(seat) == other.door.held.get(seat)
}

// A robber made the same move in each round of both games, and had the same bags before and after.
pub spec fn Game.has_same_slips(self, other: Game, seat: Int) -> Bool {
  opaque

  @truths.size == other.truths.size and every at, truth in @truths {
    truth.moves.get(seat) == other.truths[at].moves.get(seat)
      and truth.before.held.get(seat) == other.truths[at].before.held.get(seat)
      and truth.after.held.get(seat) == other.truths[at].after.held.get(seat)
  }
}

pub proof fn slips_agree(one: Game, other: Game, seat: Seat) {
  require one.has_same_slips(other, seat), seat < one.board.names.size == other.board.names.size
  claim one.slips(seat) == other.slips(seat)
}

pub proof fn one_more_slip(
  one: Game,
  other: Game,
  one_before: Game,
  other_before: Game,
  seat: Seat,
) {
  require seat < one.board.names.size == other.board.names.size
  require one.is_one_round_after(one_before), other.is_one_round_after(other_before)
  require one_before.has_same_slips(other_before, seat), one.slip(seat) == other.slip(seat)
  claim one.has_same_slips(other, seat)
}

// Only this round's choices and promises may differ.
pub spec fn Game.has_same_past(self, before: Game) -> Bool {
  @board.names == before.board.names
    and @board.reports == before.board.reports
    and @door == before.door
    and @truths == before.truths
}

// One more round has been written down, and the earlier ones are as they were.
pub spec fn Game.is_one_round_after(self, before: Game) -> Bool {
  opaque

  @truths.last() is some(latest) and @truths == before.truths + [latest]
}

pub spec fn Game.is_untouched(self, before: Game, seat: Int) -> Bool {
  @choices.get(seat) == before.choices.get(seat)
    and @board.promises.get(seat) == before.board.promises.get(seat)
}

// Nobody has interfered with a robber since `before`. Their choice and promise still stand, or else
// a round has been played and written down with just those, and they have yet to make new ones.
pub spec fn Game.respects(self, before: Game, seat: Int) -> Bool {
  choice = before.choices.get(seat) else return true
  promise = before.board.promises[seat]
  if @board.names != before.board.names { return false }
  played = before.truths.size
  if @truths.size == played { return @is_untouched(before, seat) }

  @truths.size == played + 1
    and @truths[played].moves.get(seat) == (choice else :hug)
    and @board.reports[played].promises.get(seat) == some(promise)
    and @choices[seat] is none
    and @board.promises[seat] is none
}

fn turned(before: Door, moves: [Move]) -> Door {
  var after = copy before
  after.turn(moves)
  after
}

pub fn Game.hand(self, seat: Seat) -> Hand {
  Hand { bags: @door.held[seat], choice: @choices[seat] }
}

// Returns none before the first round has been played.
pub fn Game.slip(self, seat: Seat) -> Slip? { (try @truths.last()).slip(seat) }

// Returns one for each round that has been played.
pub fn Game.slips(self, seat: Seat) -> List<Slip> {
  require seat < @board.names.size
  claim never panics
  claim result.size == @truths.size
  claim every at, slip in result {
    @truths[at].moves.get(seat) == slip.move
      and @truths[at].before.held.get(seat) == slip.had
      and @truths[at].after.held.get(seat) == slip.has
  }

  @truths.map(truth => truth.slip(seat))
}

// The back of the book stays shut until midnight, and then has every round in it.
pub fn Game.answers(self) -> List<Truth>? {
  claim (result is none) == (@board.reports.size < rounds)
  claim if result is some(truths) { truths == @truths and truths.size == rounds }
  claim if result is some(truths) { truths[rounds - 1].after.posted == @board.posted }

  if @board.is_over() { @truths } else { none }
}
