// The revolving door and the bags. Robbers go round with the door, but the floor stays still.
//
// A robber keeps one compartment, their seat, for the whole game. Seats are numbered in the forward
// direction, so a turn of +1 leaves each robber where the robber in the next seat stood.

pub const min_robbers = 3
pub const max_robbers = 8
pub const bags_each = 4

pub type Headcount = Int where min_robbers <= it <= max_robbers
pub type Seat = Int where 0 <= it < max_robbers

pub table Move | push: Int {
  forward      | 1
  backward     | -1
  hug          | 0
}

// `held` and `posted` count bags by seat. There's no list for the floor, since somebody stops at
// every place, and so whatever is put down is picked up in the same turn.
pub type Door {
  pub readonly held: List<Int>,
  pub readonly posted: List<Int>,
  pub readonly at_gap: Seat = 0,
}
  claim min_robbers <= @held.size <= max_robbers and @posted.size == @held.size
  claim @at_gap < @held.size
  // No bag appears or vanishes, and nobody owes one.
  claim @held.sum() + @posted.sum() == bags_each * @held.size
  claim every bags in @held { bags >= 0 }
  claim every bags in @posted { bags >= 0 }

pub fn Door.new(robbers: Headcount) -> Door {
  claim result.held.size == robbers
  claim every seat in 0..robbers { result.held[seat] == bags_each and result.posted[seat] == 0 }

  Door { held: List.filled(robbers, bags_each), posted: List.filled(robbers, 0) }
}

pub fn sum_of_pushes(moves: [Move]) -> Int {
  claim result == moves.count(move => move is :forward) - moves.count(move => move is :backward)

  moves.sum(move => move.push)
}

// Returns the seat that was, before a turn, at the place where `seat` stops.
pub fn stops_at(seat: Int, turn: Int, robbers: Int) -> Int { (seat + turn).floor_mod(robbers) }

// Plays a round, in which each robber makes the move at their seat in `moves`.
pub fn Door.turn(edit self, moves: [Move]) {
  require moves.size == @held.size
  spec robbers = moves.size
  spec turn = sum_of_pushes(moves)

  claim @held.size == robbers

  // The door turns by the sum of the pushes.
  claim (@at_gap + turn).floor_mod(robbers) == old @at_gap

  // The robber at the gap posts one bag if they have any, and nobody else posts.
  claim every seat in 0..robbers {
    posts = seat == @at_gap and bags_on_stopping(old @held, moves, seat) > 0
    @posted[seat] == (old @posted)[seat] + if posts { 1 } else { 0 }
  }

  // Apart from that, each robber has what they hugged and what was left where they stopped.
  claim every seat in 0..robbers {
    @held[seat] + @posted[seat] == bags_on_stopping(old @held, moves, seat) + (old @posted)[seat]
  }

  // Hugging never costs a bag, and a posted bag is safe.
  claim every seat in 0..robbers {
    if moves[seat] is :hug {
      @held[seat] + @posted[seat] >= (old @held)[seat] + (old @posted)[seat]
    }
  }

  claim every seat in 0..robbers { @posted[seat] >= (old @posted)[seat] }

  places = sum_of_pushes(moves).floor_mod(moves.size)
  @held = after_swapping(@held, moves, places)
  @at_gap = (@at_gap - places).floor_mod(moves.size)
  if @held[@at_gap] > 0 {
    @held[@at_gap] -= 1
    @posted[@at_gap] += 1
  }
}

// What a robber holds when the door stops, before anything is posted.
pub spec fn bags_on_stopping(held: [Int], moves: [Move], seat: Int) -> Int {
  other = (seat + sum_of_pushes(moves)).floor_mod(held.size)
  hugged = if moves[seat] is :hug { held[seat] } else { 0 }
  found = if moves[other] is :hug { 0 } else { held[other] }
  hugged + found
}

// Moves each pusher's bags to whoever stops on them, when the door goes forward by `places`.
fn after_swapping(held: [Int], moves: [Move], places: Int) -> List<Int> {
  require moves.size == held.size and 0 <= places < held.size
  claim result.size == held.size and result.sum() == held.sum()
  claim every seat in 0..held.size {
    other = if seat + places < held.size { seat + places } else { seat + places - held.size }
    hugged = if moves[seat] is :hug { held[seat] } else { 0 }
    result[seat] == hugged + if moves[other] is :hug { 0 } else { held[other] }
  }

  var after = copy held
  for pusher, move in moves {
    // Bags only change hands, and so far just those of the pushers before this one have.
    invariant after.size == held.size and after.sum() == held.sum()
    invariant every seat in 0..held.size {
      other = if seat + places < held.size { seat + places } else { seat + places - held.size }
      dropped = if seat < pusher and moves[seat] is not :hug { held[seat] } else { 0 }
      found = if other < pusher and moves[other] is not :hug { held[other] } else { 0 }
      after[seat] == held[seat] - dropped + found
    }

    if move is :hug { continue }
    finder = if pusher >= places { pusher - places } else { pusher - places + held.size }
    after[pusher] -= held[pusher]
    after[finder] += held[pusher]
  }

  after
}

// Returns the seats that have posted the most bags.
pub fn Door.leaders(self) -> List<Int> {
  claim not result.is_empty()
  claim every seat: Int {
    result.has(seat) == (0 <= seat < @posted.size and @posted.all(bags => bags <= @posted[seat]))
  }

  most = @posted.max() else panic("a door has robbers in it")
  var leaders = List<Int>()
  for at, bags in @posted {
    invariant every seat: Int {
      leaders.has(seat) == (0 <= seat < at and @posted[seat] == most)
    }

    if bags == most { leaders.push(at) }
  }

  leaders
}
