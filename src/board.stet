// What everybody may know about a game. Whatever is worked out from a Board gives nothing away.
import ./door { Move, Seat }

pub const rounds = 10  // There's one for each minute from ten to midnight.

// How a round looked from outside.
pub data Report { promises: List<Move?>, turn: Int, at_gap: Seat, did_post: Bool }

// A robber's story is their last promise, or hugging if they made none.
pub fn Report.stories(self) -> List<Move> { @promises.map(promise => promise else :hug) }

// `names`, `posted` and `promises` are by seat.
pub data Board {
  names: List<Text>,
  posted: List<Int>,
  promises: List<Move?>,
  at_gap: Seat = 0,
  reports: List<Report> = [],
}

pub fn Board.new(names: [Text]) -> Board {
  Board { names, posted: List.filled(names.size, 0), promises: List.filled(names.size, none) }
}

pub fn Board.is_over(self) -> Bool { @reports.size >= rounds }

// The round that's being played, counting from 1.
pub fn Board.round(self) -> Int { @reports.size + 1 }

// Returns the board for the next round.
pub fn Board.after(self, turn: Int, did_post: Bool) -> Board {
  at_gap = (@at_gap - turn).floor_mod(@names.size)
  var next = Board { ..copy self, at_gap, promises: List.filled(@names.size, none) }
  if did_post { next.posted[at_gap] += 1 }
  next.reports.push(Report { promises: copy @promises, turn, at_gap, did_post })
  next
}
