// The totals for the whole evening.
import unicode { name_key }
import ./board { Board }
import ./charges { Accusation }

// Somebody's totals, for one game or for the evening.
pub data Row { name: Text, games: Int = 0, wins: Int = 0, bags: Int = 0, marks: Int = 0 }

// What a game counts for until midnight: a row for each seat, and then for each watcher who has
// accused. There are no marks yet, since they'd tell everybody whether an accusation is right.
pub fn so_far(board: Board, accusations: [Accusation]) -> List<Row> {
  var rows = List.filled_by(board.names.size, seat => {
    Row { name: board.names[seat], games: 1, bags: board.posted[seat] }
  })

  for made in accusations {
    if not rows.any(row => row.name == made.accuser) { rows.push(Row { name: made.accuser }) }
  }

  rows
}

pub fn ranked(take rows: List<Row>) -> List<Row> {
  rows.sorted_by(row => (-row.wins, -row.bags, -row.marks, name_key(row.name)))
}
