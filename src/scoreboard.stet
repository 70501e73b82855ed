// The totals for the whole evening.
import shared_state { Table, Visitor }
import unicode { name_key }
import ./accusations { Accusation }
import ./board { Board }
import ./game { Truth }
import ./marks

const rows_shown = 20

// Somebody's totals, for one game or for the evening.
pub data Row { name: Text, games: Int = 0, wins: Int = 0, bags: Int = 0, marks: Int = 0 }

// The bags in the rows of one name, however it's spelled. `key` is the name's key.
pub spec fn bags_in(rows: [Row], key: Str) -> Int {
  rows.sum(row => if name_key(row.name) == key { row.bags } else { 0 })
}

// The bags that the robber of that name has posted in a game.
pub spec fn posted_by(key: Str, board: Board) -> Int {
  range_list(0, board.names.size)
    .sum(seat => if name_key(board.names[seat]) == key { board.posted.get(seat) else 0 } else { 0 })
}

// What a game counts for until midnight: a row for each seat, and then for each watcher who has
// accused. There are no marks yet, since they'd tell everybody whether an accusation is right.
pub fn so_far(board: Board, accusations: [Accusation]) -> List<Row> {
  claim every key: Text { bags_in(result, key) == posted_by(key, board) }

  var rows = List.filled_by(board.names.size, seat => {
    Row { name: board.names[seat], games: 1, bags: board.posted[seat] }
  })

  for made in accusations {
    if not rows.any(row => row.name == made.accuser) { rows.push(Row { name: made.accuser }) }
  }

  rows
}

// What a game counts for once it has reached midnight.
pub fn at_midnight(board: Board, accusations: [Accusation], truths: [Truth]) -> List<Row> {
  claim every key: Text { bags_in(result, key) == posted_by(key, board) }

  rows = so_far(board, accusations)
  winners = marks.winners(board.names, accusations, truths)
  List.filled_by(rows.size, at => Row {
    ..rows[at],
    wins: Int(winners.has(at)),
    marks: marks.total(rows[at].name, accusations, truths),
  })
}

// The earlier row's spelling is kept.
fn added(earlier: Row?, row: Row) -> Row {
  first = earlier else return row
  Row {
    name: first.name,
    games: first.games + row.games,
    wins: first.wins + row.wins,
    bags: first.bags + row.bags,
    marks: first.marks + row.marks,
  }
}

// Rows are shown in the order of their ranks. `key` is the key of the row's name.
fn rank(key: Str, row: Row) -> (Int, Int, Int, Text) { (-row.wins, -row.bags, -row.marks, key) }

// The top of the table, and how many rows are left out.
pub data Standings { rows: List<Row>, more: Int }

// The totals of the games that have reached midnight, by each name's key. A game isn't written here
// until then, so there's nothing to take back if it's replaced, or if a watcher leaves.
pub type Scoreboard {
  totals: Table<Text, Row> = Table(),
  // The keys of the top rows. There's no limit on the rest, so asking mustn't go through them.
  leaders: Frozen<List<Text>> = Frozen.of([]),
}
  claim every key: Text {
    if @totals.get(key) is some(row) { name_key(row.name) == key }
  }

pub spec fn Scoreboard.bags_of(self, key: Text) -> Int { @totals.get(key)?.bags else 0 }

pub fn Scoreboard.new() -> Scoreboard { Scoreboard {} }

pub fn Scoreboard.visit_tables(edit self, edit visitor: Visitor) { @totals.visit(edit visitor) }

pub fn Scoreboard.record(edit self, finished: [Row]) {
  claim every key: Text {
    @bags_of(key) == (old self).bags_of(key) + bags_in(finished, key)
  }

  for at, row in finished {
    invariant every key: Text {
      (@totals.get(key)?.bags else 0) == (old self).bags_of(key) + bags_in(finished[..at], key)
    }

    key = name_key(row.name)
    @totals.put(key, added(@totals.get(key), row))
  }

  @leaders = Frozen.of(top_keys(@totals))
}

// A leader can lose marks, so any row may have risen to the top.
fn top_keys(totals: Table<Text, Row>) -> List<Text> {
  var best = List<(Int, Int, Int, Text)>()
  totals.each((key, row) => {
    own = rank(key, row)
    best.insert(best.partition_point(other => other < own), own)
    best.truncate(rows_shown)
  })

  best.map(((_, _, _, key)) => key)
}

// Adds in the rows of the game that's being played. They have no marks, so they move nobody down
// except by passing them, and only they can join the leaders.
pub fn Scoreboard.standings(self, playing: [Row]) -> Standings {
  claim every row in result.rows {
    row.bags == @bags_of(name_key(row.name)) + bags_in(playing, name_key(row.name))
  }

  // No name has two rows.
  claim every later, row in result.rows {
    every earlier in result.rows[..later] { name_key(earlier.name) != name_key(row.name) }
  }

  var rows = Map<Text, Row>()
  for key in @leaders.value {
    invariant every own, total in rows { @totals.get(own) == total }

    rows.put(key, @totals.at(key))
  }

  for at, row in playing {
    invariant every key, total in rows { name_key(total.name) == key }
    invariant every key: Text {
      bags = if rows.get(key) is some(total) { total.bags } else { @bags_of(key) }
      bags == @bags_of(key) + bags_in(playing[..at], key)
    }

    key = name_key(row.name)
    rows.put(key, added(rows.get(key) else @totals.get(key), row))
  }

  newcomers = rows.count((key, _) => not @totals.has(key))
  var top = rows.entry_list().sorted_by(entry => rank(entry.key, entry.value))
  top.truncate(rows_shown)
  Standings { rows: top.map(entry => entry.value), more: @totals.size() + newcomers - top.size }
}
