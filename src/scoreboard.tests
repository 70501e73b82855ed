import random { Rng }

// The whole table, worked out afresh from every row of every game.
pub fn plain_table(lines: [Row]) -> List<Row> {
  var rows = List<Row>()
  for line in lines {
    if rows.any(row => row.name.equals_no_case_ascii(line.name)) { continue }
    own = lines.filter(other => other.name.equals_no_case_ascii(line.name))
    rows.push(Row {
      name: line.name,
      games: own.sum(row => row.games),
      wins: own.sum(row => row.wins),
      bags: own.sum(row => row.bags),
      marks: own.sum(row => row.marks),
    })
  }

  rows.sorted_by(row => row.name.lower_ascii()).sorted_by(row => (-row.wins, -row.bags, -row.marks))
}

// A game among forty regulars, before midnight. Its totals are small, so that many rows are level.
fn any_game(edit rng: Rng) -> List<Row> {
  var rows = List<Row>()
  for at, guest in rng.sample(List.filled_by(40, n => n), 3 + rng.below(25)) {
    name = "{if rng.chance(0.5) { "GUEST" } else { "guest" }}{guest}"
    rows.push(if at < 3 { Row { name, games: 1, bags: rng.below(2) } } else { Row { name } })
  }

  rows
}

fn expect_top(standings: Standings, lines: [Row]) {
  whole = plain_table(lines)
  expect standings.rows == whole.first_items(20) and standings.more == max(whole.size - 20, 0)
}

test "the top twenty are those of the whole table, as rows rise and fall" (seed: Int) {
  var scoreboard = Scoreboard.new(), lines = List<Row>(), rng = random.new(seed)
  for _ in 0..8 {
    var rows = any_game(edit rng)
    expect_top(scoreboard.standings(rows), lines + rows)

    rows[0].wins = 1
    for edit row in rows { row.marks = rng.below(7) - 3 }
    scoreboard.record(rows)
    lines.extend(rows)
    expect_top(scoreboard.standings([]), lines)
  }
}

test "the scores stay quick to ask for, however many names have been and gone" {
  var scoreboard = Scoreboard.new()
  scoreboard.record(List.filled_by(200_000, at => Row { name: "W{at}", marks: at }))
  for _ in 0..2000 {
    standings = scoreboard.standings([Row { name: "w0", games: 1, bags: 1 }])
    expect standings.rows[..2].map(row => row.name) == ["W0", "W199999"]
    expect standings.more == 199_980
  }
}
