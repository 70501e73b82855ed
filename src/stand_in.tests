import ./door

const gang: List<Text> = ["Ann", "Bob", "Colin", "Di"]

test "a stand-in hugs for a free ride to the gap, and pushes back to stay there" {
  var board = Board.new(gang), rng = random.new(each(0..5))
  board.promises[1] = :forward
  expect best_move(board, 3, 4, edit rng) == :hug
  expect best_move(board, 0, 4, edit rng) == :backward
}

test "a stand-in with nothing to lose pushes the leader away from the gap" {
  var rng = random.new(each(0..5))
  board = Board.new(gang).after(0, true).after(0, true)
  expect best_move(board, 2, 0, edit rng) is not :hug
}

test "Derek keeps most of his costly promises, and Colin few" {
  (character, least, most) = each((Character.derek, 80, 99), (Character.colin, 1, 20))
  var board = Board.new(gang), rng = random.new(1), kept = 0
  board.promises[2] = :forward
  for _ in 0..100 {
    if StandIn.new(character, 2).choice(board, 4, edit rng) is :forward { kept += 1 }
  }

  expect least <= kept <= most
}

test "a stand-in can't be nagged" {
  var colin = StandIn.new(:colin, 2), rng = random.new(each(0..5))
  _ = colin.agrees(Board.new(gang), edit rng)
  expect not colin.agrees(Board.new(gang), edit rng)
}

// Returns every way in which that many robbers can move.
fn all_rounds(robbers: Int) -> List<List<Move>> {
  if robbers == 0 { return [[]] }
  all_rounds(robbers - 1).flat_map(moves => Move.all.map(move => moves + [move]))
}

test "a stand-in accuses just when the stories don't add up, and some accusation could be right" {
  robbers = each(3, 4)
  cast: List<StandIn> = [StandIn.new(:colin, 2), StandIn.new(:derek, 1)]
  stand_ins = cast[..each(0..=2)]
  names: List<Text> = ["Ann", "Derek", "Colin", "Di"]
  ways = all_rounds(robbers)
  var rng = random.new(1)
  for stories in ways {
    for turn in -robbers..=robbers {
      var before = Board.new(names[..robbers])
      before.promises = stories.map(story => some(story))
      possible = ways.filter(moves => moves.sum(move => move.push) == turn)
      has_one = stand_ins.any(robber => possible.any(moves => {
        List
          .filled_by(robbers, seat => seat != robber.seat and moves[seat] != stories[seat])
          .has(true)
      }))

      made = accusation(stand_ins, before.after(turn, false), edit rng)
      expect (made is not none) == (has_one and stories.sum(story => story.push) != turn)
      Accusation { accuser, accused, move, exercise } = made else continue
      expect stand_ins.any(robber => robber.character.title == accuser)
      expect names[accused] != accuser and move != stories[accused] and exercise == 1
      expect possible.any(moves => moves[accused] == move)
    }
  }
}

test "a stand-in picks the accusation that best explains the turn" {
  var board = Board.new(gang), rng = random.new(each(0..5))
  board.promises[1] = :forward
  expect accusation([StandIn.new(:colin, 2)], board.after(-1, true), edit rng)
    == Accusation { accuser: "Colin", accused: 1, move: :backward, exercise: 1 }
}

expect Character.all.size == door.max_robbers
