test "if everybody hugs, the robber at the gap posts until they run out" {
  var door = Door.new(3)
  for _ in 0..6 { door.turn([:hug, :hug, :hug]) }
  expect door.held == [0, 4, 4] and door.posted == [4, 0, 0]
  expect door.leaders() == [0]
}

test "a lone pusher arrives at the gap with nothing, and the robber behind has the bags" {
  var door = Door.new(4)
  door.turn([:hug, :hug, :hug, :forward])
  expect door.at_gap == 3
  expect door.held == [4, 4, 8, 0] and door.posted == [0, 0, 0, 0]
  expect door.leaders() == [0, 1, 2, 3]
}

test "a bag that's found at the gap can be posted at once" {
  var door = Door.new(4)
  door.turn([:backward, :backward, :forward, :hug])
  expect door.at_gap == 1
  expect door.held == [0, 3, 4, 8] and door.posted == [0, 1, 0, 0]
}

test "pushers get their own bags back if they cancel out, or go all the way round" {
  var door = Door.new(3)
  door.turn(each([:hug, :forward, :backward], [:forward, :forward, :forward]))
  expect door.held == [3, 4, 4] and door.posted == [1, 0, 0]
}

// The model acts the brief out. Robbers stand in a list of places, of which the first is the gap,
// and are moved one push at a time.
data Robber { seat: Int, held: Int = 4, posted: Int = 0 }

fn act_out(edit places: List<Robber>, moves: [Move]) {
  var floor = List.filled(places.size, 0)
  for at in 0..places.size {
    if moves[places[at].seat] is not :hug { floor[at] = replace(edit places[at].held, 0) }
  }

  for move in moves {
    if move is :forward { places.insert(0, places.remove(places.size - 1)) }
    if move is :backward { places.push(places.remove(0)) }
  }

  for at, bags in floor { places[at].held += bags }
  if places[0].held > 0 {
    places[0].held -= 1
    places[0].posted += 1
  }
}

test "the door agrees with robbers who act it out" (robbers: Headcount, rounds: List<[Move; 8]>) {
  var door = Door.new(robbers), places = List.filled_by(robbers, seat => Robber { seat })
  for moves in rounds {
    door.turn(moves[..robbers])
    act_out(edit places, moves[..robbers])
    expect door.at_gap == places[0].seat
    for robber in places {
      expect (door.held[robber.seat], door.posted[robber.seat]) == (robber.held, robber.posted)
    }
  }
}
