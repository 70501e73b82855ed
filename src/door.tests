import ./acting { act_out, line_up }

test "if everybody hugs, the robber at the gap posts until they run out" {
  var door = Door.new(3)
  for _ in 0..6 { door.turn([:hug, :hug, :hug]) }
  expect door.held == [0, 4, 4] and door.posted == [4, 0, 0]
  expect door.leaders() == [0]
}

test "a lone pusher arrives at the gap with nothing, and the robber behind has the bags" {
  var door = Door.new(4)
  door.turn([:hug, :hug, :hug, :forward])
  expect door.at_gap == 3
  expect door.held == [4, 4, 8, 0] and door.posted == [0, 0, 0, 0]
  expect door.leaders() == [0, 1, 2, 3]
}

test "a bag that's found at the gap can be posted at once" {
  var door = Door.new(4)
  door.turn([:backward, :backward, :forward, :hug])
  expect door.at_gap == 1
  expect door.held == [0, 3, 4, 8] and door.posted == [0, 1, 0, 0]
}

test "pushers get their own bags back if they cancel out, or go all the way round" {
  var door = Door.new(3)
  door.turn(each([:hug, :forward, :backward], [:forward, :forward, :forward]))
  expect door.held == [3, 4, 4] and door.posted == [1, 0, 0]
}

test "the door agrees with robbers who act it out" (robbers: Headcount, rounds: List<[Move; 8]>) {
  var door = Door.new(robbers), places = line_up(robbers)
  for moves in rounds {
    door.turn(moves[..robbers])
    act_out(edit places, moves[..robbers])
    expect door.at_gap == places[0].seat
    for robber in places {
      expect (door.held[robber.seat], door.posted[robber.seat]) == (robber.held, robber.posted)
    }
  }
}
