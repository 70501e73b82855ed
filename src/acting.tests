// A model that acts the brief out, with none of the door's arithmetic. Robbers stand in a list of
// places, of which the first is the gap, and are moved one push at a time.
import ./door { Move, Seat }
import ./game { Game }

pub data Robber { seat: Int, held: Int = 4, posted: Int = 0 }

pub fn line_up(robbers: Size) -> List<Robber> { List.filled_by(robbers, seat => Robber { seat }) }

pub fn act_out(edit places: List<Robber>, moves: [Move]) {
  var floor = List.filled(places.size, 0)
  for at in 0..places.size {
    if moves[places[at].seat] is not :hug { floor[at] = replace(edit places[at].held, 0) }
  }

  for move in moves {
    if move is :forward { places.insert(0, places.remove(places.size - 1)) }
    if move is :backward { places.push(places.remove(0)) }
  }

  for at, bags in floor { places[at].held += bags }
  if places[0].held > 0 {
    places[0].held -= 1
    places[0].posted += 1
  }
}

// What the robbers say and do in a round, by seat. A smaller door ignores the last seats.
pub data Play { promises: [Move?; 8] = [none; 8], choices: [Move?; 8] = [none; 8] }

// A round that has been acted out. `before` and `after` are by place, and the rest are by seat.
pub data Scene {
  names: List<Text>,
  promises: List<Move?>,
  moves: List<Move>,
  before: List<Robber>,
  after: List<Robber>,
}

// Plays one round, both in the real game and in the model.
pub fn play_both(edit game: Game, edit places: List<Robber>, play: Play) -> Scene {
  robbers = places.size
  for seat in 0..robbers {
    if play.promises[seat] is some(move) { game.promise(Seat(seat), move) }
    game.choose(Seat(seat), play.choices[seat])
  }

  game.play_round()
  moves = play.choices[..robbers].map(choice => choice else :hug)
  before = copy places
  act_out(edit places, moves)
  Scene {
    names: game.board.names,
    promises: play.promises[..robbers],
    moves,
    before,
    after: places,
  }
}

fn place_of(places: [Robber], seat: Int) -> Int {
  places.find_where(robber => robber.seat == seat) else panic("nobody leaves the door")
}

pub fn Scene.had(self, seat: Int) -> Int { @before[place_of(@before, seat)].held }

pub fn Scene.has(self, seat: Int) -> Int { @after[place_of(@after, seat)].held }

pub fn Scene.put_down(self, seat: Int) -> Int {
  if @moves[seat] is :hug { 0 } else { @had(seat) }
}

// The seat that has stopped where `seat` stood.
pub fn Scene.follower(self, seat: Int) -> Int { @after[place_of(@before, seat)].seat }

pub fn Scene.did_post(self, seat: Int) -> Bool {
  @after[place_of(@after, seat)].posted > @before[place_of(@before, seat)].posted
}

pub fn Scene.did_lie(self, seat: Int) -> Bool {
  @promises[seat] is not none and @promises[seat] != @moves[seat]
}

pub fn Scene.turn(self) -> Int {
  @moves.count(move => move is :forward) - @moves.count(move => move is :backward)
}

pub fn Scene.seats(self) -> List<Int> { List.filled_by(@names.size, seat => seat) }

pub fn Scene.who(self, matches: fn(Int) -> Bool) -> List<Text> {
  @seats().filter(seat => matches(seat)).map(seat => @names[seat])
}
