// Runs a game for the guests in the room: it decides when a round ends, and who is told what.
import ./book { Refusal }
import ./command
import ./door { Move, Seat }
import ./game { Game }
import ./pages
import ./room { Guest, Room }

pub type Heist { game: Game }

// `names` are the robbers, by seat.
pub fn Heist.begin(edit room: Room, names: [Text]) -> Heist {
  heist = Heist { game: Game.new(names) }
  room.tell_everyone(pages.opening(heist.game.board))
  heist.open_round(edit room)
  heist
}

pub fn Heist.is_over(self) -> Bool { @game.board.is_over() }

// Returns none for a guest who is only watching.
pub fn Heist.seat_of(self, name: Str) -> Seat? {
  Seat(try @game.board.names.find_where(seated => command.is_same_name(seated, name)))
}

pub fn Heist.show(self, edit room: Room, guest: Guest) {
  seat = @seat_of(guest.name)
  room.tell(guest, pages.round(@game.board, seat))
  room.tell(guest, if seat is some(own) { pages.prompt(@game.hand(own)) } else { pages.watching })
}

pub fn Heist.choose(edit self, edit room: Room, guest: Guest, move: Move) {
  seat = @seat_of(guest.name) else fail Refusal.only_watching
  was_undecided = @is_undecided(guest)
  @game.choose(seat, move)
  room.tell(guest, pages.choice_noted(move))
  if was_undecided {
    room.tell_everyone(pages.decided(guest.name, @undecided(room)))
  }
}

// A robber who has left hugs their loot, whatever they had chosen.
pub fn Heist.leave(edit self, guest: Guest) {
  if @seat_of(guest.name) is some(seat) { @game.choose(seat, none) }
}

// Ends the round if it's time to.
pub fn Heist.advance(edit self, edit room: Room) {
  if not @is_deserted(room) and @undecided(room).is_empty() { @close_round(edit room) }
}

pub fn Heist.is_deserted(self, room: Room) -> Bool {
  room.guests.all(guest => @seat_of(guest.name) is none)
}

fn Heist.is_undecided(self, guest: Guest) -> Bool {
  @seat_of(guest.name) is some(seat) and @game.hand(seat).choice is none
}

// Only robbers who are connected are waited for.
fn Heist.undecided(self, room: Room) -> List<Text> {
  room.guests.filter(guest => @is_undecided(guest)).map(guest => guest.name)
}

fn Heist.open_round(self, edit room: Room) {
  for guest in copy room.guests { @show(edit room, guest) }
}

fn Heist.close_round(edit self, edit room: Room) {
  @game.play_round()
  board = @game.board
  report = board.reports.last() else panic("a round has just been played")
  room.tell_everyone(pages.outcome(board, report))
  for guest in copy room.guests {
    seat = @seat_of(guest.name) else continue
    slip = @game.slip(seat) else panic("a round has just been played")
    room.tell(guest, pages.private_working(board, report, seat, slip))
  }

  answers = @game.answers() else return @open_round(edit room)
  room.tell_everyone(pages.midnight(board, answers[answers.size - 1].after.leaders()))
}
