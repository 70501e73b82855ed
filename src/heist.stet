// Runs a game for the guests in the room: it decides when a round ends, and who is told what.
import random { Rng }
import ./answers
import ./book { Refusal }
import ./command
import ./door { Move, Seat }
import ./exercises { Exercise }
import ./game { Game }
import ./pages
import ./prose
import ./room { Guest, Room }

const reminder_time = 10s  // The undecided are reminded when this much of a round is left.

pub type Heist {
  pub readonly game: Game,
  questions: List<Exercise> = [],  // There's one for each round that has been played.
  rng: Rng,
  thinking_time: Duration,
  deadline: MonotonicTime,
  is_reminder_due: Bool = false,
}

// `names` are the robbers, by seat.
pub fn Heist.begin(
  edit room: Room,
  names: [Text],
  seed: u64,
  thinking_time: Duration,
  now: MonotonicTime,
) -> Heist {
  var heist = Heist { game: Game.new(names), rng: random.new(seed), thinking_time, deadline: now }
  room.tell_everyone(pages.opening(heist.game.board))
  heist.open_round(edit room, now)
  heist
}

pub fn Heist.is_over(self) -> Bool { @game.board.is_over() }

// Returns none for a guest who is only watching.
pub fn Heist.seat_of(self, name: Str) -> Seat? {
  Seat(try @game.board.names.find_where(seated => command.is_same_name(seated, name)))
}

pub fn Heist.show(self, edit room: Room, guest: Guest, now: MonotonicTime) {
  seat = @seat_of(guest.name)
  room.tell(guest, pages.round(@game.board, seat))
  room.tell(guest, match seat {
    some(own) => pages.prompt(@game.hand(own), @deadline - now)
    none => pages.watching
  })
}

pub fn Heist.choose(edit self, edit room: Room, guest: Guest, move: Move) {
  seat = @seat_of(guest.name) else fail Refusal.only_watching
  was_undecided = @is_undecided(guest)
  @game.choose(seat, move)
  room.tell(guest, pages.choice_noted(move))
  if was_undecided {
    room.tell_everyone(pages.decided(guest.name, @undecided(room)))
  }
}

pub fn Heist.promise(edit self, edit room: Room, guest: Guest, move: Move) {
  seat = @seat_of(guest.name) else fail Refusal.only_watching
  @game.promise(seat, move)
  room.tell_everyone(pages.promise(guest.name, move))
  if @is_undecided(guest) { room.tell(guest, pages.promise_is_not_choice) }
}

// A robber who has left hugs their loot, whatever they had chosen.
pub fn Heist.leave(edit self, guest: Guest) {
  if @seat_of(guest.name) is some(seat) { @game.choose(seat, none) }
}

// When `advance` next has something to do, if nobody types anything.
pub fn Heist.alarm(self) -> MonotonicTime {
  if @is_reminder_due { @deadline - reminder_time } else { @deadline }
}

// Ends the round, or hurries the undecided along, if it's time to.
pub fn Heist.advance(edit self, edit room: Room, now: MonotonicTime) {
  have_all_decided = not @is_deserted(room) and @undecided(room).is_empty()
  if have_all_decided or now >= @deadline {
    @close_round(edit room, now)
  } else if now >= @alarm() {
    @is_reminder_due = false
    for guest in room.guests.filter(guest => @is_undecided(guest)) {
      room.tell(guest, pages.reminder(@deadline - now))
    }
  }
}

pub fn Heist.is_deserted(self, room: Room) -> Bool {
  room.guests.all(guest => @seat_of(guest.name) is none)
}

fn Heist.is_undecided(self, guest: Guest) -> Bool {
  @seat_of(guest.name) is some(seat) and @game.hand(seat).choice is none
}

// Only robbers who are connected are waited for.
fn Heist.undecided(self, room: Room) -> List<Text> {
  room.guests.filter(guest => @is_undecided(guest)).map(guest => guest.name)
}

fn Heist.open_round(edit self, edit room: Room, now: MonotonicTime) {
  @deadline = now + @thinking_time
  @is_reminder_due = @thinking_time > reminder_time
  for guest in copy room.guests { @show(edit room, guest, now) }
}

fn Heist.close_round(edit self, edit room: Room, now: MonotonicTime) {
  @game.play_round()
  board = @game.board
  report = board.reports.last() else panic("a round has just been played")
  room.tell_everyone(pages.outcome(board, report))
  for guest in copy room.guests {
    seat = @seat_of(guest.name) else continue
    slip = @game.slip(seat) else panic("a round has just been played")
    room.tell(guest, pages.private_working(board, report, seat, slip))
  }

  exercise = exercises.set(board, @questions, edit @rng)
  room.tell_everyone(prose.paragraph(exercise.question(), "Question {board.reports.size}. "))
  @questions.push(exercise)

  workings = @game.answers() else return @open_round(edit room, now)
  room.tell_everyone(pages.midnight(board, workings[workings.size - 1].after.leaders()))
  room.tell_everyone(answers.page(board, workings, @questions))
}
