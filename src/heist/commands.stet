// What a guest's commands, and their leaving, do to a game.
part of heist

pub fn Heist.show(self, edit room: Room, guest: Guest, now: MonotonicTime) {
  room.tell(guest, @view(guest, now))
}

pub fn Heist.show_working(self, edit room: Room, guest: Guest) {
  claim room.guests == old room.guests
  claim every other: ClientId {
    other == guest.client or room.mail.sent_to(other) == (old room).mail.sent_to(other)
  }

  if @game.board.reports.is_empty() { fail Refusal.no_working_yet }
  room.tell(guest, @working(guest))
}

pub fn Heist.choose(edit self, edit room: Room, guest: Guest, move: Move) {
  seat = @seat_of(guest.name) else fail Refusal.only_watching
  was_undecided = @is_undecided(guest)
  @game.choose(seat, move)
  room.tell(guest, pages.choice_noted(move))
  if was_undecided {
    room.tell_everyone(pages.decided(guest.name, @undecided(room.guests)))
  }
}

pub fn Heist.promise(edit self, edit room: Room, guest: Guest, move: Move) {
  seat = @seat_of(guest.name) else fail Refusal.only_watching
  @game.promise(seat, move)
  room.tell_everyone(pages.promise(guest.name, move))
  if @is_undecided(guest) { room.tell(guest, pages.promise_is_not_choice) }
}

pub fn Heist.accuse(edit self, edit room: Room, guest: Guest, typed: TypedAccusation) {
  // Accusing isn't choosing, and touches no bag and no deadline.
  claim identical(self, Heist { ..old self, sheet: @sheet }) and room.guests == old room.guests
  claim if succeeds {
    @has_taken(old self, guest.name, typed)
  } else {
    @accusations() == (old self).accusations()
  }

  accusation = Accusation {
    accuser: guest.name,
    accused: @seat_of(typed.name) else fail Refusal.not_in_door,
    move: typed.move,
    exercise: typed.exercise else @game.board.reports.size,
  }

  @sheet.add(@game.board, accusation)
  room.tell_everyone(pages.accusation(@game.board, accusation))
}

// A robber who has left hugs their loot, whatever they had chosen, so they aren't held to a
// promise. A watcher's name is free for anybody to take, so their accusations go with them.
pub fn Heist.leave(edit self, edit room: Room, guest: Guest) {
  claim if @seat_of(guest.name) is some(seat) { @game.is_blank(seat) }
  claim @has_seen_out(old self, guest.name)

  seat = @seat_of(guest.name) else return @sheet.strike_out(guest.name)
  @game.choose(seat, none)
  if @game.board.promises[seat] is not none {
    @game.promise(seat, none)
    room.tell_everyone(pages.withdrawal(guest.name))
  }
}
