// The terms that the party's claims are written in.
part of party

// A round's deadline never moves, and once it has passed the game moves on by one round. That round
// gets the usual time from now. A game ends only from its last round.
spec fn keeps_time(before: Heist?, after: Heist?, now: MonotonicTime) -> Bool {
  was = before else return after is none
  heist = after else return was.whole_game().board.round() == board.rounds
  heist.keeps_time(was, now)
}

spec fn is_same_round(before: Heist?, after: Heist?) -> Bool {
  was = before else return after is none
  after is some(heist)
    and heist.deadline == was.deadline
    and heist.whole_game().board.reports.size == was.whole_game().board.reports.size
}

// A round is only left open for a reason: no robber is here, or one who is has yet to choose.
spec fn Party.is_waiting_for_somebody(self) -> Bool {
  heist = @heist else return true
  heist.is_waiting_for_somebody(@room.guests)
}

// The seat of the robber who is on a connection, if one is.
spec fn Party.seat_on(self, client: ClientId) -> Seat? {
  (try @heist).seat_of((try @room.guest_on(client)).name)
}

// A game that has just reached midnight is gone, so only `Heist.advance` claims this of its last
// round.
spec fn respects_all_but(before: Heist?, after: Heist?, actor: Seat?) -> Bool {
  if before is some(was) and after is some(heist) {
    heist.respects_all_but(was, actor)
  } else {
    true
  }
}

// A robber's own choice or promise has been taken, and no other line of theirs has changed either.
spec fn Party.has_noted(self, before: Party, actor: Seat?, order: Command?) -> Bool {
  seat = actor else return true
  was = before.heist?.whole_game() else return false
  game = @heist?.whole_game() else return false
  choice = if order is some(:choose(move)) { some(move) } else { was.choice_at(seat) }
  promise = if order is some(:promise(move)) {
    some(some(move))
  } else {
    was.board.promises.get(seat)
  }

  game.choice_at(seat) == choice and game.board.promises.get(seat) == promise
}

// A line has changed no accusation, and added none but the one that it says, as its typist's.
spec fn Party.has_only_accused(self, before: Party, typist: Guest?, order: Command?) -> Bool {
  was = before.heist else return true
  heist = @heist else return false
  heist.accusations() == was.accusations()
    or (typist is some(guest)
      and order is some(:accuse(typed))
      and heist.has_taken(was, guest.name, typed))
}

// Nothing has changed, and nobody but `asker` has been sent anything.
spec fn Party.has_only_answered(self, before: Party, asker: ClientId) -> Bool {
  identical(self, Party { ..before, room: @room })
    and @room.guests == before.room.guests
    and every reader: ClientId {
      reader == asker or @room.mail.sent_to(reader) == before.room.mail.sent_to(reader)
    }
}

// A remark has gone to every guest, under the speaker's name. A whisper to a guest has gone to the
// two of them. In either case, nothing else has been sent to anybody.
spec fn Party.has_passed_on(self, before: Party, speaker: Guest, order: Command) -> Bool {
  every reader: ClientId {
    was = before.room.mail.sent_to(reader)
    sent = @room.mail.sent_to(reader)
    match order {
      :say(words) => {
        line = speech("<{speaker.name}>", words).bytes
        sent == if before.room.has_guest_on(reader) { was + [line] } else { was }
      }
      :whisper(name, words) if before.room.guest_named(name) is some(hearer) => {
        line = speech("<{speaker.name} whispers to {hearer.name}>", words).bytes
        sent == if reader == speaker.client or reader == hearer.client { was + [line] } else { was }
      }
      else => true
    }
  }
}

// Nobody has changed their name. Only `client` can have gained one, and it takes a robber's ticket
// to get that robber's name, or to have them cut off.
spec fn Party.keeps_names(self, before: Party, client: ClientId, order: Command?) -> Bool {
  (every guest in before.room.guests {
    @room.guests.has(guest) or before.is_shown_ticket(guest.name, order)
  })
    and every guest in @room.guests {
      before.room.guests.has(guest)
        or (guest.client == client
          and before.room.guest_on(client) is none
          and (before.heist?.seat_of(guest.name) is none
            or before.is_shown_ticket(guest.name, order)))
    }
}

spec fn Party.is_shown_ticket(self, name: Str, order: Command?) -> Bool {
  order is some(:rejoin(secret))
    and @heist is some(heist)
    and heist.holder_of(secret) is some(holder)
    and (name == holder or command.is_same_name(name, holder))
}

// A line has left the round open, touched no other robber, and made no accusation but its own. The
// one exception is a `start` that has begun a new game.
spec fn Party.keeps_game_or_starts(
  self,
  before: Party,
  typist: Guest?,
  order: Command?,
  now: MonotonicTime,
) -> Bool {
  if before.may_start(order) and @has_just_started(now) { return true }
  seat = if typist is some(guest) { before.heist?.seat_of(guest.name) } else { none }
  is_same_round(before.heist, @heist)
    and respects_all_but(before.heist, @heist, seat)
    and @has_only_accused(before, typist, order)
}

// The line asks for a new game, and no robber is here to play the old one.
spec fn Party.may_start(self, order: Command?) -> Bool {
  order is some(:start(_))
    and if @heist is some(heist) { heist.is_deserted(@room.guests) } else { true }
}

spec fn Party.has_just_started(self, now: MonotonicTime) -> Bool {
  @heist is some(heist)
    and heist.whole_game().board.reports.is_empty()
    and heist.accusations().is_empty()
    and heist.deadline == now + @thinking_time
}

// The ending that's kept changes just when a game's last round is played, and is then the one that
// every guest has been sent. So a game that's still going, or that was replaced, adds nothing to
// it.
spec fn Party.keeps_last_ending(self, before: Party) -> Bool {
  if before.heist is some(was) and @heist is none {
    was.whole_game().board.round() == board.rounds
      and @last_ending is some(ending)
      and has_read_out(@room, ending)
  } else {
    @last_ending == before.last_ending
  }
}

// `asker` has been sent the ending that's kept, or told that there's none. Nothing else has
// changed.
spec fn Party.has_only_reprinted(self, before: Party, asker: ClientId) -> Bool {
  reply = match before.last_ending {
    some(ending) => "From the last game that reached midnight:\n{ending}".bytes
    none => book.refusal(:no_answers_yet).bytes
  }

  identical(self, Party { ..before, room: @room })
    and @room.guests == before.room.guests
    and every reader: ClientId {
      was = before.room.mail.sent_to(reader)
      @room.mail.sent_to(reader) == if reader == asker { was + [reply] } else { was }
    }
}

// A game joins the finished ones just as it reaches midnight, and is then no longer being played.
// So it isn't counted twice, and one that's replaced isn't counted at all.
spec fn Party.records_game_once(self, before: Party) -> Bool {
  if before.heist is not none and @heist is none {
    @finished.last() is some(game)
      and @finished == before.finished + [game]
      and game.board.is_over()
  } else {
    @finished == before.finished
  }
}

spec fn posted_in(games: [Game], key: Str) -> Int {
  games.sum(game => scoreboard.posted_by(key, game.board))
}

// The bags posted under one name, in the games that reached midnight and in the one being played.
spec fn Party.posted_tonight(self, key: Str) -> Int {
  posted_in(@finished, key)
    + if @heist is some(heist) { scoreboard.posted_by(key, heist.whole_game().board) } else { 0 }
}
