// The terms that the heist's claims are written in.
part of heist

// Other modules' claims may read the game, though their code may not.
pub spec fn Heist.whole_game(self) -> Game { @game }

pub spec fn Heist.accusations(self) -> [Accusation] { @sheet.accusations.value }

// The accusations are as they were, but for at most one more, which is a stand-in's.
pub spec fn Heist.keeps_accusations(self, before: Heist) -> Bool {
  @accusations() == before.accusations()
    or (@accusations().last() is some(made)
      and @accusations() == before.accusations() + [made]
      and any robber in before.stand_ins { robber.character.title == made.accuser })
}

// The accusations are as they were, with just this one added, under its typist's name.
pub spec fn Heist.has_taken(self, before: Heist, accuser: Str, typed: TypedAccusation) -> Bool {
  @accusations().last() is some(made)
    and @accusations() == before.accusations() + [made]
    and made.accuser == accuser
    and before.seat_of(typed.name) == made.accused
    and made.move == typed.move
    and made.exercise == (typed.exercise else before.game.board.reports.size)
}

// A robber's accusations stand when they leave, a watcher's don't, and nobody else's are touched.
pub spec fn Heist.has_seen_out(self, before: Heist, name: Str) -> Bool {
  @accusations()
    == if before.seat_of(name) is none {
      before.accusations().filter(made => made.accuser != name)
    } else {
      before.accusations()
    }
}

spec fn is_title_in(robbers: [StandIn], name: Str) -> Bool {
  any robber in robbers { command.is_same_name(robber.character.title, name) }
}

pub spec fn Heist.has_stand_in_named(self, name: Str) -> Bool { is_title_in(@stand_ins, name) }

pub spec fn Heist.has_same_cast(self, other: Heist) -> Bool {
  @game.board.names == other.game.board.names
    and @tickets == other.tickets
    and @stand_ins.size == other.stand_ins.size
    and every at, robber in @stand_ins {
      robber.seat == other.stand_ins[at].seat and robber.character == other.stand_ins[at].character
    }
}

// Either it's the same round with the same deadline, or the next has begun, with its usual time.
pub spec fn Heist.keeps_time(self, before: Heist, now: MonotonicTime) -> Bool {
  played = @game.board.reports.size - before.game.board.reports.size
  @thinking_time == before.thinking_time
    and if played == 0 {
      @deadline == before.deadline and now < @deadline
    } else {
      played == 1 and (@is_over() or @deadline == now + @thinking_time)
    }
}

// Some robber is connected, and all who are have chosen.
spec fn Heist.have_all_chosen(self, guests: [Guest]) -> Bool {
  (any guest in guests { @seat_of(guest.name) is not none }) and every guest in guests {
    if @seat_of(guest.name) is some(seat) { @game.hand(seat).choice is not none }
  }
}

pub spec fn Heist.is_waiting_for_somebody(self, guests: [Guest]) -> Bool {
  (every guest in guests { @seat_of(guest.name) is none }) or any guest in guests {
    @seat_of(guest.name) is some(seat) and @game.choice_at(seat) is none
  }
}

pub spec fn Heist.is_stand_in(self, seat: Int) -> Bool {
  any robber in @stand_ins { robber.seat == seat }
}

// The same stand-ins are in the door, and nobody has interfered with any other robber but `actor`.
pub spec fn Heist.respects_all_but(self, before: Heist, actor: Seat?) -> Bool {
  every seat: Seat {
    @is_stand_in(seat) == before.is_stand_in(seat)
      and (actor == seat or @is_stand_in(seat) or @game.respects(before.game, seat))
  }
}

// Every guest has just been sent this ending, and then the invitation to play again.
pub spec fn has_read_out(room: Room, ending: Str) -> Bool {
  every guest in room.guests {
    sent = room.mail.sent_to(guest.client)
    sent.size >= 2
      and sent[sent.size - 2] == ending.bytes
      and sent[sent.size - 1] == pages.play_again.bytes
  }
}

// The whisperer has been shown all of their own words, and then the stand-in's answer. If it
// agrees, the promise is made, and that's all that the others hear.
spec fn Heist.has_answered_whisper(
  self,
  before: Heist,
  room: Room,
  room_before: Room,
  guest: Guest,
  name: Str,
  words: Str,
) -> Bool {
  robber = before.stand_ins.first_where(its => before.seat_of(name) == its.seat) else return false
  title = robber.character.title
  asked = command.requested_move(words)
  is_agreed = asked is not none and would_agree(robber, before.game.board, before.rng)
  answer = if asked is none { robber.character.motto } else { pages.stand_in_reply(is_agreed) }
  said = remarks.speech("<{guest.name} whispers to {title}>", words)
  reply = book.whisper(title, guest.name, answer)
  hint = if asked is none { some(pages.how_to_ask(title)) } else { none }
  news = if is_agreed and asked is some(move) { some(pages.promise(title, move)) } else { none }

  (not is_agreed or @game.board.promises.get(robber.seat) == some(asked))
    and every reader: ClientId {
      room.mail.sent_to(reader) == with_exchange(
        room_before.mail.sent_to(reader),
        reader == guest.client,
        said,
        reply,
        hint,
        if room.has_guest_on(reader) { news } else { none },
      )
    }
}

// What a connection has been sent, once somebody's whisper to a stand-in has been answered.
spec fn with_exchange(
  sent: [List<u8>],
  is_whisperer: Bool,
  said: Text,
  reply: Text,
  hint: Text?,
  news: Text?,
) -> [List<u8>] {
  with_page(
    if is_whisperer { with_page(sent + [said.bytes] + [reply.bytes], hint) } else { sent },
    news,
  )
}

// What `agrees` returns, for a claim, which can't make a call that edits.
fn would_agree(robber: StandIn, board: Board, rng: Rng) -> Bool {
  var hearer = copy robber, dice = copy rng
  hearer.agrees(board, edit dice)
}
