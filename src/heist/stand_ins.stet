// Takes the stand-ins' turns, and answers a whisper to one. What each decides is in stand_in.stet.
part of heist

fn make_promises(robbers: [StandIn], edit game: Game, edit rng: Rng) {
  claim game.has_same_past(old game)
  claim every seat: Seat { game.choice_at(seat) == (old game).choice_at(seat) }
  claim every seat: Seat {
    robbers.any(robber => robber.seat == seat) or game.is_untouched(old game, seat)
  }

  for robber in robbers {
    game.promise(robber.seat, robber.promise(game.board, game.hand(robber.seat).bags, edit rng))
  }
}

fn make_choices(robbers: [StandIn], edit game: Game, edit rng: Rng) {
  claim game.has_same_past(old game)
  claim every seat: Seat {
    robbers.any(robber => robber.seat == seat) or game.is_untouched(old game, seat)
  }

  for robber in robbers {
    invariant every seat: Seat {
      robbers.any(other => other.seat == seat) or game.is_untouched(old game, seat)
    }

    game.choose(robber.seat, robber.choice(game.board, game.hand(robber.seat).bags, edit rng))
  }
}

fn make_accusation(robbers: [StandIn], board: Board, edit sheet: AccusationSheet, edit rng: Rng) {
  spec earlier = (old sheet).accusations.value
  claim sheet.accusations.value == earlier
    or (sheet.accusations.value.last() is some(made)
      and sheet.accusations.value == earlier + [made]
      and robbers.any(robber => robber.character.title == made.accuser))

  accusation = stand_in.accusation(robbers, board, edit rng) else return
  sheet.add(board, accusation) catch _ { panic("a stand-in accuses by the rules") }
}

// A stand-in who is asked for a move may promise it.
pub fn Heist.whisper_to_stand_in(edit self, edit room: Room, guest: Guest, name: Str, words: Str) {
  // The stand-in listens to all of the words, and promises just the move that they ask for.
  spec asked = command.requested_move(words)
  claim before command.requested_move(heard) { heard == words }
  claim before Game.promise(_, promiser, promised) {
    (old self).seat_of(name) == promiser and asked == promised
  }

  // Other talk changes nothing, so it uses up no request.
  claim if asked is none { identical(self, old self) }
  claim if fails {
    identical(room, old room)
  } else {
    @has_answered_whisper(old self, room, old room, guest, name, words)
  }

  seat = @seat_of(name) else fail Refusal.nobody_there
  if @seat_of(guest.name) is none { fail Refusal.only_watching }
  edit hearer = @stand_ins.first_where(robber => robber.seat == seat) else fail Refusal.nobody_there
  title = hearer.character.title
  room.tell(guest, book.whisper(guest.name, title, words))

  move = command.requested_move(words) else {
    room.tell(guest, book.whisper(title, guest.name, hearer.character.motto))
    return room.tell(guest, pages.how_to_ask(title))
  }

  is_agreed = hearer.agrees(@game.board, edit @rng)
  room.tell(guest, book.whisper(title, guest.name, pages.stand_in_reply(is_agreed)))
  if is_agreed {
    @game.promise(seat, move)
    room.tell_everyone(pages.promise(title, move))
  }
}
