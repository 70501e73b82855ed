// Proves that what a connection is sent during a game doesn't depend on anybody else's secrets.
// Nothing calls this code.
//
// Only this module can reach the game, so each of its public methods has a function here. Add one
// for each new method. It takes two worlds that look alike to one connection, the reader, and makes
// the call in both. They then still look alike, so they do after any number of calls.
part of heist

pub data World { heist: Heist, room: Room }

// The reader has been sent the same texts, and all that may differ is other people's secrets.
pub spec fn World.looks_like(self, other: World, reader: ClientId) -> Bool {
  @room.guests == other.room.guests
    and @heist.looks_like(other.heist)
    and (every guest in @room.guests {
      guest.client != reader
        or (@heist.has_same_hand(other.heist, guest) and @heist.has_same_slips(other.heist, guest))
    })
    and @room.mail.sent_to(reader) == other.room.mail.sent_to(reader)
}

// Only the secrets may differ. A field that isn't named here counts as one.
spec fn Heist.looks_like(self, other: Heist) -> Bool {
  @game.looks_like(other.game)
    and identical(@stand_ins, other.stand_ins)
    and @questions == other.questions
    and identical(@sheet, other.sheet)
    and identical(@rng, other.rng)
    and @thinking_time == other.thinking_time
    and @deadline == other.deadline
    and @is_reminder_due == other.is_reminder_due
}

// The guest is only watching, or has the same bags and the same choice in both.
spec fn Heist.has_same_hand(self, other: Heist, guest: Guest) -> Bool {
  seat = @seat_of(guest.name) else return true
  @game.has_same_hand(other.game, seat)
}

// The guest is only watching, or made the same moves and had the same bags in every round so far.
spec fn Heist.has_same_slips(self, other: Heist, guest: Guest) -> Bool {
  seat = @seat_of(guest.name) else return true
  @game.has_same_slips(other.game, seat)
}

proof fn views_agree(one: Heist, other: Heist, guest: Guest, now: MonotonicTime) {
  require one.looks_like(other), one.has_same_hand(other, guest)
  claim one.view(guest, now) == other.view(guest, now)
}

// Nor do the questions that the party asks of a heist give anything away, apart from `holder_of`,
// which says whether a ticket is right.
pub proof fn queries_keep_secrets(one: Heist, other: Heist, name: Text, guests: [Guest]) {
  require one.looks_like(other)
  claim one.is_over() == other.is_over() and one.alarm() == other.alarm()
  claim one.seat_of(name) == other.seat_of(name)
  claim one.is_deserted(guests) == other.is_deserted(guests)
  claim one.is_over() or (one.ending() is none and other.ending() is none)
  claim one.is_over() or one.scores() == other.scores()
}

proof fn waiting_agrees(one: Heist, other: Heist, guests: [Guest]) {
  require one.looks_like(other)
  claim one.undecided(guests) == other.undecided(guests)
  claim one.is_deserted(guests) == other.is_deserted(guests)

  filter_same(guests, guest => one.is_undecided(guest), guest => other.is_undecided(guest))
}

fn refusal(call: fn() fails Refusal) -> Refusal? {
  call() catch reason { return reason }
  none
}

pub fn showing_keeps_secrets(
  edit one: World,
  edit other: World,
  reader: ClientId,
  guest: Guest,
  now: MonotonicTime,
) fails nothing {
  proved require one.looks_like(other, reader) and one.room.guests.has(guest)
  claim one.looks_like(other, reader)

  proof if guest.client == reader { views_agree(one.heist, other.heist, guest, now) }
  one.heist.show(edit one.room, guest, now)
  other.heist.show(edit other.room, guest, now)
}

pub fn working_keeps_secrets(
  edit one: World,
  edit other: World,
  reader: ClientId,
  guest: Guest,
) -> Bool fails nothing {
  proved require one.looks_like(other, reader) and one.room.guests.has(guest)
  claim result and one.looks_like(other, reader)

  proof if guest.client == reader and one.heist.seat_of(guest.name) is some(seat) {
    game.slips_agree(one.heist.game, other.heist.game, seat)
  }

  refusal(() => one.heist.show_working(edit one.room, guest))
    == refusal(() => other.heist.show_working(edit other.room, guest))
}

// Anybody but the reader may choose differently in the two worlds.
pub fn choosing_keeps_secrets(
  edit one: World,
  edit other: World,
  reader: ClientId,
  guest: Guest,
  move: Move,
  other_move: Move,
) -> Bool fails nothing {
  proved require one.looks_like(other, reader) and one.room.guests.has(guest)
  proved require guest.client != reader or move == other_move
  claim result and one.looks_like(other, reader)

  first = refusal(() => one.heist.choose(edit one.room, guest, move))
  second = refusal(() => other.heist.choose(edit other.room, guest, other_move))
  proof waiting_agrees(one.heist, other.heist, one.room.guests)
  first == second
}

pub fn promising_keeps_secrets(
  edit one: World,
  edit other: World,
  reader: ClientId,
  guest: Guest,
  move: Move,
) -> Bool fails nothing {
  proved require one.looks_like(other, reader)
  claim result and one.looks_like(other, reader)

  refusal(() => one.heist.promise(edit one.room, guest, move))
    == refusal(() => other.heist.promise(edit other.room, guest, move))
}

// The accusation may be right in one world and wrong in the other.
pub fn accusing_keeps_secrets(
  edit one: World,
  edit other: World,
  reader: ClientId,
  guest: Guest,
  typed: TypedAccusation,
) -> Bool fails nothing {
  proved require one.looks_like(other, reader)
  claim result and one.looks_like(other, reader)

  refusal(() => one.heist.accuse(edit one.room, guest, typed))
    == refusal(() => other.heist.accuse(edit other.room, guest, typed))
}

// Of a whisper to a stand-in, others can learn only which move was asked for.
pub fn asking_keeps_secrets(
  edit one: World,
  edit other: World,
  reader: ClientId,
  guest: Guest,
  name: Str,
  words: Str,
  other_words: Str,
) -> Bool fails nothing {
  proved require one.looks_like(other, reader)
  proved require words == other_words
    or (guest.client != reader
      and command.requested_move(words) == command.requested_move(other_words))
  claim result and one.looks_like(other, reader)

  first = refusal(() => one.heist.whisper_to_stand_in(edit one.room, guest, name, words))
  second = refusal(() => other.heist.whisper_to_stand_in(edit other.room, guest, name, other_words))
  prove one.heist.looks_like(other.heist)
  prove one.room.mail.sent_to(reader) == other.room.mail.sent_to(reader)

  first == second
}

pub fn leaving_keeps_secrets(edit one: World, edit other: World, reader: ClientId, guest: Guest)
    fails nothing {
  proved require one.looks_like(other, reader)
  claim one.looks_like(other, reader)

  one.heist.leave(edit one.room, guest)
  other.heist.leave(edit other.room, guest)
}

// A round may tell the reader what goes on the board, and what became of their own bags.
spec fn World.had_same_round(self, other: World, reader: ClientId) -> Bool {
  @heist.game.board == other.heist.game.board and every guest in @room.guests {
    if guest.client == reader and @heist.seat_of(guest.name) is some(seat) {
      @heist.game.slip(seat) == other.heist.game.slip(seat)
        and @heist.game.has_same_hand(other.heist.game, seat)
    }
  }
}

proof fn private_sums_agree(one: World, other: World, guest: Guest) {
  require one.had_same_round(other, guest.client), one.room.guests.has(guest)
  claim one.heist.private_sum(guest) == other.heist.private_sum(guest)
}

// After such a round, the reader's own secrets are still the same in both worlds.
proof fn own_secrets_agree(
  one: World,
  other: World,
  one_before: World,
  other_before: World,
  reader: ClientId,
) {
  require one_before.looks_like(other_before, reader), one.had_same_round(other, reader)
  require one.room.guests == one_before.room.guests
  require one.heist.game.board.names == one_before.heist.game.board.names
  require one.heist.game.is_one_round_after(one_before.heist.game)
  require other.heist.game.is_one_round_after(other_before.heist.game)
  claim every guest in one.room.guests {
    guest.client != reader
      or (one.heist.has_same_hand(other.heist, guest)
        and one.heist.has_same_slips(other.heist, guest))
  }

  if one.room.guest_on(reader) is some(guest) and one.heist.seat_of(guest.name) is some(seat) {
    prove one_before.heist.seat_of(guest.name) == seat
    prove one_before.heist.has_same_slips(other_before.heist, guest)
    prove one.heist.game.slip(seat) == other.heist.game.slip(seat)
    game.one_more_slip(
      one.heist.game, other.heist.game, one_before.heist.game, other_before.heist.game, seat,
    )
  }
}

// This covers the reminder, and the end of every round but the last, which brings the answers.
pub fn time_keeps_secrets(edit one: World, edit other: World, reader: ClientId, now: MonotonicTime)
    fails nothing {
  proved require one.looks_like(other, reader)
  spec round = (old one).heist.game.board.round()
  claim if one.heist.game.board.round() == round { one.looks_like(other, reader) }
  claim if one.had_same_round(other, reader) and not one.heist.is_over() {
    one.looks_like(other, reader)
  }

  proof waiting_agrees(one.heist, other.heist, one.room.guests)
  one.heist.advance(edit one.room, now)
  other.heist.advance(edit other.room, now)
  prove one.room.guests == other.room.guests
  prove one.heist.game.board.round() == other.heist.game.board.round()
  prove if one.heist.game.board.round() == round { one.heist.looks_like(other.heist) }
  prove if one.heist.game.board.round() == round { one.looks_like(other, reader) }
  proof if one.had_same_round(other, reader)
      and not one.heist.is_over()
      and one.heist.game.board.round() != round {
    prove one.heist.game.looks_like(other.heist.game)
    own_secrets_agree(one, other, old one, old other, reader)
    if one.room.guest_on(reader) is some(guest) {
      prove other.heist.game.board.round() != (old other).heist.game.board.round()
      views_agree(one.heist, other.heist, guest, now)
      prove one.heist.hint() == other.heist.hint()
      prove one.heist.opening_accusation() == other.heist.opening_accusation()
      private_sums_agree(one, other, guest)
      prove one.room.mail.sent_to(reader) == other.room.mail.sent_to(reader)
    }
  }
}
