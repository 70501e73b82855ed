// Says exactly what the clock does, so that privacy.stet's proofs needn't follow its code. No
// rule of the game is here, but a change to what the clock sends has to be made here too.
part of heist

// `advance` has played a round and narrated it, or else at most reminded the undecided.
spec fn Heist.has_advanced_exactly(
  self,
  before: Heist,
  room: Room,
  room_before: Room,
  now: MonotonicTime,
) -> Bool {
  has_told_only_guests(room, room_before)
    and if @game.board.round() == before.game.board.round() {
      @has_only_reminded(before, room, room_before, now)
    } else {
      @is_over() or (@has_opened_round(before) and @has_narrated(room, room_before, now))
    }
}

spec fn has_told_only_guests(room: Room, before: Room) -> Bool {
  room.guests == before.guests and every reader: ClientId {
    room.has_guest_on(reader) or room.mail.sent_to(reader) == before.mail.sent_to(reader)
  }
}

spec fn Heist.has_only_reminded(
  self,
  before: Heist,
  room: Room,
  room_before: Room,
  now: MonotonicTime,
) -> Bool {
  is_time = now >= before.alarm()
  identical(self, Heist { ..before, is_reminder_due: before.is_reminder_due and not is_time })
    and every guest in room.guests {
      room.mail.sent_to(guest.client) == with_page(
        room_before.mail.sent_to(guest.client),
        if is_time and @is_undecided(guest) { pages.reminder(@deadline - now) } else { none },
      )
    }
}

spec fn Heist.has_opened_round(self, before: Heist) -> Bool {
  @is_reminder_due == (@thinking_time > reminder_time)
    and (every seat: Seat { @game.choice_at(seat) is none })
    and identical(
      (@questions, @sheet, @rng),
      reviewed(@stand_ins, @game.board, before.questions, before.sheet, before.rng),
    )
}

// Every guest has been sent just the pages that come between one round and the next.
spec fn Heist.has_narrated(self, room: Room, before: Room, now: MonotonicTime) -> Bool {
  every guest in room.guests {
    room.mail.sent_to(guest.client) == with_round(
      before.mail.sent_to(guest.client),
      @outcome(),
      @private_sum(guest),
      @question(),
      @hint(),
      @view(guest, now),
      @opening_accusation(),
    )
  }
}

// What a guest has been sent, once they've had these pages between one round and the next.
spec fn with_round(
  sent: [List<u8>],
  outcome: Text,
  private_sum: Text?,
  question: Text,
  hint: Text?,
  view: Text,
  accusation: Text?,
) -> [List<u8>] {
  opaque

  asked = with_page(sent + [outcome.bytes], private_sum) + [question.bytes]
  with_page(with_page(asked, hint) + [view.bytes], accusation)
}

// What `review` leaves, for a claim, which can't make a call that edits.
fn reviewed(
  robbers: [StandIn],
  board: Board,
  take questions: List<Exercise>,
  take sheet: AccusationSheet,
  take rng: Rng,
) -> (List<Exercise>, AccusationSheet, Rng) {
  review(robbers, board, edit questions, edit sheet, edit rng)
  (questions, sheet, rng)
}
