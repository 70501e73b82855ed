// Decides when a round ends, plays it, and opens the next.
part of heist

const reminder_time = 10s  // The undecided are reminded when this much of a round is left.

// When `advance` next has something to do, if nobody types anything.
pub fn Heist.alarm(self) -> MonotonicTime {
  claim result <= @deadline

  if @is_reminder_due { @deadline - reminder_time } else { @deadline }
}

// Ends the round, or hurries the undecided along, if it's time to.
pub fn Heist.advance(edit self, edit room: Room, now: MonotonicTime) {
  // Once time is up, the round is played, whoever is or isn't there.
  claim if now >= old @deadline { @game.board.round() == (old @game).board.round() + 1 }
  claim @keeps_time(old self, now)
  claim @keeps_accusations(old self)
  claim @respects_all_but(old self, none)
  claim if @game.board.round() == (old @game).board.round() {
    identical(@game, old @game)
  } else {
    @game.is_one_round_after(old @game)
  }

  claim @is_waiting_for_somebody(room.guests)
  claim if not (old self).is_over() and @ending() is some(ending) { has_read_out(room, ending) }

  // These say exactly what it does, so that privacy.stet's proof needn't follow the code.
  spec round = (old @game).board.round()
  claim room.guests == old room.guests
  claim every reader: ClientId {
    room.has_guest_on(reader) or room.mail.sent_to(reader) == (old room).mail.sent_to(reader)
  }

  claim if @game.board.round() == round {
    is_time = now >= (old self).alarm()
    identical(self, Heist { ..old self, is_reminder_due: old @is_reminder_due and not is_time })
      and every guest in room.guests {
        room.mail.sent_to(guest.client) == with_page(
          (old room).mail.sent_to(guest.client),
          if is_time and @is_undecided(guest) { pages.reminder(@deadline - now) } else { none },
        )
      }
  }

  claim if @game.board.round() != round and not @is_over() {
    @is_reminder_due == (@thinking_time > reminder_time)
      and (every seat: Seat { @game.choice_at(seat) is none })
      and identical(
        (@questions, @sheet, @rng),
        reviewed(@stand_ins, @game.board, old @questions, old @sheet, old @rng),
      )
      and every guest in room.guests {
        room.mail.sent_to(guest.client) == with_round(
          (old room).mail.sent_to(guest.client),
          @outcome(),
          @private_sum(guest),
          @question(),
          @hint(),
          @view(guest, now),
          @opening_accusation(),
        )
      }
  }

  // Until then, it's played just when some robber is connected, and all who are have chosen.
  spec is_anybody_here = any guest in old room.guests { (old self).seat_of(guest.name) is not none }
  spec have_all_chosen = every guest in old room.guests {
    if (old self).seat_of(guest.name) is some(seat) { (old @game).hand(seat).choice is not none }
  }

  claim if now < old @deadline {
    (@game.board.round() > (old @game).board.round()) == (is_anybody_here and have_all_chosen)
  }

  have_all_decided = not @is_deserted(room.guests) and @undecided(room.guests).is_empty()
  if have_all_decided or now >= @deadline {
    @close_round(now)
    review(@stand_ins, @game.board, edit @questions, edit @sheet, edit @rng)
    @narrate(edit room, now)
  } else if now >= @alarm() {
    @is_reminder_due = false
    room.tell_each(guest => if @is_undecided(guest) {
      pages.reminder(@deadline - now)
    } else {
      none
    })
  }
}

fn Heist.open_round(edit self, now: MonotonicTime) {
  @deadline = now + @thinking_time
  @is_reminder_due = @thinking_time > reminder_time
  make_promises(@stand_ins, edit @game, edit @secret_rng)
}

fn Heist.close_round(edit self, now: MonotonicTime) {
  claim @respects_all_but(old self, none)
  claim @game.board.round() == (old @game).board.round() + 1
  claim every seat: Seat { @game.choice_at(seat) is none }
  claim @is_over() or @is_reminder_due == (@thinking_time > reminder_time)
  claim identical(@rng, old @rng) and identical(@questions, old @questions)
  claim identical(@sheet, old @sheet) and @game.is_one_round_after(old @game)

  make_choices(@stand_ins, edit @game, edit @secret_rng)
  @game.play_round()
  if not @is_over() { @open_round(now) }
}

// Sets a question on the round that has just been played, and lets a stand-in accuse somebody.
fn review(
  robbers: [StandIn],
  board: Board,
  edit questions: List<Exercise>,
  edit sheet: AccusationSheet,
  edit rng: Rng,
) {
  questions.push(exercises.set(board, questions, edit rng))
  make_accusation(robbers, board, edit sheet, edit rng)
}
