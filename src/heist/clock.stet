// Decides when a round ends, plays it, and opens the next.
part of heist

const reminder_time = 10s  // The undecided are reminded when this much of a round is left.

// When `advance` next has something to do, if nobody types anything.
pub fn Heist.alarm(self) -> MonotonicTime {
  claim result <= @deadline

  if @is_reminder_due { @deadline - reminder_time } else { @deadline }
}

// Ends the round, or hurries the undecided along, if it's time to.
pub fn Heist.advance(edit self, edit room: Room, now: MonotonicTime) {
  // Once time is up, the round is played, whoever is or isn't there. Until then, it's played just
  // when some robber is connected, and all who are have chosen.
  claim if now >= old @deadline or (old self).have_all_chosen(old room.guests) {
    @game.board.round() == (old @game).board.round() + 1 and @game.is_one_round_after(old @game)
  } else {
    identical(@game, old @game)
  }

  claim @keeps_time(old self, now) and @is_waiting_for_somebody(room.guests)
  claim @keeps_accusations(old self) and @respects_all_but(old self, none)
  claim room.guests == old room.guests
  claim if not (old self).is_over() and @ending() is some(ending) { has_read_out(room, ending) }

  // This isn't a rule, but a step for privacy.stet.
  claim @has_advanced_exactly(old self, room, old room, now)

  have_all_decided = not @is_deserted(room.guests) and @undecided(room.guests).is_empty()
  if have_all_decided or now >= @deadline {
    @close_round(now)
    review(@stand_ins, @game.board, edit @questions, edit @sheet, edit @rng)
    @narrate(edit room, now)
  } else if now >= @alarm() {
    @is_reminder_due = false
    room.tell_each(guest => if @is_undecided(guest) {
      pages.reminder(@deadline - now)
    } else {
      none
    })
  }
}

fn Heist.open_round(edit self, now: MonotonicTime) {
  @deadline = now + @thinking_time
  @is_reminder_due = @thinking_time > reminder_time
  make_promises(@stand_ins, edit @game, edit @secret_rng)
}

fn Heist.close_round(edit self, now: MonotonicTime) {
  claim @respects_all_but(old self, none)
  claim @game.board.round() == (old @game).board.round() + 1
  claim every seat: Seat { @game.choice_at(seat) is none }
  claim @is_over() or @is_reminder_due == (@thinking_time > reminder_time)
  claim identical(@rng, old @rng) and identical(@questions, old @questions)
  claim identical(@sheet, old @sheet) and @game.is_one_round_after(old @game)

  make_choices(@stand_ins, edit @game, edit @secret_rng)
  @game.play_round()
  if not @is_over() { @open_round(now) }
}

// Sets a question on the round that has just been played, and lets a stand-in accuse somebody.
fn review(
  robbers: [StandIn],
  board: Board,
  edit questions: List<Exercise>,
  edit sheet: AccusationSheet,
  edit rng: Rng,
) {
  questions.push(exercises.set(board, questions, edit rng))
  make_accusation(robbers, board, edit sheet, edit rng)
}
