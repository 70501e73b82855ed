// Decides which pages each guest is sent, and which secrets each page is written from.
part of heist

// Tells everybody about the round that has just been played, and shows the next one or the answers.
fn Heist.narrate(self, edit room: Room, now: MonotonicTime) {
  claim has_told_only_guests(room, old room)
  claim @is_over() or @has_narrated(room, old room, now)
  claim if @ending() is some(ending) { has_read_out(room, ending) }

  room.tell_everyone(@outcome())
  room.tell_each(guest => @private_sum(guest))
  room.tell_everyone(@question())
  if @hint() is some(hint) { room.tell_everyone(hint) }

  if @ending() is some(ending) {
    room.tell_everyone(ending)
    room.tell_everyone(pages.play_again)
  } else {
    room.tell_each(guest => @view(guest, now))
    if @opening_accusation() is some(accusation) { room.tell_everyone(accusation) }
  }
}

// The pages that name the winner and give the answers. It's none until midnight.
pub fn Heist.ending(self) -> Text? {
  claim (result is none) == (@game.board.reports.size < rounds)

  // Whatever the marks are, those who are named as winners have posted the most bags.
  claim before pages.midnight(board, winners) {
    board == @game.board
      and every seat in winners { board.posted.all(bags => bags <= board.posted[seat]) }
  }

  truths = try @game.answers()
  accusations = @sheet.accusations.value
  verdict = pages.midnight(@game.board, marks.winners(@game.board.names, accusations, truths))
  "{verdict}\n{answers.page(@game.board, truths, @questions, accusations)}"
}

fn Heist.last_report(self) -> Report {
  @game.board.reports.last() else panic("a round has just been played")
}

fn Heist.outcome(self) -> Text { pages.outcome(@game.board, @last_report()) }

// Returns none for a guest who is only watching.
fn Heist.private_sum(self, guest: Guest) -> Text? {
  seat = try @seat_of(guest.name)
  slip = @game.slip(seat) else panic("a round has just been played")
  pages.private_sum(@game.board, @last_report(), seat, slip)
}

fn Heist.question(self) -> Text {
  exercise = @questions.last() else panic("a round has just been played")
  layout.paragraph(exercise.question(), "Question {@game.board.reports.size}. ")
}

fn Heist.hint(self) -> Text? {
  if @game.board.reports.size == 1 { book.how_to_accuse } else { none }
}

// As an exercise opens, only a stand-in can have accused anybody about the last one.
fn Heist.opening_accusation(self) -> Text? {
  latest = try @sheet.accusations.value.last()
  if latest.exercise == @game.board.reports.size {
    pages.accusation(@game.board, latest)
  } else {
    none
  }
}

// The door as a guest sees it.
fn Heist.view(self, guest: Guest, now: MonotonicTime) -> Text {
  seat = @seat_of(guest.name)
  advice = match seat {
    some(own) => pages.prompt(@game.hand(own), @deadline - now)
    none => pages.watching
  }

  "{pages.round(@game.board, seat)}\n{advice}"
}

// All that a guest may know of the rounds that have been played.
fn Heist.working(self, guest: Guest) -> Text {
  own = @seat_of(guest.name).map(seat => pages.Own { seat, slips: @game.slips(seat) })
  pages.working(@game.board, @sheet, guest.name, own)
}
