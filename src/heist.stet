// Runs a game for the guests in the room: it decides when a round ends, and who is told what.
part heist/casting, heist/commands, heist/stand_ins, heist/terms, heist/privacy

import codec
import random { Rng }
import sha256
import ./answers
import ./board { Board, Report, rounds }
import ./book { Refusal }
import ./accusations { Accusation, AccusationSheet }
import ./command { TypedAccusation }
import ./door { Headcount, Move, Seat }
import ./exercises { Exercise }
import ./game { Game }
import ./layout
import ./mail { ClientId }
import ./marks
import ./pages
import ./remarks
import ./room { Guest, Room, with_page }
import ./scoreboard { Row }
import ./stand_in { Character, StandIn }

const reminder_time = 10s  // The undecided are reminded when this much of a round is left.

// A secret that lets a robber who was cut off back into their compartment.
data Ticket { name: Text, secret: Text }

pub type Heist {
  game: Game,
  stand_ins: List<StandIn>,
  tickets: List<Ticket>,
  questions: List<Exercise> = [],  // There's one for each round that has been played.
  sheet: AccusationSheet = AccusationSheet.new(),
  rng: Rng,
  // How often a stand-in draws on this depends on its bags, so nothing public may share it.
  secret_rng: Rng,
  pub readonly thinking_time: Duration,
  pub readonly deadline: MonotonicTime,
  is_reminder_due: Bool = false,
}
  // No ticket is for a stand-in's seat, and nobody changes seats or tickets during a game.
  claim every robber in @stand_ins { @game.board.names.get(robber.seat) == robber.character.title }
  claim every ticket in @tickets { not is_title_in(@stand_ins, ticket.name) }
  claim every method { @has_same_cast(old self) }

pub fn Heist.is_over(self) -> Bool { @game.board.is_over() }

// Returns none for a guest who is only watching.
pub fn Heist.seat_of(self, name: Str) -> Seat? {
  claim (result is none) == @game.board.names.all(seated => not command.is_same_name(seated, name))
  claim if result is some(seat) {
    seat < @game.board.names.size and command.is_same_name(@game.board.names[seat], name)
  }

  Seat(try @game.board.names.find_where(seated => command.is_same_name(seated, name)))
}

pub fn Heist.holder_of(self, secret: Str) -> Text? {
  claim (result is none) == @tickets.all(ticket => ticket.secret != secret)
  claim if result is some(name) {
    @tickets.any(ticket => ticket.name == name and ticket.secret == secret)
      and not @has_stand_in_named(name)
  }

  @tickets.first_where(ticket => sha256.constant_time_eq(ticket.secret, secret))?.name
}

// The door as a guest sees it.
fn Heist.view(self, guest: Guest, now: MonotonicTime) -> Text {
  seat = @seat_of(guest.name)
  advice = match seat {
    some(own) => pages.prompt(@game.hand(own), @deadline - now)
    none => pages.watching
  }

  "{pages.round(@game.board, seat)}\n{advice}"
}

// All that a guest may know of the rounds that have been played.
fn Heist.working(self, guest: Guest) -> Text {
  own = @seat_of(guest.name).map(seat => pages.Own { seat, slips: @game.slips(seat) })
  pages.working(@game.board, @sheet, guest.name, own)
}

// When `advance` next has something to do, if nobody types anything.
pub fn Heist.alarm(self) -> MonotonicTime {
  claim result <= @deadline

  if @is_reminder_due { @deadline - reminder_time } else { @deadline }
}

// Ends the round, or hurries the undecided along, if it's time to.
pub fn Heist.advance(edit self, edit room: Room, now: MonotonicTime) {
  // Once time is up, the round is played, whoever is or isn't there.
  claim if now >= old @deadline { @game.board.round() == (old @game).board.round() + 1 }
  claim @keeps_time(old self, now)
  claim @keeps_accusations(old self)
  claim @respects_all_but(old self, none)
  claim if @game.board.round() == (old @game).board.round() {
    identical(@game, old @game)
  } else {
    @game.is_one_round_after(old @game)
  }

  claim @is_waiting_for_somebody(room.guests)
  claim if not (old self).is_over() and @ending() is some(ending) { has_read_out(room, ending) }

  // These say exactly what it does, so that privacy.stet's proof needn't follow the code.
  spec round = (old @game).board.round()
  claim room.guests == old room.guests
  claim every reader: ClientId {
    room.has_guest_on(reader) or room.mail.sent_to(reader) == (old room).mail.sent_to(reader)
  }

  claim if @game.board.round() == round {
    is_time = now >= (old self).alarm()
    identical(self, Heist { ..old self, is_reminder_due: old @is_reminder_due and not is_time })
      and every guest in room.guests {
        room.mail.sent_to(guest.client) == with_page(
          (old room).mail.sent_to(guest.client),
          if is_time and @is_undecided(guest) { pages.reminder(@deadline - now) } else { none },
        )
      }
  }

  claim if @game.board.round() != round and not @is_over() {
    @is_reminder_due == (@thinking_time > reminder_time)
      and (every seat: Seat { @game.choice_at(seat) is none })
      and identical(
        (@questions, @sheet, @rng),
        reviewed(@stand_ins, @game.board, old @questions, old @sheet, old @rng),
      )
      and every guest in room.guests {
        room.mail.sent_to(guest.client) == with_round(
          (old room).mail.sent_to(guest.client),
          @outcome(),
          @private_sum(guest),
          @question(),
          @hint(),
          @view(guest, now),
          @opening_accusation(),
        )
      }
  }

  // Until then, it's played just when some robber is connected, and all who are have chosen.
  spec is_anybody_here = any guest in old room.guests { (old self).seat_of(guest.name) is not none }
  spec have_all_chosen = every guest in old room.guests {
    if (old self).seat_of(guest.name) is some(seat) { (old @game).hand(seat).choice is not none }
  }

  claim if now < old @deadline {
    (@game.board.round() > (old @game).board.round()) == (is_anybody_here and have_all_chosen)
  }

  have_all_decided = not @is_deserted(room.guests) and @undecided(room.guests).is_empty()
  if have_all_decided or now >= @deadline {
    @close_round(now)
    review(@stand_ins, @game.board, edit @questions, edit @sheet, edit @rng)
    @narrate(edit room, now)
  } else if now >= @alarm() {
    @is_reminder_due = false
    room.tell_each(guest => if @is_undecided(guest) {
      pages.reminder(@deadline - now)
    } else {
      none
    })
  }
}

pub fn Heist.is_deserted(self, guests: [Guest]) -> Bool {
  guests.all(guest => @seat_of(guest.name) is none)
}

fn Heist.is_undecided(self, guest: Guest) -> Bool {
  @seat_of(guest.name) is some(seat) and @game.hand(seat).choice is none
}

// Only robbers who are connected are waited for.
fn Heist.undecided(self, guests: [Guest]) -> List<Text> {
  guests.filter(guest => @is_undecided(guest)).map(guest => guest.name)
}

fn Heist.open_round(edit self, now: MonotonicTime) {
  @deadline = now + @thinking_time
  @is_reminder_due = @thinking_time > reminder_time
  make_promises(@stand_ins, edit @game, edit @secret_rng)
}

fn Heist.close_round(edit self, now: MonotonicTime) {
  claim @respects_all_but(old self, none)
  claim @game.board.round() == (old @game).board.round() + 1
  claim every seat: Seat { @game.choice_at(seat) is none }
  claim @is_over() or @is_reminder_due == (@thinking_time > reminder_time)
  claim identical(@rng, old @rng) and identical(@questions, old @questions)
  claim identical(@sheet, old @sheet) and @game.is_one_round_after(old @game)

  make_choices(@stand_ins, edit @game, edit @secret_rng)
  @game.play_round()
  if not @is_over() { @open_round(now) }
}

// Sets a question on the round that has just been played, and lets a stand-in accuse somebody.
fn review(
  robbers: [StandIn],
  board: Board,
  edit questions: List<Exercise>,
  edit sheet: AccusationSheet,
  edit rng: Rng,
) {
  questions.push(exercises.set(board, questions, edit rng))
  make_accusation(robbers, board, edit sheet, edit rng)
}

// Tells everybody about the round that has just been played, and shows the next one or the answers.
fn Heist.narrate(self, edit room: Room, now: MonotonicTime) {
  claim room.guests == old room.guests
  claim every reader: ClientId {
    room.has_guest_on(reader) or room.mail.sent_to(reader) == (old room).mail.sent_to(reader)
  }

  claim @is_over() or every guest in room.guests {
    room.mail.sent_to(guest.client) == with_round(
      (old room).mail.sent_to(guest.client),
      @outcome(),
      @private_sum(guest),
      @question(),
      @hint(),
      @view(guest, now),
      @opening_accusation(),
    )
  }

  claim if @ending() is some(ending) { has_read_out(room, ending) }

  room.tell_everyone(@outcome())
  room.tell_each(guest => @private_sum(guest))
  room.tell_everyone(@question())
  if @hint() is some(hint) { room.tell_everyone(hint) }

  if @ending() is some(ending) {
    room.tell_everyone(ending)
    room.tell_everyone(pages.play_again)
  } else {
    room.tell_each(guest => @view(guest, now))
    if @opening_accusation() is some(accusation) { room.tell_everyone(accusation) }
  }
}

// The pages that name the winner and give the answers. It's none until midnight.
pub fn Heist.ending(self) -> Text? {
  claim (result is none) == (@game.board.reports.size < rounds)

  // Whatever the marks are, those who are named as winners have posted the most bags.
  claim before pages.midnight(board, winners) {
    board == @game.board
      and every seat in winners { board.posted.all(bags => bags <= board.posted[seat]) }
  }

  truths = try @game.answers()
  accusations = @sheet.accusations.value
  verdict = pages.midnight(@game.board, marks.winners(@game.board.names, accusations, truths))
  "{verdict}\n{answers.page(@game.board, truths, @questions, accusations)}"
}

// What this game counts for in the evening's scores.
pub fn Heist.scores(self) -> List<Row> {
  claim every key: Text {
    scoreboard.bags_in(result, key) == scoreboard.posted_by(key, @game.board)
  }

  accusations = @sheet.accusations.value
  match @game.answers() {
    some(truths) => scoreboard.at_midnight(@game.board, accusations, truths)
    none => scoreboard.so_far(@game.board, accusations)
  }
}

fn Heist.last_report(self) -> Report {
  @game.board.reports.last() else panic("a round has just been played")
}

fn Heist.outcome(self) -> Text { pages.outcome(@game.board, @last_report()) }

// Returns none for a guest who is only watching.
fn Heist.private_sum(self, guest: Guest) -> Text? {
  seat = try @seat_of(guest.name)
  slip = @game.slip(seat) else panic("a round has just been played")
  pages.private_sum(@game.board, @last_report(), seat, slip)
}

fn Heist.question(self) -> Text {
  exercise = @questions.last() else panic("a round has just been played")
  layout.paragraph(exercise.question(), "Question {@game.board.reports.size}. ")
}

fn Heist.hint(self) -> Text? {
  if @game.board.reports.size == 1 { book.how_to_accuse } else { none }
}

// As an exercise opens, only a stand-in can have accused anybody about the last one.
fn Heist.opening_accusation(self) -> Text? {
  latest = try @sheet.accusations.value.last()
  if latest.exercise == @game.board.reports.size {
    pages.accusation(@game.board, latest)
  } else {
    none
  }
}
