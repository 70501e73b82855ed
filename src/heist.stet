// Runs a game for the guests in the room: it decides when a round ends, and who is told what.
part heist_terms, privacy

import codec
import random { Rng }
import sha256
import ./answers
import ./board { Board, Report, rounds }
import ./book { Refusal }
import ./accusations { Accusation, AccusationSheet }
import ./command { TypedAccusation }
import ./door { Headcount, Move, Seat }
import ./exercises { Exercise }
import ./game { Game }
import ./layout
import ./mail { ClientId }
import ./marks
import ./pages
import ./remarks
import ./room { Guest, Room, with_page }
import ./scoreboard { Row }
import ./stand_in { Character, StandIn }

const reminder_time = 10s  // The undecided are reminded when this much of a round is left.

// A secret that lets a robber who was cut off back into their compartment.
data Ticket { name: Text, secret: Text }

pub type Heist {
  game: Game,
  stand_ins: List<StandIn>,
  tickets: List<Ticket>,
  questions: List<Exercise> = [],  // There's one for each round that has been played.
  sheet: AccusationSheet = AccusationSheet.new(),
  rng: Rng,
  // How often a stand-in draws on this depends on its bags, so nothing public may share it.
  secret_rng: Rng,
  pub readonly thinking_time: Duration,
  pub readonly deadline: MonotonicTime,
  is_reminder_due: Bool = false,
}
  // No ticket is for a stand-in's seat, and nobody changes seats or tickets during a game.
  claim every robber in @stand_ins { @game.board.names.get(robber.seat) == robber.character.title }
  claim every ticket in @tickets { not is_title_in(@stand_ins, ticket.name) }
  claim every method { @has_same_cast(old self) }

// Seats as many guests as fit, and fills the rest of the door with stand-ins.
pub fn Heist.begin(
  edit room: Room,
  robbers: Headcount,
  seed: u64,
  thinking_time: Duration,
  now: MonotonicTime,
) -> Heist {
  claim result.game.board.round() == 1 and result.accusations().is_empty()
  claim result.thinking_time == thinking_time and result.deadline == now + thinking_time
  claim every guest: Guest { room.guests.has(guest) == (old room.guests).has(guest) }
  claim every guest in room.guests { not result.has_stand_in_named(guest.name) }

  var rng = random.new(seed)
  names = room.call_up(min(room.guests.size, robbers))
  cast = pick_cast(room, robbers - names.size, edit rng)
  var heist = Heist.new(names, cast, rng, thinking_time, now)
  heist.open_round(now)
  heist.introduce(edit room)
  room.tell_each(guest => heist.view(guest, now))
  heist
}

// An absent guest may come back for their name, so it's used only if there aren't enough others.
fn pick_cast(room: Room, size: Size, edit rng: Rng) -> List<Character> {
  claim every character in result { room.guest_named(character.title) is none }

  available = Character.all.filter(character => room.guest_named(character.title) is none)
  unused = rng.sample(available.filter(character => not room.namesakes.has(character)), size)
  borrowable = available.filter(character => room.namesakes.has(character))
  unused + rng.sample(borrowable, size - unused.size)
}

fn Heist.new(
  guests: [Text],
  cast: [Character],
  take rng: Rng,
  thinking_time: Duration,
  now: MonotonicTime,
) -> Heist {
  proved require every name in guests {
    every character in cast { not command.is_same_name(character.title, name) }
  }

  claim result.game.board.round() == 1 and result.thinking_time == thinking_time
  claim result.accusations().is_empty()
  claim every robber in result.stand_ins { cast.has(robber.character) }

  tickets = guests.map(name => Ticket { name, secret: codec.hex(Random.bytes(16)) })
  var names = guests + cast.map(character => copy character.title)
  rng.shuffle(edit names)
  stand_ins = cast.map(character => {
    StandIn.new(character, Seat(names.find(character.title) else panic("it was just seated")))
  })

  prove every ticket in tickets { guests.has(ticket.name) }
  secret_rng = random.new(rng.next())
  Heist { game: Game.new(names), stand_ins, tickets, rng, secret_rng, thinking_time, deadline: now }
}

fn Heist.introduce(self, edit room: Room) {
  claim room.guests == old room.guests

  room.tell_everyone(pages.opening(@game.board))
  if not @stand_ins.is_empty() {
    room.tell_everyone(pages.stand_ins(@stand_ins.map(robber => robber.character.title)))
    for robber in @stand_ins {
      room.tell_everyone(book.remark(robber.character.title, robber.character.motto))
    }
  }

  for ticket in @tickets {
    guest = room.guest_named(ticket.name) else panic("a ticket is made for a guest")
    room.tell(guest, book.ticket(ticket.secret))
  }
}

pub fn Heist.is_over(self) -> Bool { @game.board.is_over() }

// Returns none for a guest who is only watching.
pub fn Heist.seat_of(self, name: Str) -> Seat? {
  claim (result is none) == @game.board.names.all(seated => not command.is_same_name(seated, name))
  claim if result is some(seat) {
    seat < @game.board.names.size and command.is_same_name(@game.board.names[seat], name)
  }

  Seat(try @game.board.names.find_where(seated => command.is_same_name(seated, name)))
}

pub fn Heist.holder_of(self, secret: Str) -> Text? {
  claim (result is none) == @tickets.all(ticket => ticket.secret != secret)
  claim if result is some(name) {
    @tickets.any(ticket => ticket.name == name and ticket.secret == secret)
      and not @has_stand_in_named(name)
  }

  @tickets.first_where(ticket => sha256.constant_time_eq(ticket.secret, secret))?.name
}

pub fn Heist.show(self, edit room: Room, guest: Guest, now: MonotonicTime) {
  room.tell(guest, @view(guest, now))
}

// The door as a guest sees it.
fn Heist.view(self, guest: Guest, now: MonotonicTime) -> Text {
  seat = @seat_of(guest.name)
  advice = match seat {
    some(own) => pages.prompt(@game.hand(own), @deadline - now)
    none => pages.watching
  }

  "{pages.round(@game.board, seat)}\n{advice}"
}

pub fn Heist.show_working(self, edit room: Room, guest: Guest) {
  claim room.guests == old room.guests
  claim every other: ClientId {
    other == guest.client or room.mail.sent_to(other) == (old room).mail.sent_to(other)
  }

  if @game.board.reports.is_empty() { fail Refusal.no_working_yet }
  room.tell(guest, @working(guest))
}

// All that a guest may know of the rounds that have been played.
fn Heist.working(self, guest: Guest) -> Text {
  own = @seat_of(guest.name).map(seat => pages.Own { seat, slips: @game.slips(seat) })
  pages.working(@game.board, @sheet, guest.name, own)
}

pub fn Heist.choose(edit self, edit room: Room, guest: Guest, move: Move) {
  seat = @seat_of(guest.name) else fail Refusal.only_watching
  was_undecided = @is_undecided(guest)
  @game.choose(seat, move)
  room.tell(guest, pages.choice_noted(move))
  if was_undecided {
    room.tell_everyone(pages.decided(guest.name, @undecided(room.guests)))
  }
}

pub fn Heist.promise(edit self, edit room: Room, guest: Guest, move: Move) {
  seat = @seat_of(guest.name) else fail Refusal.only_watching
  @game.promise(seat, move)
  room.tell_everyone(pages.promise(guest.name, move))
  if @is_undecided(guest) { room.tell(guest, pages.promise_is_not_choice) }
}

pub fn Heist.accuse(edit self, edit room: Room, guest: Guest, typed: TypedAccusation) {
  // Accusing isn't choosing, and touches no bag and no deadline.
  claim identical(self, Heist { ..old self, sheet: @sheet }) and room.guests == old room.guests
  claim if succeeds {
    @has_taken(old self, guest.name, typed)
  } else {
    @accusations() == (old self).accusations()
  }

  accusation = Accusation {
    accuser: guest.name,
    accused: @seat_of(typed.name) else fail Refusal.not_in_door,
    move: typed.move,
    exercise: typed.exercise else @game.board.reports.size,
  }

  @sheet.add(@game.board, accusation)
  room.tell_everyone(pages.accusation(@game.board, accusation))
}

// A stand-in who is asked for a move may promise it.
pub fn Heist.whisper_to_stand_in(edit self, edit room: Room, guest: Guest, name: Str, words: Str) {
  // The stand-in listens to all of the words, and the whisperer is shown them first.
  claim before command.requested_move(heard) { heard == words }
  spec shown_at = (old room).mail.sent_to(guest.client).size
  claim if succeeds {
    any robber in @stand_ins {
      room.mail.sent_to(guest.client).get(shown_at)
        == some(remarks.speech("<{guest.name} whispers to {robber.character.title}>", words).bytes)
    }
  }

  // It promises just the move that it was asked for. Other talk changes nothing, so it uses up no
  // request.
  spec asked = command.requested_move(words)
  claim before Game.promise(_, promiser, promised) {
    (old self).seat_of(name) == promiser and asked == promised
  }

  claim if asked is none { identical(self, old self) }

  // If it agrees, the promise is made, and that's all that the others hear.
  spec addressee = (old @stand_ins).first_where(robber => (old self).seat_of(name) == robber.seat)
  claim if fails { identical(room, old room) } else { addressee is not none }
  claim if succeeds and addressee is some(robber) {
    own_name = robber.character.title
    is_willing = asked is not none and would_agree(robber, (old @game).board, old @rng)
    answer = if asked is none { robber.character.motto } else { pages.stand_in_reply(is_willing) }
    said = book.whisper(guest.name, own_name, words)
    reply = book.whisper(own_name, guest.name, answer)
    hint = if asked is none { some(pages.how_to_ask(own_name)) } else { none }
    news = if is_willing and asked is some(wish) {
      some(pages.promise(own_name, wish))
    } else {
      none
    }

    (not is_willing or @game.board.promises.get(robber.seat) == some(asked))
      and every reader: ClientId {
        room.mail.sent_to(reader) == with_exchange(
          (old room).mail.sent_to(reader),
          reader == guest.client,
          said,
          reply,
          hint,
          if room.has_guest_on(reader) { news } else { none },
        )
      }
  }

  seat = @seat_of(name) else fail Refusal.nobody_there
  if @seat_of(guest.name) is none { fail Refusal.only_watching }
  edit hearer = @stand_ins.first_where(robber => robber.seat == seat) else fail Refusal.nobody_there
  title = hearer.character.title
  room.tell(guest, book.whisper(guest.name, title, words))

  move = command.requested_move(words) else {
    room.tell(guest, book.whisper(title, guest.name, hearer.character.motto))
    return room.tell(guest, pages.how_to_ask(title))
  }

  is_agreed = hearer.agrees(@game.board, edit @rng)
  room.tell(guest, book.whisper(title, guest.name, pages.stand_in_reply(is_agreed)))
  if is_agreed {
    @game.promise(seat, move)
    room.tell_everyone(pages.promise(title, move))
  }
}

// A robber who has left hugs their loot, whatever they had chosen, so they aren't held to a
// promise. A watcher's name is free for anybody to take, so their accusations go with them.
pub fn Heist.leave(edit self, edit room: Room, guest: Guest) {
  claim if @seat_of(guest.name) is some(seat) { @game.is_blank(seat) }
  claim @has_seen_out(old self, guest.name)

  seat = @seat_of(guest.name) else return @sheet.strike_out(guest.name)
  @game.choose(seat, none)
  if @game.board.promises[seat] is not none {
    @game.promise(seat, none)
    room.tell_everyone(pages.withdrawal(guest.name))
  }
}

// When `advance` next has something to do, if nobody types anything.
pub fn Heist.alarm(self) -> MonotonicTime {
  claim result <= @deadline

  if @is_reminder_due { @deadline - reminder_time } else { @deadline }
}

// Ends the round, or hurries the undecided along, if it's time to.
pub fn Heist.advance(edit self, edit room: Room, now: MonotonicTime) {
  // Once time is up, the round is played, whoever is or isn't there.
  claim if now >= old @deadline { @game.board.round() == (old @game).board.round() + 1 }
  claim @keeps_time(old self, now)
  claim @keeps_accusations(old self)
  claim @respects_all_but(old self, none)
  claim if @game.board.round() == (old @game).board.round() {
    identical(@game, old @game)
  } else {
    @game.is_one_round_after(old @game)
  }

  claim @is_waiting_for_somebody(room.guests)
  claim if not (old self).is_over() and @ending() is some(ending) { has_read_out(room, ending) }

  // These say exactly what it does, so that privacy.stet's proof needn't follow the code.
  spec round = (old @game).board.round()
  claim room.guests == old room.guests
  claim every reader: ClientId {
    room.has_guest_on(reader) or room.mail.sent_to(reader) == (old room).mail.sent_to(reader)
  }

  claim if @game.board.round() == round {
    is_time = now >= (old self).alarm()
    identical(self, Heist { ..old self, is_reminder_due: old @is_reminder_due and not is_time })
      and every guest in room.guests {
        room.mail.sent_to(guest.client) == with_page(
          (old room).mail.sent_to(guest.client),
          if is_time and @is_undecided(guest) { pages.reminder(@deadline - now) } else { none },
        )
      }
  }

  claim if @game.board.round() != round and not @is_over() {
    @is_reminder_due == (@thinking_time > reminder_time)
      and (every seat: Seat { @game.choice_at(seat) is none })
      and identical(
        (@questions, @sheet, @rng),
        reviewed(@stand_ins, @game.board, old @questions, old @sheet, old @rng),
      )
      and every guest in room.guests {
        room.mail.sent_to(guest.client) == with_round(
          (old room).mail.sent_to(guest.client),
          @outcome(),
          @private_sum(guest),
          @question(),
          @hint(),
          @view(guest, now),
          @opening_accusation(),
        )
      }
  }

  // Until then, it's played just when some robber is connected, and all who are have chosen.
  spec is_anybody_here = any guest in old room.guests { (old self).seat_of(guest.name) is not none }
  spec have_all_chosen = every guest in old room.guests {
    if (old self).seat_of(guest.name) is some(seat) { (old @game).hand(seat).choice is not none }
  }

  claim if now < old @deadline {
    (@game.board.round() > (old @game).board.round()) == (is_anybody_here and have_all_chosen)
  }

  have_all_decided = not @is_deserted(room.guests) and @undecided(room.guests).is_empty()
  if have_all_decided or now >= @deadline {
    @close_round(now)
    review(@stand_ins, @game.board, edit @questions, edit @sheet, edit @rng)
    @narrate(edit room, now)
  } else if now >= @alarm() {
    @is_reminder_due = false
    room.tell_each(guest => if @is_undecided(guest) {
      pages.reminder(@deadline - now)
    } else {
      none
    })
  }
}

pub fn Heist.is_deserted(self, guests: [Guest]) -> Bool {
  guests.all(guest => @seat_of(guest.name) is none)
}

fn Heist.is_undecided(self, guest: Guest) -> Bool {
  @seat_of(guest.name) is some(seat) and @game.hand(seat).choice is none
}

// Only robbers who are connected are waited for.
fn Heist.undecided(self, guests: [Guest]) -> List<Text> {
  guests.filter(guest => @is_undecided(guest)).map(guest => guest.name)
}

fn Heist.open_round(edit self, now: MonotonicTime) {
  @deadline = now + @thinking_time
  @is_reminder_due = @thinking_time > reminder_time
  make_promises(@stand_ins, edit @game, edit @secret_rng)
}

fn Heist.close_round(edit self, now: MonotonicTime) {
  claim @respects_all_but(old self, none)
  claim @game.board.round() == (old @game).board.round() + 1
  claim every seat: Seat { @game.choice_at(seat) is none }
  claim @is_over() or @is_reminder_due == (@thinking_time > reminder_time)
  claim identical(@rng, old @rng) and identical(@questions, old @questions)
  claim identical(@sheet, old @sheet) and @game.is_one_round_after(old @game)

  make_choices(@stand_ins, edit @game, edit @secret_rng)
  @game.play_round()
  if not @is_over() { @open_round(now) }
}

fn make_promises(robbers: [StandIn], edit game: Game, edit rng: Rng) {
  claim game.has_same_past(old game)
  claim every seat: Seat { game.choice_at(seat) == (old game).choice_at(seat) }
  claim every seat: Seat {
    robbers.any(robber => robber.seat == seat) or game.is_untouched(old game, seat)
  }

  for robber in robbers {
    game.promise(robber.seat, robber.promise(game.board, game.hand(robber.seat).bags, edit rng))
  }
}

fn make_choices(robbers: [StandIn], edit game: Game, edit rng: Rng) {
  claim game.has_same_past(old game)
  claim every seat: Seat {
    robbers.any(robber => robber.seat == seat) or game.is_untouched(old game, seat)
  }

  for robber in robbers {
    invariant every seat: Seat {
      robbers.any(other => other.seat == seat) or game.is_untouched(old game, seat)
    }

    game.choose(robber.seat, robber.choice(game.board, game.hand(robber.seat).bags, edit rng))
  }
}

// Sets a question on the round that has just been played, and lets a stand-in accuse somebody.
fn review(
  robbers: [StandIn],
  board: Board,
  edit questions: List<Exercise>,
  edit sheet: AccusationSheet,
  edit rng: Rng,
) {
  questions.push(exercises.set(board, questions, edit rng))
  make_accusation(robbers, board, edit sheet, edit rng)
}

fn make_accusation(robbers: [StandIn], board: Board, edit sheet: AccusationSheet, edit rng: Rng) {
  spec earlier = (old sheet).accusations.value
  claim sheet.accusations.value == earlier
    or (sheet.accusations.value.last() is some(made)
      and sheet.accusations.value == earlier + [made]
      and robbers.any(robber => robber.character.title == made.accuser))

  accusation = stand_in.accusation(robbers, board, edit rng) else return
  sheet.add(board, accusation) catch _ { panic("a stand-in accuses by the rules") }
}

// Tells everybody about the round that has just been played, and shows the next one or the answers.
fn Heist.narrate(self, edit room: Room, now: MonotonicTime) {
  claim room.guests == old room.guests
  claim every reader: ClientId {
    room.has_guest_on(reader) or room.mail.sent_to(reader) == (old room).mail.sent_to(reader)
  }

  claim @is_over() or every guest in room.guests {
    room.mail.sent_to(guest.client) == with_round(
      (old room).mail.sent_to(guest.client),
      @outcome(),
      @private_sum(guest),
      @question(),
      @hint(),
      @view(guest, now),
      @opening_accusation(),
    )
  }

  claim if @ending() is some(ending) { has_read_out(room, ending) }

  room.tell_everyone(@outcome())
  room.tell_each(guest => @private_sum(guest))
  room.tell_everyone(@question())
  if @hint() is some(hint) { room.tell_everyone(hint) }

  if @ending() is some(ending) {
    room.tell_everyone(ending)
    room.tell_everyone(pages.play_again)
  } else {
    room.tell_each(guest => @view(guest, now))
    if @opening_accusation() is some(accusation) { room.tell_everyone(accusation) }
  }
}

// The pages that name the winner and give the answers. It's none until midnight.
pub fn Heist.ending(self) -> Text? {
  claim (result is none) == (@game.board.reports.size < rounds)

  // Whatever the marks are, those who are named as winners have posted the most bags.
  claim before pages.midnight(board, winners) {
    board == @game.board
      and every seat in winners { board.posted.all(bags => bags <= board.posted[seat]) }
  }

  truths = try @game.answers()
  accusations = @sheet.accusations.value
  verdict = pages.midnight(@game.board, marks.winners(@game.board.names, accusations, truths))
  "{verdict}\n{answers.page(@game.board, truths, @questions, accusations)}"
}

// What this game counts for in the evening's scores.
pub fn Heist.scores(self) -> List<Row> {
  claim every key: Text {
    scoreboard.bags_in(result, key) == scoreboard.posted_by(key, @game.board)
  }

  accusations = @sheet.accusations.value
  match @game.answers() {
    some(truths) => scoreboard.at_midnight(@game.board, accusations, truths)
    none => scoreboard.so_far(@game.board, accusations)
  }
}

fn Heist.last_report(self) -> Report {
  @game.board.reports.last() else panic("a round has just been played")
}

fn Heist.outcome(self) -> Text { pages.outcome(@game.board, @last_report()) }

// Returns none for a guest who is only watching.
fn Heist.private_sum(self, guest: Guest) -> Text? {
  seat = try @seat_of(guest.name)
  slip = @game.slip(seat) else panic("a round has just been played")
  pages.private_sum(@game.board, @last_report(), seat, slip)
}

fn Heist.question(self) -> Text {
  exercise = @questions.last() else panic("a round has just been played")
  layout.paragraph(exercise.question(), "Question {@game.board.reports.size}. ")
}

fn Heist.hint(self) -> Text? {
  if @game.board.reports.size == 1 { book.how_to_accuse } else { none }
}

// As an exercise opens, only a stand-in can have accused anybody about the last one.
fn Heist.opening_accusation(self) -> Text? {
  latest = try @sheet.accusations.value.last()
  if latest.exercise == @game.board.reports.size {
    pages.accusation(@game.board, latest)
  } else {
    none
  }
}
