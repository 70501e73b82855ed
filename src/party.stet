// The whole of the server's state, and what each line that's typed does to it. Nothing here waits
// or uses a socket.
part party_terms

import random { Rng }
import shared_state { Visitor }
import unicode
import ./board
import ./book { Refusal }
import ./command { Command }
import ./door { Headcount, Seat, max_robbers, min_robbers }
import ./game { Game }
import ./heist { Heist, has_read_out }
import ./mail { ClientId, Delivery, Mail }
import ./pages
import ./remarks { speech }
import ./room { Guest, Room }
import ./scoreboard { Scoreboard }

pub type Party {
  pub readonly room: Room,
  heist: Heist? = none,  // It's none between games.
  // How the last game to reach midnight ended. It's frozen so that each change needn't copy it.
  last_ending: Frozen<Text>? = none,
  scoreboard: Scoreboard = Scoreboard.new(),
  finished: ProofOnly<List<Game>> = proof_only([]),  // the games that have reached midnight
  thinking_time: Duration,
  rng: Rng,
}
  claim if @heist is some(heist) {
    heist.thinking_time == @thinking_time and not heist.is_over()
  }
  // No guest is ever in a stand-in's seat, where moves would be made for them.
  claim if @heist is some(heist) {
    every guest in @room.guests { not heist.has_stand_in_named(guest.name) }
  }
  // Each bag of each finished game is on the scoreboard once, under its poster's name.
  claim every key: Text { @scoreboard.bags_of(key) == posted_in(@finished, key) }
  claim every method { @thinking_time == old @thinking_time }
  // These three say what they do to a game. Nothing else touches one.
  claim every pub method except [hear, disconnect, advance] { identical(@heist, old @heist) }
  claim every pub method { @keeps_last_ending(old self) }
  claim every pub method { @records_game_once(old self) }

pub fn Party.new(thinking_time: Duration, seed: Int) -> Party {
  Party { room: Room.new(), thinking_time, rng: random.new(seed) }
}

pub fn Party.visit_tables(edit self, edit visitor: Visitor) {
  @room.mail.visit_tables(edit visitor)
  @scoreboard.visit_tables(edit visitor)
}

pub fn Party.connect(edit self) -> ClientId {
  client = @room.mail.open()
  @room.mail.send(client, book.welcome)
  client
}

// Returns all that's waiting to be sent to a client.
pub fn Party.collect(edit self, client: ClientId) -> Delivery {
  claim Mail.collect.calls.size == 1
  claim last Mail.collect(_, reader) returned delivery and reader == client and result == delivery

  @room.mail.collect(client)
}

pub fn Party.disconnect(edit self, client: ClientId, now: MonotonicTime) {
  claim keeps_time(old @heist, @heist, now)
  claim respects_all_but(old @heist, @heist, (old self).seat_on(client))
  claim @room.guests == (old @room.guests).filter(guest => guest.client != client)
  claim @is_waiting_for_somebody()

  @see_out(client)
  @advance(now)
}

fn Party.see_out(edit self, client: ClientId) {
  claim if (old self).seat_on(client) is some(seat) {
    @heist is some(heist) and heist.whole_game().is_blank(seat)
  }

  claim if old @heist is some(was) {
    @heist is some(heist) and match (old @room).guest_on(client) {
      some(guest) => heist.has_seen_out(was, guest.name)
      none => heist.accusations() == was.accusations()
    }
  }

  @room.mail.close(client)
  guest = @room.guest_on(client) else return
  @room.remove(client)
  @room.tell_everyone(book.departure(guest.name))
  if edit @heist is some(heist) { heist.leave(edit @room, guest) }
}

// Acts on a line that a client typed. A line that's refused changes nothing.
pub fn Party.hear(edit self, client: ClientId, typed: [u8], now: MonotonicTime) {
  claim (keeps_time(old @heist, @heist, now)
      and respects_all_but(old @heist, @heist, (old self).seat_on(client)))
    or ((old self).may_start(command.meaning(typed)) and @heist?.deadline == now + @thinking_time)
  claim @keeps_names(old self, client, command.meaning(typed))
  claim @is_waiting_for_somebody()

  // The line is acted on once, just as it was typed, and a stand-in hears all of a whisper too.
  claim Party.act_on.calls.size == 1
  claim before Party.act_on(_, typist, line) { typist == client and line == typed }
  claim before Heist.whisper_to_stand_in(words: heard) {
    command.meaning(typed) is some(:whisper(_, words)) and heard == words
  }

  @act_on(client, typed, now)
  @advance(now)
}

// The part of `hear` that comes before the clock is checked.
fn Party.act_on(edit self, client: ClientId, typed: [u8], now: MonotonicTime) {
  claim @keeps_game_or_starts(old self, (old @room).guest_on(client), command.meaning(typed), now)
  claim @keeps_names(old self, client, command.meaning(typed))
  claim @has_noted(old self, (old self).seat_on(client), command.meaning(typed))
  claim if (old @room).guest_on(client) is some(guest) and command.meaning(typed) is some(order) {
    @has_passed_on(old self, guest, order)
      and if order is :answers { @has_only_reprinted(old self, client) }
  }

  claim if (old @room).guest_on(client) is not none
      and command.meaning(typed) is some(:working | :scores) {
    @has_only_answered(old self, client)
  }

  claim @last_ending == old @last_ending and identical(@finished, old @finished)

  line = command.tidy(typed) else return @refuse(client, :unreadable)
  if line.is_empty() { return }
  {
    match @room.guest_on(client) {
      some(guest) => @obey(guest, command.parse(line) else fail refusal_of(line), now)
      none => @greet(client, line, now)
    }
  } catch reason {
    @refuse(client, reason)
  }
}

// What a guest is told of a line that isn't a command.
fn refusal_of(line: Str) -> Refusal {
  match command.mistake_in(line) {
    :bad_accusation => :bad_accusation
    :unfinished | :unknown => :unknown_command
  }
}

pub fn Party.refuse(edit self, client: ClientId, reason: Refusal) {
  @room.mail.send(client, book.refusal(reason))
}

// When `advance` next has to be called. It's none between games.
pub fn Party.alarm(self) -> MonotonicTime? {
  claim if @heist is some(heist) {
    result is some(at) and at <= heist.deadline
  } else {
    result is none
  }

  @heist?.alarm()
}

pub fn Party.advance(edit self, now: MonotonicTime) {
  claim keeps_time(old @heist, @heist, now)
  claim respects_all_but(old @heist, @heist, none)
  claim if old @heist is some(was) and @heist is some(heist) { heist.keeps_accusations(was) }
  claim @room.guests == old @room.guests
  claim @is_waiting_for_somebody()

  // The game that's finished is this one, with its last round played.
  claim if old @heist is some(was) and @heist is none {
    @finished.last() is some(game)
      and game.board.names == was.whole_game().board.names
      and game.is_one_round_after(was.whole_game())
  }

  // Even the last round isn't cut short while a robber who is here has yet to choose.
  claim if old @heist is some(was) and now < was.deadline {
    every guest in @room.guests {
      if was.seat_of(guest.name) is some(seat) and was.whole_game().hand(seat).choice is none {
        is_same_round(old @heist, @heist)
      }
    }
  }

  edit heist = @heist else return
  heist.advance(edit @room, now)
  if heist.ending() is some(ending) {
    @last_ending = Frozen.of(ending)
    @scoreboard.record(heist.scores())
    @finished = proof_only(@finished + [heist.whole_game()])
    @heist = none
  }
}

// Acts on a line from a client that has no name yet.
fn Party.greet(edit self, client: ClientId, line: Str, now: MonotonicTime) {
  proved require @room.guest_on(client) is none
  claim identical(@heist, old @heist) and @keeps_names(old self, client, command.parse(line))

  // A robber's old connection may have one more line on its way, which wasn't meant as a name.
  if @room.mail.is_closing(client) { return }
  match command.parse(line) {
    none if command.mistake_in(line) is not :unknown => fail Refusal.name_first
    none => @sign_in(client, command.parse_name(line) else fail Refusal.bad_name, now)
    some(:rejoin(ticket)) => @rejoin(client, ticket, now)
    some(:quit) => @room.mail.send_last(client, book.goodbye)
    some(_) => fail Refusal.name_first
  }
}

fn Party.sign_in(edit self, client: ClientId, name: Str, now: MonotonicTime) {
  if @heist?.seat_of(name) is not none { fail Refusal.seat_kept }
  if @room.guest_named(name) is not none { fail Refusal.name_taken }
  @room.mail.send(client, book.help)
  @admit(Guest { name, client }, now)
}

// The robber's old connection may have died without a word, so the ticket takes over from it.
fn Party.rejoin(edit self, client: ClientId, ticket: Str, now: MonotonicTime) {
  name = @heist?.holder_of(ticket) else fail Refusal.bad_ticket
  if @room.guest_named(name) is some(former) {
    @room.remove(former.client)
    @room.mail.send_last(former.client, book.replaced)
  }

  @admit(Guest { name, client }, now)
}

fn Party.admit(edit self, guest: Guest, now: MonotonicTime) {
  proved require if @heist is some(heist) { not heist.has_stand_in_named(guest.name) }
  claim identical(@heist, old @heist) and @room.guests == old @room.guests + [guest]

  @room.add(guest)  // allow(slow-guard): there are at most a hundred guests.
  @room.tell_everyone(book.arrival(guest.name, @room.names()))
  if @last_ending is not none { @room.tell(guest, book.answers_are_ready) }
  if @heist is some(heist) { heist.show(edit @room, guest, now) }
}

fn Party.obey(edit self, guest: Guest, order: Command, now: MonotonicTime) {
  proved require @room.guests.has(guest)
  claim @keeps_game_or_starts(old self, guest, order, now)
  claim every other: Guest { @room.guests.has(other) == (old @room).guests.has(other) }
  claim @has_noted(old self, (old @heist)?.seat_of(guest.name), order)
  claim @has_passed_on(old self, guest, order)
  claim if order is :working | :scores { @has_only_answered(old self, guest.client) }
  claim @last_ending == old @last_ending and identical(@finished, old @finished)
  claim if order is :answers {
    if @last_ending is none {
      fails Refusal.no_answers_yet and identical(self, old self)
    } else {
      succeeds and @has_only_reprinted(old self, guest.client)
    }
  }

  claim if order is :say(_)
      or (order is :whisper(name, _) and (old @room).guest_named(name) is not none) {
    succeeds
  }

  match order {
    :say(words) => @room.tell_everyone(book.remark(guest.name, words))
    :whisper(name, words) => @whisper(guest, name, words)
    :start(compartments) => @start(compartments, now)
    :choose(move) => started(edit @heist).choose(edit @room, guest, move)
    :promise(move) => started(edit @heist).promise(edit @room, guest, move)
    :accuse(typed) => started(edit @heist).accuse(edit @room, guest, typed)
    :rejoin(_) => fail Refusal.already_here
    :look => match @heist {
      some(heist) => heist.show(edit @room, guest, now)
      none => @room.tell(guest, book.lobby(@room.names()))
    }
    :working => started(@heist).show_working(edit @room, guest)
    :answers => @room.tell(guest, book.reprint(@last_ending else fail Refusal.no_answers_yet))
    :scores => @room.tell(guest, @scores())
    :help => @room.tell(guest, book.help)
    :quit => @room.mail.send_last(guest.client, book.goodbye)
  }
}

// The game that's being played, for a command that needs one.
fn started(heist: Heist?) -> edit Heist fails Refusal { heist else fail Refusal.not_started }

fn Party.scores(self) -> Text {
  claim before pages.scores(shown, _) {
    every row in shown.rows { row.bags == @posted_tonight(unicode.name_key(row.name)) }
  }

  standings = @scoreboard.standings(@heist?.scores() else [])
  if standings.rows.is_empty() { fail Refusal.no_scores_yet }
  pages.scores(standings, @heist is not none)
}

fn Party.whisper(edit self, guest: Guest, name: Str, words: Str) {
  hearer = @room.guest_named(name) else {
    edit heist = @heist else fail Refusal.nobody_there
    return heist.whisper_to_stand_in(edit @room, guest, name, words)
  }

  line = book.whisper(guest.name, hearer.name, words)
  @room.tell(guest, line)
  if hearer.client != guest.client { @room.tell(hearer, line) }
}

// A game that all of its robbers have left can be replaced, so that nobody has to sit through it.
fn Party.start(edit self, compartments: Int?, now: MonotonicTime) {
  if @heist is some(heist) and not heist.is_deserted(@room.guests) { fail Refusal.already_started }
  fewest = @room.guests.size.clamp(min_robbers, max_robbers)
  robbers = Headcount.of(compartments else fewest) else fail Refusal.bad_door_size
  if robbers < fewest { fail Refusal.bad_door_size }
  @heist = Heist.begin(edit @room, robbers, @rng.next(), @thinking_time, now)
}
