// Runs a game for the guests in the room: it decides when a round ends, and who is told what.
// This file has the game's state and the questions that can be asked of it.
part heist/casting
part heist/commands
part heist/stand_ins
part heist/clock
part heist/narration
part heist/terms
part heist/exact
part heist/privacy

import codec
import random { Rng }
import sha256
import ./accusations { Accusation, AccusationSheet }
import ./answers
import ./board { Board, Report, rounds }
import ./book { Refusal }
import ./command { TypedAccusation }
import ./door { Headcount, Move, Seat }
import ./exercises { Exercise }
import ./game { Game }
import ./layout
import ./mail { ClientId }
import ./marks
import ./pages
import ./remarks
import ./room { Guest, Room, with_page }
import ./scoreboard { Row }
import ./stand_in { Character, StandIn }

// A secret that lets a robber who was cut off back into their compartment.
data Ticket { name: Text, secret: Text }

pub type Heist {
  game: Game,
  stand_ins: List<StandIn>,
  tickets: List<Ticket>,
  questions: List<Exercise> = [],  // There's one for each round that has been played.
  sheet: AccusationSheet = AccusationSheet.new(),
  rng: Rng,
  // How often a stand-in draws on this depends on its bags, so nothing public may share it.
  secret_rng: Rng,
  pub readonly thinking_time: Duration,
  pub readonly deadline: MonotonicTime,
  is_reminder_due: Bool = false,
}
  // No ticket is for a stand-in's seat, and nobody changes seats or tickets during a game.
  claim every robber in @stand_ins { @game.board.names.get(robber.seat) == robber.character.title }
  claim every ticket in @tickets { not is_title_in(@stand_ins, ticket.name) }
  claim every method { @has_same_cast(old self) }

pub fn Heist.is_over(self) -> Bool { @game.board.is_over() }

// Returns none for a guest who is only watching.
pub fn Heist.seat_of(self, name: Str) -> Seat? {
  claim (result is none) == @game.board.names.all(seated => not command.is_same_name(seated, name))
  claim if result is some(seat) {
    seat < @game.board.names.size and command.is_same_name(@game.board.names[seat], name)
  }

  Seat(try @game.board.names.find_where(seated => command.is_same_name(seated, name)))
}

pub fn Heist.holder_of(self, secret: Str) -> Text? {
  claim (result is none) == @tickets.all(ticket => ticket.secret != secret)
  claim if result is some(name) {
    @tickets.any(ticket => ticket.name == name and ticket.secret == secret)
      and not @has_stand_in_named(name)
  }

  @tickets.first_where(ticket => sha256.constant_time_eq(ticket.secret, secret))?.name
}

pub fn Heist.is_deserted(self, guests: [Guest]) -> Bool {
  guests.all(guest => @seat_of(guest.name) is none)
}

fn Heist.is_undecided(self, guest: Guest) -> Bool {
  @seat_of(guest.name) is some(seat) and @game.hand(seat).choice is none
}

// Only robbers who are connected are waited for.
fn Heist.undecided(self, guests: [Guest]) -> List<Text> {
  guests.filter(guest => @is_undecided(guest)).map(guest => guest.name)
}

// What this game counts for in the evening's scores.
pub fn Heist.scores(self) -> List<Row> {
  claim every key: Text {
    scoreboard.bags_in(result, key) == scoreboard.posted_by(key, @game.board)
  }

  accusations = @sheet.accusations.value
  match @game.answers() {
    some(truths) => scoreboard.at_midnight(@game.board, accusations, truths)
    none => scoreboard.so_far(@game.board, accusations)
  }
}
