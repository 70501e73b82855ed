// The tests in this folder type lines at a party, and read what each guest is told. These are the
// helpers that they share.
import ../book { Refusal }
import ../door { Move, Seat }
import ../game { Game }
import ../heist { Heist, game_in }
import ../mail { ClientId }
import ../party { Party, heist_of }
import ../reading { one_line, rows_in }

pub const friends: List<Text> = ["Ann", "Bob", "Cy", "Di", "Ed", "Flo", "Gus", "Hal", "Ivy"]

// A test calls each connection by a label, which is usually its guest's name.
pub data Evening { party: Party, clients: Map<Text, ClientId> = Map() }

// Returns a party of the first few friends, with no game yet.
pub fn gather(guests: Size, seed: Int = 1) -> Evening {
  var evening = Evening { party: Party.new(60s, seed) }
  for name in friends[..guests] { evening.arrive(name, name) }
  evening.skip()
  evening
}

// Returns a game that has just begun.
pub fn rob(guests: Size) -> Evening {
  var evening = gather(guests)
  evening.types("Ann", "start")
  evening.skip()
  evening
}

// What the guests do.

pub fn Evening.arrive(edit self, who: Str, first_line: Str) {
  @clients[who] = @party.connect()
  _ = @page(who)
  @types(who, first_line)
}

pub fn Evening.types(edit self, who: Str, line: Str) {
  @party.hear(@client(who), line, Clock.monotonic())
}

pub fn Evening.everybody_types(edit self, line: Str) {
  for who in @clients.keys() { @types(who, line) }
}

pub fn Evening.leaves(edit self, who: Str) {
  @party.disconnect(@client(who), Clock.monotonic())
  @clients.swap_remove(who)
}

// Nobody types anything more, and the clock plays the rounds that are left.
pub fn Evening.wait_until_midnight(edit self) {
  while @party.alarm() is some(at) { @party.advance(at) }
}

// What they're told.

// Returns what a guest has been told since they last read, exactly as it was sent.
pub fn Evening.page(edit self, who: Str) -> Text { @party.collect(@client(who)).text }

// Returns the same on one line.
pub fn Evening.reads(edit self, who: Str) -> Text { one_line(@page(who)) }

// Throws away all that's unread.
pub fn Evening.skip(edit self) {
  for who in @clients.keys() { _ = @page(who) }
}

// Types `line`, and returns the reply. Nobody else may be sent anything.
pub fn Evening.asks(edit self, who: Str, line: Str) -> Text {
  @skip()
  @types(who, line)
  reply = @page(who)
  for other in @clients.keys() { expect @page(other) == "" }
  reply
}

// Types `line`, and returns what every guest is then sent.
pub fn Evening.announces(edit self, who: Str, line: Str) -> Text {
  @skip()
  @types(who, line)
  news = @page(who)
  for other in @clients.keys() { expect other == who or @page(other) == news }
  news
}

pub fn Evening.expect_refusal(edit self, who: Str, line: Str, reason: Refusal) {
  expect @asks(who, line) == "{book.refusal(reason)}\n"
}

pub fn Evening.scores(edit self, who: Str) -> List<Text> { rows_in(@asks(who, "scores")) }

// What only a test can see.

pub fn Evening.client(self, who: Str) -> ClientId {
  @clients.get(who) else panic("{who} isn't here")
}

fn Evening.heist(self) -> Heist { heist_of(@party) else panic("no game is being played") }

pub fn Evening.game(self) -> Game { game_in(@heist()) }

pub fn Evening.deadline(self) -> MonotonicTime { @heist().deadline }

pub fn Evening.seat_of(self, who: Str) -> Seat {
  @heist().seat_of(who) else panic("{who} isn't playing")
}

pub fn Evening.bags_of(self, who: Str) -> Int { @game().hand(@seat_of(who)).bags }

pub fn Evening.promise_of(self, who: Str) -> Move? { @game().board.promises[@seat_of(who)] }
