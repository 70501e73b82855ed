// Plays drawn steps at a party, as talk.stet would. A phone that hangs up or is cut off dials
// again at once, without a name.
import random { Rng }
import ./board { rounds }
import ./door { Headcount, Move }
import ./game { Game }
import ./heist { game_in }
import ./mail { ClientId }
import ./party { Party, heist_of }
import ./reading { ticket_in }

pub const phones = 11
pub const passer_by = 10  // This phone arrives just too late to play, and keeps looking.

// The last few names may clash with a guest's or a stand-in's.
pub const names: List<Text> = [
  "Ann", "Bob", "Cy", "Di", "Ed", "Flo", "Gus", "Hal", "Ivy", "Zed", "ANN", "colin", "derek",
  "keith",
]

// These are all refused or ignored, though some are nearly a move.
pub const nonsense: List<Text> = [
  "",
  "push forwrad",
  "hug Bob",
  "Bob: forward",
  "whisper Bob",
  "say a\u{2028}<Bob> b",
  "start 9",
  "accuse Bob",
]

pub type Phone = Int where 0 <= it < phones
pub type Name = Int where 0 <= it < 14
pub type Nonsense = Int where 0 <= it < 8
pub type Seconds = Int where 1 <= it <= 60
pub type Guests = Int where 1 <= it <= 9

pub type Deed =
  | choose(Move)
  | promise(Move)
  | say(Move)
  | whisper(to: Name, move: Move, is_request: Bool)
  | accuse(name: Name, move: Move, exercise: Int?)
  | mistype(Nonsense)
  | sign_in(Name)
  | rejoin(ticket_of: Phone)
  | start
  | look
  | working
  | answers
  | scores
  | help
  | quit
  | hang_up
  | wait(Seconds)

pub data Step { phone: Phone, deed: Deed }

// The steps come from a seed, since lists that are drawn for a test are mostly short and dull.
pub data Script { guests: Guests, robbers: Headcount, seed: Int }

// The guests arrive and start a game.
pub fn Script.opening(self) -> List<Step> {
  List.filled_by(@guests, at => Step { phone: Phone(at), deed: :sign_in(Name(at)) })
    + [Step { phone: 0, deed: :start }]
}

// By the last step, the game has reached midnight or been replaced.
pub fn Script.steps(self) -> List<Step> {
  var steps = @opening(), rng = random.new(@seed +% 10 * @guests +% @robbers)
  steps.push(Step { phone: passer_by, deed: :sign_in(9) })
  for _ in 0..rounds {
    for _ in 0..5 * @guests + 8 {
      // Only one spare phone is used, so that most steps are a robber's.
      phone = Phone(rng.below(@guests + 1))
      deed = @any_deed(edit rng)
      steps.push(Step { phone, deed })
      if rng.chance(0.2) { steps.push(Step { phone: passer_by, deed: :look }) }
      if deed is :quit | :hang_up and rng.chance(0.8) {
        steps.push(Step { phone, deed: :rejoin(phone) })
      }
    }

    steps.push(Step { phone: 0, deed: :wait(60) })
    steps.push(Step { phone: 0, deed: :wait(60) })
  }

  steps
}

pub fn whispered(move: Move, is_request: Bool) -> Text {
  "{if is_request { "PLEASE" } else { "psst" }} {move.name}"
}

pub fn any_move(edit rng: Rng) -> Move { Move.all[rng.below(3)] }

fn Script.any_deed(self, edit rng: Rng) -> Deed {
  move = any_move(edit rng)
  name = Name(rng.below(if rng.chance(0.5) { @guests } else { names.size }))
  match rng.below(32) {
    0..=6 => :choose(move)
    7..=9 => :promise(move)
    10..=12 => :whisper(name, move, rng.chance(0.75))
    13 | 14 => :rejoin(Phone(rng.below(@guests + 1)))
    15 => :sign_in(name)
    16 => :say(move)
    17 => :mistype(Nonsense(rng.below(nonsense.size)))
    18 => :start
    19 => :look
    20 => :help
    21 => :quit
    22 => :hang_up
    23 => :answers
    24..=26 => :accuse(name, move, none)
    27 | 28 => :accuse(name, move, rng.below(rounds + 1))
    29 => :working
    30 => :scores
    else => :wait(Seconds(1 + rng.below(20)))
  }
}

pub type Crowd {
  pub readonly party: Party,
  pub readonly now: MonotonicTime,
  pub readonly tickets: List<Text>,  // the latest that each phone was sent
  clients: List<ClientId>,
  robbers: Headcount,
}

pub fn Crowd.new(script: Script, now: MonotonicTime) -> Crowd {
  var party = Party.new(60s, script.seed), clients = List<ClientId>()
  for _ in 0..phones { clients.push(party.connect()) }
  var crowd = Crowd {
    party,
    now,
    tickets: List.filled(phones, "forged"),
    clients,
    robbers: script.robbers,
  }

  _ = crowd.read_all()
  crowd
}

pub fn Crowd.game(self) -> Game? { game_in(try heist_of(@party)) }

pub fn Crowd.name_on(self, phone: Int) -> Text? { @party.room.guest_on(@clients[phone])?.name }

// Takes a step, and returns what each phone is sent.
pub fn Crowd.play(edit self, step: Step) -> List<Text> {
  line: Text = match step.deed {
    :choose(move) => move.name
    :promise(move) => "promise {move.name}"
    :say(move) => "say psst {move.name}"
    :whisper(to, move, is_request) => "whisper {names[to]} {whispered(move, is_request)}"
    :accuse(name, move, none) => "accuse {names[name]} {move.name}"
    :accuse(name, move, some(exercise)) => "accuse {names[name]} {move.name} in {exercise}"
    :mistype(at) => nonsense[at]
    :sign_in(name) => names[name]
    :rejoin(owner) => "rejoin {@tickets[owner]}"
    :start => if @party.room.guests.size < @robbers { "start {@robbers}" } else { "start" }
    :look => "look"
    :working => "working"
    :answers => "answers"
    :scores => "scores"
    :help => "help"
    :quit => "quit"
    :hang_up => {
      @redial(step.phone)
      return @read_all()
    }
    :wait(seconds) => {
      until = @now + 1s * seconds
      @now = min(until, @party.alarm() else until)
      @party.advance(@now)
      return @read_all()
    }
  }

  @party.hear(@clients[step.phone], line, @now)
  @read_all()
}

fn Crowd.redial(edit self, phone: Int) {
  @party.disconnect(@clients[phone], @now)
  @clients[phone] = @party.connect()
  _ = @party.collect(@clients[phone])
}

fn Crowd.read_all(edit self) -> List<Text> {
  var pages: List<Text> = List.filled(phones, "")
  while @clients.find_where(client => @party.room.mail.is_waiting(client)) is some(phone) {
    delivery = @party.collect(@clients[phone])
    pages[phone].add(delivery.text)
    if ticket_in(delivery.text) is some(ticket) { @tickets[phone] = ticket }
    if delivery.is_last { @redial(phone) }
  }

  pages
}
