// Plays drawn steps at a party, as talk.stet would. There are ten phones, and one that hangs up or
// is cut off dials again at once, without a name.
import ./door { Headcount, Move }
import ./mail { ClientId }
import ./party { Party }

pub const phones = 10

// The last two names may clash with a guest's and with a stand-in's.
pub const names: List<Text> = [
  "Ann", "Bob", "Cy", "Di", "Ed", "Flo", "Gus", "Hal", "Ivy", "ANN", "colin",
]

// These are never a command or a name, though some are nearly a move.
pub const nonsense: List<Text> = [
  "",
  "push forwrad",
  "hug Bob",
  "Bob: forward",
  "whisper Bob",
  "say a\u{2028}<Bob> b",
  "start 9",
]

pub type Phone = Int where 0 <= it < phones
pub type Name = Int where 0 <= it < 11
pub type Nonsense = Int where 0 <= it < 7
pub type Seconds = Int where 1 <= it <= 60
pub type Guests = Int where 1 <= it <= 9

pub type Deed =
  | choose(Move)
  | promise(Move)
  | say(Move)
  | whisper(to: Name, move: Move)
  | mistype(Nonsense)
  | sign_in(Name)
  | rejoin(ticket_of: Phone)
  | start
  | look
  | help
  | quit
  | hang_up
  | wait(Seconds)

pub data Step { phone: Phone, deed: Deed }

type Steps = List<Step> where it.size <= 6

// Steps that are drawn freely would seldom finish a round, or get a robber back in.
data Round { before: Steps, choices: [Move?; 9], redials: Phone?, after: Steps }

pub type Script { guests: Guests, robbers: Headcount, seed: Int, rounds: [Round; 10] }

pub fn all_hug(guests: Guests, robbers: Headcount) -> Script {
  round = Round { before: [], choices: [:hug; 9], redials: none, after: [] }
  Script { guests, robbers, seed: 1, rounds: [round; 10] }
}

// The guests arrive and start a game. By the last step it has reached midnight, or been replaced.
pub fn Script.steps(self) -> List<Step> {
  var steps = List.filled_by(@guests, at => Step { phone: Phone(at), deed: :sign_in(Name(at)) })
  steps.push(Step { phone: 0, deed: :start })
  time_runs_out = List.filled(2, Step { phone: 0, deed: :wait(60) })
  for round in @rounds {
    steps.extend(round.before.map(step => @among_few(step)))
    for phone, choice in round.choices[..@guests] {
      if choice is some(move) {
        steps.push(Step { phone: Phone(phone), deed: :choose(move) })
      }
    }

    if round.redials is some(phone) {
      steps.extend([Step { phone, deed: :hang_up }, Step { phone, deed: :rejoin(phone) }])
    }

    steps.extend(round.after.map(step => @among_few(step)))
    if round.choices[..@guests].has(none) { steps.extend(time_runs_out) }
  }

  for _ in @rounds { steps.extend(time_runs_out) }
  steps
}

// Keeps to the guests' phones and one more, so that most steps are a robber's.
fn Script.among_few(self, step: Step) -> Step {
  Step { ..step, phone: Phone(step.phone % (@guests + 1)) }
}

pub type Crowd {
  pub readonly party: Party,
  pub readonly now: MonotonicTime,
  pub readonly tickets: List<Text>,  // the latest that each phone was sent
  clients: List<ClientId>,
  robbers: Headcount,
}

pub fn Crowd.new(script: Script, now: MonotonicTime) -> Crowd {
  var party = Party.new(60s, script.seed), clients = List<ClientId>()
  for _ in 0..phones { clients.push(party.connect()) }
  var crowd = Crowd {
    party,
    now,
    tickets: List.filled(phones, "forged"),
    clients,
    robbers: script.robbers,
  }

  _ = crowd.read_all()
  crowd
}

pub fn Crowd.name_on(self, phone: Int) -> Text? { @party.room.guest_on(@clients[phone])?.name }

// Takes a step, and returns what each phone is sent.
pub fn Crowd.play(edit self, step: Step) -> List<Text> {
  line: Text = match step.deed {
    :choose(move) => move.name
    :promise(move) => "promise {move.name}"
    :say(move) => "say psst {move.name}"
    :whisper(to, move) => "whisper {names[to]} psst {move.name}"
    :mistype(at) => nonsense[at]
    :sign_in(name) => names[name]
    :rejoin(owner) => "rejoin {@tickets[owner]}"
    :start => if @party.room.guests.size < @robbers { "start {@robbers}" } else { "start" }
    :look => "look"
    :help => "help"
    :quit => "quit"
    :hang_up => {
      @redial(step.phone)
      return @read_all()
    }
    :wait(seconds) => {
      until = @now + 1s * seconds
      @now = min(until, @party.alarm() else until)
      @party.advance(@now)
      return @read_all()
    }
  }

  @party.hear(@clients[step.phone], line, @now)
  @read_all()
}

fn Crowd.redial(edit self, phone: Int) {
  @party.disconnect(@clients[phone], @now)
  @clients[phone] = @party.connect()
  _ = @party.room.mail.collect(@clients[phone])
}

fn Crowd.read_all(edit self) -> List<Text> {
  var pages: List<Text> = List.filled(phones, "")
  while @clients.find_where(client => @party.room.mail.is_waiting(client)) is some(phone) {
    delivery = @party.room.mail.collect(@clients[phone])
    pages[phone].add(delivery.text)
    if delivery.text.cut_text("    rejoin ").1 is some(rest) { @tickets[phone] = rest.cut('\n').0 }
    if delivery.is_last { @redial(phone) }
  }

  pages
}
