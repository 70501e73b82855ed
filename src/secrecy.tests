// Two parties take the same steps, except that in the second some robbers, the plotters, choose,
// whisper and mistype differently. Until midnight, everybody else has to be sent the same bytes.
//
// The plotters are all the robbers but the stand-ins and at most one guest, the reader. Their moves
// may differ in any way that leaves the turns, the posting and the other robbers' bags as they
// were.
import random { Rng }
import ./acting { act_out, line_up }
import ./crowd {
  Crowd, Deed, Guests, Name, Nonsense, Phone, Script, Step, any_move, names, nonsense, phones,
}
import ./door { Headcount, Move, Seat }

// What happened at one step. `readers` has each phone's name, before the step or else after it.
data Beat { step: Step, typist: Text?, readers: List<Text?>, sent: List<Text> }

// A move that was made, and the beat at which it was chosen, if it was.
data Made { move: Move = :hug, beat: Int? = none }

data Recording { beats: List<Beat> = [], seated: List<Text> = [], rounds: List<List<Made>> = [] }

// Plays the first game, up to the step that replaces it or the last one before midnight.
fn record(script: Script, steps: [Step]) -> Recording {
  var crowd = Crowd.new(script, Clock.monotonic()), recording = Recording {}
  var chosen_at = Map<Text, Int>()
  for at, step in steps {
    names_before = List.filled_by(phones, phone => crowd.name_on(phone))
    pages = crowd.play(step)
    game = crowd.game()
    has_begun = not recording.seated.is_empty()
    if has_begun and game is none { break }

    // Tickets differ between the parties. A phone's own is the only one that it may be sent.
    sent = List.filled_by(phones, phone => pages[phone].replace(crowd.tickets[phone], "TICKET"))
    readers = List.filled_by(phones, phone => names_before[phone] else crowd.name_on(phone))
    recording.beats.push(Beat { step, typist: names_before[step.phone], readers, sent })
    if has_begun and sent.any(page => page.contains("TICKET")) { break }

    playing = game else continue
    recording.seated = playing.board.names
    if names_before[step.phone] is some(typist) {
      if step.deed is :choose(_) { chosen_at[typist] = at }
      if step.deed is :quit | :hang_up { chosen_at.swap_remove(typist) }
    }

    if playing.board.reports.size > recording.rounds.size {
      recording.rounds.push(List.filled_by(recording.seated.size, seat => Made {
        move: playing.slip(Seat(seat))?.move else panic("a round has been played"),
        beat: chosen_at.get(recording.seated[seat]),
      }))

      chosen_at.clear()
    }
  }

  recording
}

// All that the others may learn from some rounds.
fn evidence(rounds: [List<Made>], plotters: [Int]) -> List<Int> {
  var places = line_up(rounds[0].size), seen = List<Int>()
  for round in rounds {
    act_out(edit places, round.map(made => made.move))
    seen.extend([round.sum(made => made.move.push), places[0].posted])
    for robber in places {
      if not plotters.has(robber.seat) { seen.push(robber.held) }
    }
  }

  seen
}

// Changes the plotters' moves, two at a time, wherever that leaves the same evidence.
fn other_moves(rounds: [List<Made>], plotters: [Int], edit rng: Rng) -> List<List<Made>> {
  var other = copy rounds
  for _ in 0..20 * rounds.size {
    at = rng.below(rounds.size)
    free = plotters.filter(seat => rounds[at][seat].beat is not none)
    [first, second] = rng.sample(free, 2) else continue
    together = other[at][first].move.push + other[at][second].move.push
    move = any_move(edit rng)

    var tried = copy other
    tried[at][first].move = move
    tried[at][second].move =
      Move.all.first_where(rest => move.push + rest.push == together) else continue
    if evidence(tried, plotters) == evidence(rounds, plotters) { other = tried }
  }

  other
}

// Returns what a plotter does in place of `deed`. `made` is their move, if this choice is to stand.
fn other_deed(deed: Deed, made: Move?, plotters: [Text], edit rng: Rng) -> Deed {
  match deed {
    :choose(_) => :choose(made else any_move(edit rng))
    :whisper(to, _, _) if not plotters.has(names[to]) => deed
    :whisper(to, _, _) if rng.chance(0.5) => :whisper(to, any_move(edit rng), rng.chance(0.5))
    :whisper(_, _, _) | :mistype(_) | :look | :working | :scores =>
      :mistype(Nonsense(rng.below(nonsense.size)))
    else => deed
  }
}

// Returns both parties' recordings.
fn expect_secrecy(script: Script, first_steps: [Step], reader: Int) -> (Recording, Recording) {
  one = record(script, first_steps)
  plotters = names[..script.guests].filter(name => one.seated.has(name) and name != names[reader])
  var rng = random.new(script.seed), steps = List<Step>()
  rounds = other_moves(one.rounds, plotters.filter_map(name => one.seated.find(name)), edit rng)
  moves = rounds.flat_map(round => round)
  for at, beat in one.beats {
    var step = beat.step
    if beat.typist is some(typist) and plotters.has(typist) {
      made = moves.first_where(each => each.beat == at)?.move
      step.deed = other_deed(step.deed, made, plotters, edit rng)
    }

    steps.push(step)
  }

  other = record(script, steps)
  expect other.beats.size == one.beats.size
  for at, beat in one.beats {
    for phone, page in beat.sent {
      if beat.readers[phone] is some(name) and plotters.has(name) { continue }
      expect other.beats[at].sent[phone] == page
    }
  }

  // The stand-ins made the same moves, so they didn't peep either.
  expect other.rounds == rounds
  (one, other)
}

test "until midnight, nothing that's sent depends on another robber's secrets" (
  script: Script,
  reader: Name,
) {
  _ = expect_secrecy(script, script.steps(), reader % (script.guests + 1))
}

test "that holds for every size of door, with any number of stand-ins" {
  script = Script { guests: Guests(each(1..=9)), robbers: Headcount(each(3..=8)), seed: 2027 }
  _ = expect_secrecy(script, script.steps(), reader: each(0, 9))
}

test "two robbers who cancel out look just like two who hug, right into the tenth round" {
  robbers = Headcount(each(3..=8))
  script = Script { guests: robbers, robbers, seed: 1 }
  hugs =
    List.filled_by(10 * robbers, at => Step { phone: Phone(at % robbers), deed: :choose(:hug) })
  (one, other) = expect_secrecy(script, script.opening() + hugs, reader: 0)

  // Every step is compared but the very last, which brings midnight.
  expect one.beats.size == script.opening().size + hugs.size - 1
  expect other.rounds.any(round => round.any(made => made.move is :forward))
}
