// Which stand-ins fill the door, how they take a request, and when they accuse.
import random
import ../book
import ../door { Move, Seat }
import ../pages
import ../prose
import ../stand_in { Character }
import ./evening { Evening, friends, gather, rob }

// Somebody gives a name, and leaves again.
fn Evening.looks_in(edit self, name: Str) {
  @arrive(name, name)
  @leaves(name)
}

// Returns a game in which Ann and Colin play with six stand-ins, one of whom is Derek.
fn with_derek(seed: Int) -> Evening {
  var evening = gather(1, seed)
  evening.arrive("Colin", "Colin")
  evening.types("Ann", "start 8")
  if not evening.game().board.names.has("Derek") { return with_derek(seed + 100) }
  evening.skip()
  evening
}

// Ann asks Derek for `move`. Returns whether he agreed, and so promised it.
fn Evening.asks_derek(edit self, words: Str, move: Move) -> Bool {
  @skip()
  before = @promise_of("Derek")
  @types("Ann", "whisper Derek {words}")
  reply = @reads("Ann")
  is_agreed = reply.contains(pages.stand_in_reply(true))
  expect reply.contains(pages.stand_in_reply(is_agreed))
  expect @promise_of("Derek") == if is_agreed { some(move) } else { before }
  expect @reads("Colin") == if is_agreed { "Derek promises to {pages.deed(move)}." } else { "" }
  is_agreed
}

// Returns a game of Ann, Bob and one stand-in, and the stand-in's seat.
fn with_stand_in(seed: Int) -> (Evening, Int) {
  var evening = gather(2, seed)
  evening.types("Ann", "start")
  seat = evening.game().board.names.find_where(name => not friends.has(name))
  (evening, seat else panic("there's no stand-in"))
}

test "stand-ins fill the door, under names that no guest has" {
  expect rob(each(1, 2)).game().board.names.size == 3

  var evening = gather(1, seed: each(0..5))
  evening.arrive("colin", "colin")
  evening.types("Ann", "start 8")
  names = evening.game().board.names
  expect Set.of(names.map(name => name.lower_ascii())).size == 8
  expect names.has("Ann") and names.has("colin")
}

test "a guest who sits a game out keeps their name and their row" {
  var evening = gather(2, seed: each(0..20))
  evening.arrive("COLIN", "COLIN")
  evening.types("Ann", "start")
  for _ in 0..10 { evening.everybody_types("hug") }
  evening.leaves("COLIN")
  evening.types("Ann", "start 8")
  expect evening.game().board.names.size == 8 and not evening.game().board.names.has("Colin")

  evening.arrive("Colin", "Colin")
  expect evening.reads("Colin").contains("You are watching from the pavement.")
  expect evening.scores("Colin").count(row => row.starts_with("COLIN 1 ")) == 1
}

test "stand-ins take absent guests' names only to fill the door, even before the first game" {
  var one = gather(1, seed: each(0..20))
  var other = copy one
  one.looks_in("Colin")
  one.types("Ann", "start 8")
  expect one.game().board.names.sorted()
    == ["Ann", "Brenda", "Derek", "Keith", "Maureen", "Nigel", "Pauline", "Sandra"]

  for name in ["Colin", "Maureen"] { other.looks_in(name) }
  other.types("Ann", "start 8")
  names = other.game().board.names
  expect names.size == 8 and names.has("Colin") != names.has("Maureen")
}

test "whoever comes and goes, as few stand-ins as can be have a name that a guest has given" (
  seed: Int,
) {
  titles = Character.all.map(character => character.title.lower_ascii())
  names = titles + ["ann", "bob"]
  var evening = gather(0, seed), rng = random.new(seed), given = Set<Text>()
  for _ in 0..6 {
    // Guests come and go between games and during them, when a name may be refused.
    for step in 0..8 {
      name = names[rng.below(names.size)]
      if evening.clients.has(name) {
        evening.leaves(name)
      } else {
        evening.arrive(name, [name, name.upper_ascii(), prose.capital(name)][rng.below(3)])
        is_guest = evening.party.room.guest_named(name) is not none
        if is_guest { given.add(name) }
        if not is_guest or rng.chance(0.5) { evening.leaves(name) }
      }

      if step != 4 { continue }
      host = evening.clients.keys().first() else continue
      robbers = max(evening.clients.size.clamp(3, 8), 3 + rng.below(6))
      evening.types(host, "start {robbers}")
      seated = evening.game().board.names.map(own => own.lower_ascii())
      stand_ins = seated.filter(own => not evening.clients.has(own))
      expect Set.of(seated).size == robbers
      expect stand_ins.size == max(robbers - evening.clients.size, 0)

      unused = titles.count(title => not given.has(title))
      expect stand_ins.count(own => given.has(own)) == max(stand_ins.size - unused, 0)
    }

    evening.wait_until_midnight()
  }
}

test "stand-ins keep the door turning and the bags leaving, and only hugging sometimes wins" {
  robbers = each(3, 5, 8)
  var turns = 0, posts = 0, wins = 0
  for seed in 0..40 {
    var evening = gather(1, seed)
    evening.types("Ann", "start {robbers}")
    for _ in 0..10 { evening.types("Ann", "hug") }
    page = evening.reads("Ann")
    turns += page.count("Pencils down. The door turns")
    posts += page.count("and posts a bag.")
    (_, verdict) = page.cut_text("HAPPY NEW YEAR")
    if (verdict else "").contains("Ann has posted") { wins += 1 }
  }

  expect turns > 200 and posts > 180 and 0 < wins < 30
}

test "a stand-in can be talked into a promise, but only by a robber" {
  var evening = gather(0)
  for name in ["Maureen", "Derek", "Brenda", "Nigel", "Pauline", "Keith", "Sandra"] {
    evening.arrive(name, name)
  }

  evening.types("Maureen", "start 8")
  evening.arrive("Ivy", "Ivy")
  evening.skip()
  evening.types("Ivy", "whisper Colin hug")
  expect evening.reads("Ivy") == book.refusal(:only_watching)
  evening.types("Maureen", "whisper colin hello")
  expect evening.reads("Maureen")
    .ends_with("<Colin whispers to Maureen> I am your friend. {pages.how_to_ask("Colin")}")
  evening.types("Maureen", "whisper colin push backward, please")
  expect evening.reads("Maureen").contains("<Colin whispers to Maureen> Anything for a friend.")
  expect evening.reads("Derek") == "Colin promises to push backward."
}

test "a whisper that's more than a move gets no promise, and uses up no request" {
  var agreed = 0
  for seed in 0..10 {
    var evening = with_derek(seed)
    promised = evening.promise_of("Derek")
    for words in [
      "push forward and I will pay you back",
      "push forward, not backward",
      "please don't push forward",
      "I've got your back",
      "plan b is off",
      "please",
    ] {
      expect evening.asks("Ann", "whisper Derek {words}").lines() == [
        "<Ann whispers to Derek> {words}",
        "<Derek whispers to Ann> Is this not the way to the toilets?",
        "(To ask for a move, whisper just the move: whisper Derek push forward)",
      ]
      expect evening.promise_of("Derek") == promised
    }

    if evening.asks_derek("Please push FORWARD!", :forward) { agreed += 1 }
    expect not evening.asks_derek("hug", :hug)
    for (words, move) in [
      ("back, please", Move.backward),
      ("f", Move.forward),
      ("hug?", Move.hug),
    ] {
      evening.everybody_types("hug")
      _ = evening.asks_derek(words, move)
    }
  }

  expect agreed >= 5
}

test "the help says how to ask a stand-in" {
  var evening = gather(1)
  expect evening.asks("Ann", "help").contains("Whisper nothing but a move")
}

test "a stand-in accuses a liar as each exercise opens, and is marked like anybody else" {
  var (evening, seat) = with_stand_in(each(0..10))
  name = copy evening.game().board.names[seat]
  var earned = 0
  for exercise in 1..=9 {
    evening.everybody_types("promise forward")
    evening.skip()
    evening.everybody_types("backward")
    page = evening.reads("Ann")
    (_, opening) = page.cut_text("EXERCISE {exercise + 1} of 10")
    expect page.count(" accuses ") == 1 and page.ends_with(" in exercise {exercise}.")
    expect ["Ann", "Bob"].any(liar => (opening else "").contains("{name} accuses {liar} of "))
    earned += if page.contains(" of pushing backward in ") { 3 } else { -1 }
  }

  evening.everybody_types("promise forward")
  evening.everybody_types("backward")
  page = evening.reads("Ann")
  expect page.count(" accuses ") == 9 and not page.contains("in exercise 10")
  expect (page.cut_text(" marks {name} ").1 else "").starts_with("{earned} ")
}

test "a stand-in accuses nobody when two lies cancel out" {
  var quiet_rounds = 0
  for seed in 0..10 {
    var (evening, seat) = with_stand_in(seed)
    evening.types("Ann", "promise forward")
    evening.types("Bob", "promise backward")
    evening.types("Ann", "backward")
    evening.types("Bob", "forward")
    has_lied =
      evening.game().slip(Seat(seat))?.move != evening.game().board.reports[0].promises[seat]
    expect evening.reads("Ann").count(" accuses ") == Int(has_lied)
    if not has_lied { quiet_rounds += 1 }
  }

  expect quiet_rounds > 0
}

test "a guest may accuse a stand-in" {
  var (evening, seat) = with_stand_in(1)
  evening.everybody_types("hug")
  board = copy evening.game().board
  move = if board.reports[0].promises[seat] == :forward { "backward" } else { "forward" }
  expect evening.announces("Ann", "accuse {board.names[seat]} {move}")
    == "Ann accuses {board.names[seat]} of pushing {move} in exercise 1.\n"
}
