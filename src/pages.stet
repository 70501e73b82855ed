// The pages that narrate a game. Each is written from the board, and at most from the reader's own
// hand or slips, so it has nobody else's secrets to give away.
import ./accusations { Accusation, AccusationSheet }
import ./board { Board, Report, rounds }
import ./door { Move, Seat, bags_each, stops_at, sum_of_pushes }
import ./game { Hand, Slip }
import ./layout { paragraph }
import ./prose { bags, count, signed }
import ./scoreboard { Standings }

pub fn opening(board: Board) -> Text {
  paragraph(
    "{prose.list(board.names)} leave the vault with {bags(bags_each)} each. A revolving door "
      + "has {count(board.names.size, "compartment")}. You may assume that they are stuck."
  )
}

pub fn stand_ins(names: [Text]) -> Text {
  "{paragraph("The book has supplied {prose.list(names)} to make up the numbers.")}\n"
}

pub fn stand_in_reply(is_agreed: Bool) -> Str {
  if is_agreed { "Anything for a friend." } else { "I have said all that I am going to say." }
}

pub fn how_to_ask(name: Str) -> Text {
  "(To ask for a move, whisper just the move: whisper {name} push forward)"
}

// `reader` is none for a guest who is only watching.
pub fn round(board: Board, reader: Seat?) -> Text {
  minute = 60 - rounds + board.reports.size
  [
    layout.heading("EXERCISE {board.round()} of {rounds}", "11:{minute} pm"),
    figure(board, reader),
    paragraph(
      "A turn of +1 moves everybody down a line, and round again.",
      "Fig. {board.round()}. ",
    ),
    audit(board),
  ].join("\n")
}

// Draws the door cut open and laid flat, with the street gap in the middle.
fn figure(board: Board, reader: Seat?) -> Text {
  robbers = board.names.size
  promises = if board.promises.any(promise => promise is not none) { "promises" } else { "" }
  var rows: List<List<Text>> = [["turn needed", "", "robber", "posted", promises]]
  for line in 0..robbers {
    needed = robbers / 2 - line
    seat = (board.at_gap - needed).floor_mod(robbers)
    posted = board.posted[seat]
    rows.push([
      if needed == 0 { "STREET GAP" } else { signed(needed) },
      if needed == 0 { "<" } else { "|" },
      "{board.names[seat]}{if reader is some(own) and own == seat { " (you)" } else { "" }}",
      "{posted} {"$".repeat(posted)}",
      board.promises[seat]?.name else "",
    ])
  }

  layout.columns(rows, [:right])
}

fn audit(board: Board) -> Text {
  total = bags_each * board.names.size
  posted = board.posted.sum()
  "Check:  {posted} posted + {total - posted} in the door = {total} bags."
}

pub fn prompt(hand: Hand, time_left: Duration) -> Text {
  plan = match hand.choice {
    some(move) => "You mean to {deed(move)}."
    none => "Type forward, backward or hug."
  }

  paragraph("You have {bags(hand.bags)} and {seconds(time_left)}. {plan}")
}

pub fn reminder(time_left: Duration) -> Text {
  "{prose.capital(seconds(time_left))} left. A blank answer will be marked as a hug."
}

fn seconds(time: Duration) -> Text { count(time.ms().ceil_div(1000), "second") }

pub const watching = "\nYou are watching from the pavement. You may heckle."

pub fn decided(name: Str, undecided: [Text]) -> Text {
  if undecided.is_empty() { return "{name} has decided." }
  "{name} has decided. Still thinking: {prose.list(undecided)}."
}

pub fn promise(name: Str, move: Move) -> Text { "{name} promises to {deed(move)}." }

pub fn withdrawal(name: Str) -> Text { "{name}'s promise is withdrawn." }

pub fn choice_noted(move: Move) -> Text { "Noted in secret: you will {deed(move)}." }

pub const promise_is_not_choice = "(A promise is only words. You have still to choose.)"

pub table deed(move: Move) -> Str {
  :forward  => "push forward"
  :backward => "push backward"
  :hug      => "hug"
}

pub fn accusation(board: Board, made: Accusation) -> Text {
  layout.sentence("{who_accuses_whom(board, made)} in exercise {made.exercise}.")
}

pub fn who_accuses_whom(board: Board, made: Accusation) -> Text {
  "{made.accuser} accuses {board.names[made.accused]} of {doing(made.move)}"
}

table doing(move: Move) -> Str {
  :forward  => "pushing forward"
  :backward => "pushing backward"
  :hug      => "hugging"
}

pub fn outcome(board: Board, report: Report) -> Text {
  paragraph("Pencils down. {what_happened(board, report)}")
}

fn what_happened(board: Board, report: Report) -> Text {
  robber = board.names[report.at_gap]
  arrives = if report.turn % board.names.size == 0 { "is still" } else { "stops" }
  posts = if report.did_post { "posts a bag" } else { "has nothing to post" }
  "The door {movement(report.turn, board.names.size)}. "
    + "{robber} {arrives} at the street gap, and {posts}."
}

fn movement(turn: Int, robbers: Int) -> Text {
  if turn == 0 { return "does not move" }
  way = if turn > 0 { "forward" } else { "backward" }
  distance = if turn.abs() == robbers { "a full circle" } else { count(turn.abs(), "place") }
  "turns {distance} {way} ({signed(turn)})"
}

// Tells one robber, and nobody else, what became of their own bags.
pub fn private_sum(board: Board, report: Report, seat: Seat, slip: Slip) -> Text {
  robbers = board.names.size
  name = board.names[seat]
  follower = board.names[stops_at(seat, -report.turn, robbers)]
  forerunner = board.names[stops_at(seat, report.turn, robbers)]
  is_back = report.turn % robbers == 0
  dropped = if slip.move is :hug { 0 } else { slip.had }
  posted = if report.did_post and report.at_gap == seat { 1 } else { 0 }
  found = slip.has + posted - (slip.had - dropped)
  them = if slip.had == 1 { "it" } else { "them" }

  var story: List<Text> = ["{name} has {bags(slip.had)}."], sum = "{slip.had}"
  story.push(match (slip.move, slip.had) {
    (:hug, 0) => "{name} hugs the place where they would be."
    (:hug, _) => "{name} hugs {them}."
    (_, 0) => "{name} has both hands free to {deed(slip.move)}."
    else => "{name} puts {them} down to {deed(slip.move)}."
  })

  if dropped > 0 {
    story.push(if is_back { "{name} picks {them} up again." } else { "{follower} is delighted." })
    sum.add(" - {dropped}")
  }

  if found > 0 {
    if not is_back {
      story.push("{name} finds {bags(found)} where {forerunner} was standing.")
    }

    sum.add(" + {found}")
  }

  if posted > 0 {
    story.push("{name} posts one.")
    sum.add(" - 1")
  }

  if dropped + found + posted == 0 { sum.add(" + 0") }
  story.push("How many bags has {name} now?")
  "{paragraph(story.join(" "), "Private: ")}\n         {sum} = {slip.has}"
}

// What only one robber knows of the rounds that have been played.
pub data Own { seat: Seat, slips: List<Slip> }

// Sets out the evidence. `own` is none for a reader who is only watching.
pub fn working(board: Board, sheet: AccusationSheet, reader: Str, own: Own?) -> Text {
  var page = layout.heading("THE WORKING SO FAR"), unused = List<Text>()
  for at, report in board.reports {
    exercise = at + 1
    page.add("\n\nExercise {exercise}")
    page.add(paragraph(stories(board, report), "Stories: "))
    page.add(paragraph(what_happened(board, report), "Result:  "))
    if own is some(robber) {
      page.add(private_sum(board, report, robber.seat, robber.slips[at]))
    }

    for made in sheet.accusations.value {
      if made.exercise == exercise {
        page.add("\n{layout.sentence("{who_accuses_whom(board, made)}.", "    ")}")
      }
    }

    if not sheet.has_accused(reader, exercise) { unused.push("{exercise}") }
  }

  "{page}\n\n{still_to_accuse(unused)}"
}

fn stories(board: Board, report: Report) -> Text {
  moves = report.stories()
  each_one = List.filled_by(moves.size, seat => "{board.names[seat]} to {deed(moves[seat])}")
  "{prose.list(each_one)}. They add up to {signed(sum_of_pushes(moves))}."
}

fn still_to_accuse(exercises: [Text]) -> Text {
  if exercises.is_empty() {
    return "You have used your accusation in every exercise so far."
  }

  noun = if exercises.size == 1 { "exercise" } else { "exercises" }
  "You can still accuse in {noun} {prose.list(exercises)}."
}

pub const play_again = "\nType start to rob it again."

pub fn midnight(board: Board, winners: [Int]) -> Text {
  left = bags_each * board.names.size - board.posted.sum()
  [
    layout.heading("HAPPY NEW YEAR", "midnight"),
    figure(board, none),
    "\n{audit(board)}",
    paragraph(
      "{verdict(board, winners)} The police find {count(board.names.size, "robber")} and {bags(left)} in a door. "
        + "This is called the remainder."
    ),
  ].join("\n")
}

fn verdict(board: Board, winners: [Int]) -> Text {
  names = prose.list(winners.map(seat => board.names[seat]))
  most = board.posted[winners[0]]
  sharing = "Sharing is covered in Book Two."
  level = List.filled_by(board.names.size, seat => seat).filter(seat => board.posted[seat] == most)
  if level.size == 1 { return "{names} has posted {bags(most)}, and wins." }

  tie = "{prose.list(level.map(seat => board.names[seat]))} have posted {bags(most)} each"
  if winners.size == level.size { return "{tie}, and share the win. {sharing}" }
  if winners.size == 1 { return "{tie}. {names} wins on marks." }
  "{tie}. {names} share the win on marks. {sharing}"
}

pub fn scores(standings: Standings, is_during_game: Bool) -> Text {
  var cells: List<List<Text>> = [["", "games", "wins", "bags", "marks"]]
  for row in standings.rows {
    cells.push([row.name, "{row.games}", "{row.wins}", "{row.bags}", "{row.marks}"])
  }

  var parts: List<Text> = [
    layout.heading("THE EVENING SO FAR"),
    layout.columns(cells, [:left, :right, :right, :right, :right]),
  ]
  if standings.more > 0 {
    verb = if standings.more == 1 { "is" } else { "are" }
    parts.push("\nThere {verb} {count(standings.more, "more name")}, further down.")
  }

  if is_during_game {
    parts.push("\nThis game's wins and marks will be added at midnight.")
  }

  parts.join("\n")
}
