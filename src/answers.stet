// The back of the book, where everybody learns who really pushed.
import ./accusations { Accusation }
import ./board { Board }
import ./door { Move, bags_each }
import ./exercises { Exercise }
import ./game { Truth }
import ./layout { paragraph }
import ./marks { Tally }
import ./pages
import ./prose { count, signed }

pub fn page(
  board: Board,
  truths: [Truth],
  questions: [Exercise],
  accusations: [Accusation],
) -> Text {
  solutions = List.filled_by(questions.size, at => {
    paragraph(questions[at].answer(truths[at]), "{at + 1}. ".pad_start(4))
  })

  var parts: List<Text> = [
    layout.heading("ANSWERS"),
    solutions.join(""),
    who_pushed(board, truths),
    "\n    F pushed forward   B pushed backward   . hugged   ! broke a promise",
    school_reports(board, truths, accusations),
  ]
  if not accusations.is_empty() {
    parts.push(marked(board, truths, accusations))
    parts.push(mark_book(marks.tallies(board.names, accusations, truths)))
  }

  parts.join("\n")
}

table letter(move: Move) -> Str {
  :forward  => "F"
  :backward => "B"
  :hug      => "."
}

fn who_pushed(board: Board, truths: [Truth]) -> Text {
  var rows: List<List<Text>> = [row("exercise", List.filled_by(truths.size, at => "{at + 1}"))]
  for seat, name in board.names {
    rows.push(row(name, List.filled_by(truths.size, at => {
      mark = if truths[at].breaks_promise(board.reports[at], seat) { "!" } else { "" }
      "{letter(truths[at].moves[seat])}{mark}"
    })))
  }

  rows.push(row("the door", board.reports.map(report => signed(report.turn))))
  layout.columns(rows, [])
}

fn row(label: Str, cells: [Text]) -> List<Text> { [label] + cells.map(cell => cell.pad_end(2)) }

data Conduct { posted: Int, held: Int, pushes: Int, fibs: Int, is_winner: Bool }

fn school_reports(board: Board, truths: [Truth], accusations: [Accusation]) -> Text {
  last = truths[truths.size - 1].after
  winners = marks.winners(board.names, accusations, truths)
  var rows: List<List<Text>> = [["", "posted", "holding", "teacher's comment"]]
  seats = List.filled_by(board.names.size, at => at)
  for seat in seats.sorted_by(at => (-last.posted[at], not winners.has(at))) {
    var fibs = 0
    for at, truth in truths {
      if truth.breaks_promise(board.reports[at], seat) { fibs += 1 }
    }

    conduct = Conduct {
      posted: last.posted[seat],
      held: last.held[seat],
      pushes: truths.count(truth => truth.moves[seat] is not :hug),
      fibs,
      is_winner: winners.has(seat),
    }

    rows.push([board.names[seat], "{conduct.posted}", "{conduct.held}", comment(conduct)])
  }

  layout.columns(rows, [:left, :right, :right])
}

fn comment(conduct: Conduct) -> Text {
  if conduct.is_winner {
    if conduct.fibs > 0 { return "Top of the class. See me." }
    return if conduct.pushes == 0 { "Top of the class, by hugging." } else { "Top of the class." }
  }

  if conduct.fibs >= 3 { return "Shows a talent for fiction." }
  if conduct.held >= 2 * bags_each { return "Will be explaining this to a judge." }
  if conduct.pushes == 0 { return "Must learn to let go." }
  if conduct.posted + conduct.held == 0 { return "Shares nicely with others." }
  if conduct.pushes >= 6 { return "Tries hard, in all directions." }
  if conduct.posted == 0 { "The driver has gone home." } else { "Could do better." }
}

// Lists each accusation under its exercise, as right or wrong.
fn marked(board: Board, truths: [Truth], accusations: [Accusation]) -> Text {
  var lines = List<Text>()
  for exercise in 1..=truths.size {
    its_own = accusations.filter(made => made.exercise == exercise)
    if not its_own.is_empty() { lines.push("\nAccusations in exercise {exercise}") }
    for made in its_own {
      verdict = if marks.is_right(made, truths) { "Right" } else { "Wrong" }
      earned = signed(marks.earned_by(made, truths))
      lines.push(
        layout.sentence("{pages.who_accuses_whom(board, made)}. {verdict} ({earned}).", "    ")
      )
    }
  }

  lines.join("\n")
}

// This is a table of its own, since the school reports have no room for another column.
fn mark_book(class: [Tally]) -> Text {
  var rows: List<List<Text>> = [["", "marks"]]
  for tally in class { rows.push([tally.name, "{tally.marks}"]) }
  book = layout.columns(rows, [:left, :right])

  pets = marks.teachers_pets(class)
  best = pets.first() else return book
  names = prose.list(pets.map(pet => pet.name))
  title = if pets.size == 1 {
    "{names} is Teacher's Pet, with {count(best.marks, "mark")}, and may clean the blackboard."
  } else {
    "{names} share the title of Teacher's Pet, with {count(best.marks, "mark")} each."
  }

  "{book}\n{paragraph(title)}"
}
