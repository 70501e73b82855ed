// The back of the book, where everybody learns who really pushed.
import ./board { Board }
import ./door { Move, bags_each }
import ./exercises { Exercise }
import ./game { Working }
import ./prose { paragraph, signed }

pub fn page(board: Board, workings: [Working], questions: [Exercise]) -> Text {
  solutions = List.filled_by(questions.size, at => {
    paragraph(questions[at].answer(workings[at]), "{at + 1}. ".pad_start(4))
  })

  [
    prose.heading("ANSWERS"),
    solutions.join(""),
    who_pushed(board, workings),
    "\n    F pushed forward   B pushed backward   . hugged   ! broke a promise",
    school_reports(board, workings),
  ].join("\n")
}

table letter(move: Move) -> Str {
  :forward  => "F"
  :backward => "B"
  :hug      => "."
}

fn who_pushed(board: Board, workings: [Working]) -> Text {
  var rows: List<List<Text>> = [row("exercise", List.filled_by(workings.size, at => "{at + 1}"))]
  for seat, name in board.names {
    rows.push(row(name, List.filled_by(workings.size, at => {
      mark = if workings[at].breaks_promise(board.reports[at], seat) { "!" } else { "" }
      "{letter(workings[at].moves[seat])}{mark}"
    })))
  }

  rows.push(row("the door", board.reports.map(report => signed(report.turn))))
  prose.columns(rows, [])
}

fn row(label: Str, cells: [Text]) -> List<Text> { [label] + cells.map(cell => cell.pad_end(2)) }

data Marks { posted: Int, held: Int, pushes: Int, fibs: Int, is_winner: Bool }

fn school_reports(board: Board, workings: [Working]) -> Text {
  last = workings[workings.size - 1].after
  var rows: List<List<Text>> = [["", "posted", "holding", "teacher's comment"]]
  for seat in List.filled_by(board.names.size, at => at).sorted_by(at => -last.posted[at]) {
    var fibs = 0
    for at, working in workings {
      if working.breaks_promise(board.reports[at], seat) { fibs += 1 }
    }

    marks = Marks {
      posted: last.posted[seat],
      held: last.held[seat],
      pushes: workings.count(working => working.moves[seat] is not :hug),
      fibs,
      is_winner: last.leaders().has(seat),
    }

    rows.push([board.names[seat], "{marks.posted}", "{marks.held}", comment(marks)])
  }

  prose.columns(rows, [:left, :right, :right])
}

fn comment(marks: Marks) -> Text {
  if marks.is_winner {
    if marks.fibs > 0 { return "Top of the class. See me." }
    return if marks.pushes == 0 { "Top of the class, by hugging." } else { "Top of the class." }
  }

  if marks.fibs >= 3 { return "Shows a talent for fiction." }
  if marks.held >= 2 * bags_each { return "Will be explaining this to a judge." }
  if marks.pushes == 0 { return "Must learn to let go." }
  if marks.posted + marks.held == 0 { return "Shares nicely with others." }
  if marks.pushes >= 6 { return "Tries hard, in all directions." }
  if marks.posted == 0 { "The driver has gone home." } else { "Could do better." }
}
