// Whatever anybody types, the accusations are taken, shown and marked as a plain model says. It
// takes who is on each phone, the promises and the table of moves as given, since guests.tests
// checks those.
import ./board { Board }
import ./book { Refusal }
import ./crowd { Crowd, Deed, Script, Step, names, passer_by, phones }
import ./door { Move }
import ./prose { list }
import ./reading { one_line, public_part }

table Doing | move: Move | words: Str         | letter: Str {
  forward   | :forward   | "pushing forward"  | "F"
  backward  | :backward  | "pushing backward" | "B"
  hug       | :hug       | "hugging"          | "."
}

data Note { accuser: Text, accused: Text, doing: Doing, exercise: Int }

fn Note.words(self) -> Text { "{@accuser} accuses {@accused} of {@doing.words}" }

fn Note.news(self) -> Text { "{@words()} in exercise {@exercise}." }

// Returns the note that a guest's accusation makes, or fails with the reason why it's refused.
fn judge(notes: [Note], board: Board, accuser: Str, name: Str, move: Move, exercise: Int) -> Note {
  seat = board.names.find_where(own => own.equals_no_case_ascii(name)) else fail Refusal.not_in_door
  report = board.reports.get(exercise - 1) else fail Refusal.not_played
  if name.equals_no_case_ascii(accuser) { fail Refusal.accusing_self }
  if move == (report.promises[seat] else :hug) { fail Refusal.own_story }
  if notes.any(note => note.accuser == accuser and note.exercise == exercise) {
    fail Refusal.second_accusation
  }

  Note { accuser, accused: board.names[seat], doing: Doing.all[Int(move)], exercise }
}

// Reads a stand-in's accusation. stand_in.tests checks which one it makes.
fn overheard(line: Str, exercise: Int) -> Note {
  words = line.words().list()
  doing = Doing.all.first_where(its => line.contains(its.words)) else panic("{line} has no move")
  Note { accuser: words[0], accused: words[2], doing, exercise }
}

fn accusations_in(page: Str) -> List<Text> {
  page.lines().filter(line => line.contains(" accuses ")).map(one_line)
}

fn expect_working(notes: [Note], board: Board, reader: Str, page: Str) {
  sections = public_part(page).split_text("\nExercise ").list()
  expect sections.size == 1 + board.reports.size
  var unused = List<Text>()
  for at, report in board.reports {
    its_own = notes.filter(note => note.exercise == at + 1)
    expect accusations_in(sections[at + 1]) == its_own.map(note => "{note.words()}.")
    sum = report.promises.sum(promise => promise?.push else 0)
    expect one_line(sections[at + 1]).contains("They add up to {prose.signed(sum)}.")
    if not its_own.any(note => note.accuser == reader) { unused.push("{at + 1}") }
  }

  expect page.count("Private:") == page.count("Private: {reader} has")
  expect page.count("Private:") == if board.names.has(reader) { board.reports.size } else { 0 }
  expect page.ends_with(" {if unused.is_empty() { "so far" } else { list(unused) }}.\n")
}

// Returns the cells of a robber's row, in the first table after `heading`.
fn row_of(name: Str, page: Str, heading: Str) -> List<Text> {
  rows = (page.cut_text(heading).1 else panic("there's no {heading}")).lines()
  row = rows.first_where(line => line.starts_with("    {name} ")) else panic("{name} has no row")
  row.words().list()[1..].map(cell => copy cell)
}

fn expect_ending(notes: [Note], robbers: [Text], page: Str) {
  var marks = Map.of(robbers, name => (copy name, 0)), listed = List<Text>()
  for note in notes.sorted_by(each => each.exercise) {
    made = row_of(note.accused, page, "\n    exercise ")[note.exercise - 1]
    is_right = made.starts_with(note.doing.letter)
    marks.get_or_insert(note.accuser, 0) += if is_right { 3 } else { -1 }
    listed.push("{note.words()}. {if is_right { "Right (+3)" } else { "Wrong (-1)" }}.")
  }

  expect accusations_in(page) == listed
  expect page.contains(" marks\n") == not notes.is_empty()
  for name, own in marks {
    if not notes.is_empty() { expect row_of(name, page, "  marks\n") == ["{own}"] }
  }

  title = one_line(page.split_text("\n\n").first_where(part => part.contains("Pet,")) else "")
  for name, own in marks {
    expect title.replace(",", "").words().has(name) == (own > 0 and marks.all((_, n) => n <= own))
  }

  standings = robbers.map(name => {
    posted = row_of(name, page, "teacher's comment")[0].to_int() else panic("it's a number")
    (posted, marks.get(name) else panic("every robber has marks"))
  })

  best = standings.max() else panic("the door is empty")
  var winners = List<Text>()
  for seat, name in robbers {
    if standings[seat] == best { winners.push(name) }
    expect row_of(name, page, "teacher's comment").has("Top") == (standings[seat] == best)
  }

  is_on_marks = standings.count(standing => standing.0 == best.0) > winners.size
  verdict = if is_on_marks {
    "each. {list(winners)} {if winners.size == 1 { "wins" } else { "share the win" }} on marks."
  } else {
    "bags. {list(winners)} {if winners.size == 1 { "has" } else { "have" }} posted"
  }

  expect one_line(page).contains(verdict) and one_line(page).contains("on marks") == is_on_marks
}

// Plays a step, and checks what it sends.
fn follow(edit crowd: Crowd, edit notes: List<Note>, step: Step) {
  typist = crowd.name_on(step.phone)
  board = copy crowd.game()?.board else {
    _ = crowd.play(step)
    return
  }

  sent = crowd.play(step)
  guests = List.filled_by(phones, phone => crowd.name_on(phone))
  notes.retain(note => board.names.has(note.accuser) or guests.has(note.accuser))
  news = sent[passer_by]
  played = board.reports.size

  match (step.deed, typist) {
    (:accuse(name, move, exercise), some(accuser)) => {
      note = judge(notes, board, accuser, names[name], move, exercise else played) catch reason {
        expect sent[step.phone] == "{book.refusal(reason)}\n" and sent.join("") == sent[step.phone]
        return
      }

      expect sent == guests.map(guest => if guest is none { "" } else { "{note.news()}\n" })
      notes.push(note)
    }
    (:working, some(reader)) => {
      expect sent.join("") == sent[step.phone]
      if played > 0 { expect_working(notes, board, reader, sent[step.phone]) }
    }
    (:start, _) if news.contains("EXERCISE 1 of 10") => notes.clear()
    _ if news.contains("Type start to rob it again.") => {
      expect_ending(notes, board.names, news)
      notes.clear()
    }
    else => for line in accusations_in(news) {
      note = overheard(line, played + 1)
      expect news.contains("Pencils down.") and accusations_in(news) == [note.news()]
      notes.push(note)
    }
  }
}

test "each accusation is taken, shown and marked for its maker alone" (script: Script) {
  var crowd = Crowd.new(script, Clock.monotonic()), notes = List<Note>()
  for step in script.steps() { follow(edit crowd, edit notes, step) }
}

// In a drawn evening, a watcher seldom stays long enough to accuse.
test "that holds when a watcher keeps accusing, leaving and coming back" {
  script = Script { guests: 3, robbers: 5, seed: each(0..10) }
  habits: List<Deed> = [:sign_in(8), :accuse(0, :forward, none), :accuse(1, :backward, 1), :hang_up]
  var crowd = Crowd.new(script, Clock.monotonic()), notes = List<Note>()
  for at, step in script.steps() {
    follow(edit crowd, edit notes, step)
    if at > 4 and at % 3 == 0 {
      follow(edit crowd, edit notes, Step { phone: 8, deed: habits[at / 3 % habits.size] })
    }
  }
}
