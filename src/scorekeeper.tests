// Whatever anybody types, the scores agree with those that a passer-by keeps on paper, from what
// everybody is told. Who is seated is luck, so that's taken as given.
import ./crowd { Crowd, Deed, Script, Step, passer_by }
import ./reading { one_line, rows_in }
import ./scoreboard { Row, plain_table }

// There's a line for each seat, bag, win and accusation.
type Paper { finished: List<Row> = [], playing: List<Row> = [], seated: List<Text> = [] }

fn Paper.begin(edit self, crowd: Crowd) {
  @seated = crowd.game()?.board.names else panic("the game didn't start")
  @playing = @seated.map(name => Row { name, games: 1 })
}

fn Paper.note(edit self, news: Str) {
  for name in @seated {
    for arrives in ["stops", "is still"] {
      posting = ". {name} {arrives} at the street gap, and posts a bag."
      if one_line(news).contains(posting) { @playing.push(Row { name, bags: 1 }) }
    }
  }

  for line in news.lines() {
    name = line.words().first() else continue
    if line == "{name} has left." and not @seated.has(name) {
      @playing.retain(row => row.name != name)
    }

    if line.contains(" accuses ") { @playing.push(Row { name }) }
    if line.ends_with("Right (+3).") { @playing.push(Row { name, marks: 3 }) }
    if line.ends_with("Wrong (-1).") { @playing.push(Row { name, marks: -1 }) }
    if line.contains("Top of the class") { @playing.push(Row { name, wins: 1 }) }
  }

  if news.contains("Type start to rob it again.") { @finished.append(replace(edit @playing, [])) }
}

fn Paper.expect_page(self, page: Str) {
  expect rows_in(page) == plain_table(@finished + @playing)
    .first_items(20)
    .map(row => "{row.name} {row.games} {row.wins} {row.bags} {row.marks}")
}

fn Paper.follow(edit self, edit crowd: Crowd, step: Step) {
  sent = crowd.play(step)
  news = sent[passer_by]
  if step.deed is :start and news.contains("EXERCISE 1 of 10") { @begin(crowd) }
  if step.deed is not :answers | :working { @note(news) }
  if step.deed is :scores and crowd.name_on(step.phone) is not none {
    @expect_page(sent[step.phone])
  }

  if ["Pencils down.", "has left.", " accuses ", "leave the vault"].any(s => news.contains(s)) {
    @expect_page(crowd.play(Step { phone: passer_by, deed: :scores })[passer_by])
  }
}

// Plays the script and then its steps again, so that there are several games. Between the steps,
// somebody on a spare phone works through `habits`.
fn keep_score(script: Script, habits: [Deed]) {
  var crowd = Crowd.new(script, Clock.monotonic()), paper = Paper {}
  for step in script.opening() { _ = crowd.play(step) }
  paper.begin(crowd)
  steps = script.steps()
  for at, step in steps[script.opening().size..] + steps {
    paper.follow(edit crowd, step)
    if at % 3 == 2 and not habits.is_empty() {
      paper.follow(edit crowd, Step { phone: 8, deed: habits[at / 3 % habits.size] })
    }
  }
}

test "each game, win, bag and mark is in the scores once, under the right name" (script: Script) {
  keep_score(script, [])
}

test "that holds when somebody keeps starting games, accusing, and leaving" {
  script = Script { guests: 1, robbers: 4, seed: each(0..10) }
  keep_score(script, [
    :sign_in(8),
    :accuse(0, :forward, none),
    :start,
    :scores,
    :hang_up,
    :sign_in(11),
    :start,
    :accuse(0, :backward, 1),
    :hang_up,
  ])
}
