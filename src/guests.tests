// Whatever anybody types, nobody else chooses, promises or speaks for me or reads my whispers, and
// each round ends on time. A model of who is on each phone says what should happen.
import ./book
import ./crowd { Crowd, Script, Step, names, passer_by, phones, whispered }
import ./door { Move, Seat }
import ./pages { deed }
import ./reading { one_line, reprint_of }

// `row` is what the answers should show of this robber so far.
data Robber { ticket_phone: Int, choice: Move? = none, promise: Move? = none, row: Text = "" }

// `robbers` leaves out the stand-ins.
type Model {
  guests: List<Text?> = List.filled(phones, none),
  seated: List<Text> = [],
  robbers: Map<Text, Robber> = Map(),
  played: Int = 0,
  deadline: MonotonicTime? = none,
  reprint: Text? = none,  // what `answers` should send
}

fn Model.phone_of(self, name: Str) -> Int? {
  @guests.find_where(guest => guest is some(own) and own.equals_no_case_ascii(name))
}

fn Model.is_seated(self, name: Str) -> Bool { @seated.any(own => own.equals_no_case_ascii(name)) }

fn Model.connected(self) -> List<Robber> {
  @guests.filter_map(guest => copy @robbers.get(try guest))
}

// Who is seated is luck, so the model takes that from the crowd.
fn Model.play(edit self, step: Step, crowd: Crowd) {
  name = copy @guests[step.phone] else {
    match step.deed {
      :sign_in(at) if @phone_of(names[at]) is none and not @is_seated(names[at]) =>
        @guests[step.phone] = names[at]
      :rejoin(phone) => for owner, robber in @robbers {
        if robber.ticket_phone != phone { continue }
        if @phone_of(owner) is some(former) { @guests[former] = none }
        @guests[step.phone] = owner
      }
      else => {}
    }

    return
  }

  match step.deed {
    :choose(move) => if edit @robbers.get(name) is some(robber) { robber.choice = move }
    :promise(move) => if edit @robbers.get(name) is some(robber) { robber.promise = move }
    :quit | :hang_up => {
      @guests[step.phone] = none
      if edit @robbers.get(name) is some(robber) {
        robber.choice = none
        robber.promise = none
      }
    }
    :start if @connected().is_empty() => {
      seated = crowd.game()?.board.names else panic("the game didn't start")
      self = Model { guests: @guests, seated, deadline: crowd.now + 60s, reprint: @reprint }
      for own in seated {
        if @phone_of(own) is some(ticket_phone) { @robbers[own] = Robber { ticket_phone } }
      }
    }
    else => {}
  }
}

// Returns whether a round has ended.
fn Model.advance(edit self, now: MonotonicTime) -> Bool {
  deadline = @deadline else return false
  is_waiting = @connected().is_empty() or @connected().any(robber => robber.choice is none)
  if is_waiting and now < deadline { return false }

  for _, edit robber in @robbers {
    move = robber.choice.take() else :hug
    robber.row.add(match move {
      :forward => " F"
      :backward => " B"
      :hug => " ."
    })

    if robber.promise.take() is some(promised) and promised != move { robber.row.add("!") }
  }

  @played += 1
  @deadline = now + 60s
  true
}

// Returns the remark or whisper that `reader` should be sent for a step.
fn Model.chat(self, step: Step, reader: Str) -> Text? {
  speaker = try @guests[step.phone]
  match step.deed {
    :say(move) => "<{speaker}> psst {move.name}"
    :whisper(to, move, is_request) => {
      hearer = match @phone_of(names[to]) {
        some(phone) => try @guests[phone]
        none => try @seated.first_where(own => {
          own.equals_no_case_ascii(names[to]) and not @robbers.has(own) and @robbers.has(speaker)
        })
      }

      if reader != speaker and reader != hearer { return none }
      "<{speaker} whispers to {hearer}> {whispered(move, is_request)}"
    }
    else => none
  }
}

// Returns what every guest should be told of a promise, for a step that has yet to be played.
fn Model.withdrawal(self, step: Step) -> Text? {
  name = try @guests[step.phone]
  if step.deed is not :quit | :hang_up or @robbers.get(name)?.promise is none { return none }
  "{name}'s promise is withdrawn."
}

fn Model.expect_page(self, step: Step, phone: Int, page: Str, has_round_ended: Bool) {
  lines = page.lines().map(one_line)
  name = @guests[phone] else {
    // It may be refused, or be told goodbye.
    expect lines.size <= if phone == step.phone or step.deed is :rejoin(_) { 1 } else { 0 }
    return
  }

  if step.deed is :answers {
    reply = @reprint else "{book.refusal(:no_answers_yet)}\n"
    expect page == if phone == step.phone { reply } else { "" }
    return
  }

  // detectives.tests checks the rest of this page.
  if step.deed is :working {
    expect phone == step.phone or page == ""
    expect page.count("Private:")
      == if phone == step.phone and @robbers.has(name) { @played } else { 0 }
    return
  }

  // scorekeeper.tests checks the rest of this one.
  if step.deed is :scores {
    expect (page != "") == (phone == step.phone)
    return
  }

  has_arrived = phone == step.phone and page.contains("{name} is here.")
  expect page.count(book.answers_are_ready) == Int(has_arrived and @reprint is not none)
  chat = lines.filter(line => line.contains("psst") or line.contains("PLEASE"))
  expect chat.join("\n") == (@chat(step, name) else "")
  if phone != step.phone {
    expect not page.contains("Noted in secret") and not page.contains("To ask for a move")
    expect page.count("whispers to") <= chat.size
  }

  if step.deed is :promise(move) and @guests[step.phone] is some(speaker) {
    expect lines.filter(line => line.contains(" promises to ")).join("\n")
      == if @robbers.has(speaker) { "{speaker} promises to {deed(move)}." } else { "" }
  }

  expect page.count("Pencils down.") == Int(has_round_ended)
  expect page.count("Private:") == Int(has_round_ended and @robbers.has(name))
  expect page.count("Private:") == page.count("Private: {name} has")
  expect page.count("(you)") == page.count("{name} (you)")
  expect page.count("  rejoin ") <= Int(step.deed is :start and @robbers.has(name))
  expect page.contains("ANSWERS") == (@played == 10)
  if @played == 10 {
    expect @robbers.all((own, robber) => lines.has("{own}{robber.row}"))
  }
}

test "each line acts for its typist alone, and no round runs late" (script: Script) {
  var crowd = Crowd.new(script, Clock.monotonic()), model = Model {}
  for step in script.steps() {
    withdrawal = model.withdrawal(step)
    sent = crowd.play(step)
    if model.deadline is some(deadline) { expect crowd.now <= deadline }
    model.play(step, crowd)
    has_round_ended = model.advance(crowd.now)
    for phone, page in sent {
      model.expect_page(step, phone, page, has_round_ended)
      expect page.lines().filter(line => line.contains("withdrawn")).join("\n")
        == if model.guests[phone] is none { "" } else { withdrawal else "" }
    }

    if model.played == 10 {
      model = Model { guests: model.guests, reprint: reprint_of(sent[passer_by]) }
    }

    expect (crowd.party.alarm() is none) == (model.deadline is none)
    game = crowd.game() else continue
    for seat, name in game.board.names {
      robber = model.robbers.get(name) else continue
      expect game.hand(Seat(seat)).choice == robber.choice
      expect game.board.promises[seat] == robber.promise
    }
  }
}

// This one has no model. It goes by who is in the room, however the others came to leave.
test "whoever is away when an exercise is played hugs, and has promised nothing" (script: Script) {
  var crowd = Crowd.new(script, Clock.monotonic())
  for step in script.opening() { _ = crowd.play(step) }
  robbers = crowd.party.room.names()
  for step in script.steps()[script.opening().size..] {
    news = crowd.play(step)[passer_by]
    game = crowd.game() else return
    if step.deed is :start and news.contains("EXERCISE 1 of 10") { return }
    if not news.contains("Pencils down.") { continue }

    report = game.board.reports.last() else panic("a round has been played")
    for seat, name in game.board.names {
      if robbers.has(name) and crowd.party.room.guest_named(name) is none {
        expect report.promises[seat] is none and game.slip(Seat(seat))?.move == :hug
      }
    }
  }
}
