// These tests run the real main on a simulated network and clock, so a wait takes no time and a
// race can be repeated.
import server/scenarios { checkpoint, close, send_sigterm, wait, write_bytes }
import ./book
import ./reading { rejoin_line, reprint_of, rows_in }

fn with_server(scenario: fn()) {
  scenarios.run(main, settings: ["--listen", "127.0.0.1:8090"], scenario)
}

// Sends text on the named connection, which stays open, and returns what arrives within a second.
fn send(connection: Str, text: Str) -> Text {
  write_bytes(connection, text, 1s).bytes().utf8_lossy()
}

fn receive(connection: Str) -> Text { send(connection, "") }

// Waits until a checkpoint's time, if that's still to come, and returns what has arrived.
fn receive_at(ms: Int, connection: Str) -> Text {
  wait(Duration.from_ms(max(ms - checkpoint().at, 0)))
  write_bytes(connection, "", 1ms).bytes().utf8_lossy()
}

// Connects each player under their name, and reads all that they're told about it.
fn arrive(names: [Str]) {
  for name in names { _ = send(name, "{name}\n") }
  for name in names { _ = receive(name) }
}

test "friends give their names, chat and leave" with scenarios {
  with_server(() => {
    expect receive("Ann").ends_with("Write your name here:\n")
    expect send("Ann", "Ann\r\n").ends_with("Ann is here. Present: Ann.\n")
    expect send("Bob", "ANN\n").ends_with("That name is taken. Write another here:\n")
    _ = send("Bob", "Bob\n")
    expect receive("Ann") == "Bob is here. Present: Ann and Bob.\n"

    expect send("Bob", "say I am your friend\n") == "<Bob> I am your friend\n"
    expect receive("Ann") == "<Bob> I am your friend\n"

    expect write_bytes("Bob", "quit\nsay too late\n", 1s).is_closed()
    expect receive("Ann") == "Bob has left.\n"
  })
}

test "the first game in README.md runs as shown, but for luck" with scenarios {
  with_server(() => {
    expect receive("Ann").ends_with("Write your name here:\n")
    expect send("Ann", "Ann\n").ends_with("Ann is here. Present: Ann.\n")
    opening = send("Ann", "start\n")
    expect opening.contains("The book has supplied ") and opening.contains("Ann (you)")
    expect opening.ends_with("You have four bags and 60 seconds. Type forward, backward or hug.\n")
    expect send("Ann", "promise forward\n")
      == "Ann promises to push forward.\n(A promise is only words. You have still to choose.)\n"
    expect send("Ann", "hug\n")
      .starts_with("Noted in secret: you will hug.\nAnn has decided.\n\nPencils down. ")
    expect send("Ann", "hug\n".repeat(9))
      .contains("\n    Ann       .!  .   .   .   .   .   .   .   .   .\n")
  })
}

test "a newcomer who quits in place of giving a name is closed, and nobody is told" with scenarios {
  with_server(() => {
    arrive(["Ann", "Bob"])
    _ = receive("newcomer")
    reply = write_bytes("newcomer", "quit\n", 1s)
    expect reply.bytes().utf8_lossy() == "You may close your book.\n" and reply.is_closed()
    expect receive("Ann") == "" and receive("Bob") == ""
  })
}

test "a dropped connection frees its name" with scenarios {
  with_server(() => {
    arrive(["Ann", "Bob"])
    close("Bob")
    expect receive("Ann") == "Bob has left.\n"
    expect send("another", "Bob\n").ends_with("Present: Ann and Bob.\n")
  })
}

test "a bad line is refused in private, and the connection carries on" with scenarios {
  with_server(() => {
    arrive(["Ann", "Bob"])
    expect send("Ann", "forwrad\n") == "{book.refusal(:unknown_command)}\n"
    expect send("Ann", "say \u{1b}[2J\n") == "{book.refusal(:unreadable)}\n"
    expect send("Ann", "say {"a".repeat(5000)}\n") == "{book.refusal(:too_long)}\n"
    _ = send("Ann", "say sorry\n")
    expect receive("Bob") == "<Ann> sorry\n"
  })
}

test "a robber who is partway through an overlong line is still told about the game"
    with scenarios {
  with_server(() => {
    arrive(["Ann", "Bob"])
    _ = send("Ann", "say {"a".repeat(600)}")
    _ = send("Bob", "start\n")
    expect receive("Ann").contains("EXERCISE 1 of 10")
  })
}

test "wherever a line pauses, its typist hears the others, and it counts as one line"
    with scenarios {
  size = each(20, 511, 512, 513, 514, 1030, 5000)
  line = "say{" ".repeat(size - "sayhelp".size)}help\r\n"
  pause = each(1, size / 2, size - "help".size, size, size + 1)
  with_server(() => {
    arrive(["Ann", "Bob"])
    expect send("Ann", line[..pause]) == ""
    _ = send("Bob", "say hurry up\n")
    expect receive("Ann") == "<Bob> hurry up\n"
    expect send("Ann", line[pause..])
      == if size <= 512 { "<Ann> help\n" } else { "{book.refusal(:too_long)}\n" }
    expect send("Ann", "say sorry\n") == "<Ann> sorry\n"
  })
}

test "a guest who stops partway through a line is closed after five minutes" with scenarios {
  size = each(1, 512, 513, 514, 5000)
  with_server(() => {
    arrive(["Ann"])
    _ = send("Ann", "a".repeat(size))
    wait(290s)
    expect receive("Ann") == ""
    wait(20s)
    expect receive("Ann") == "{book.too_slow}\n"
  })
}

test "a flood is slowed to five lines a second, and others can get a word in" with scenarios {
  with_server(() => {
    arrive(["Ann", "Bob"])
    wait(1s)
    began = checkpoint().at
    _ = send("Ann", "say mine\n".repeat(100))
    heard = send("Bob", "say excuse me\n")
    expect heard.contains("<Bob> excuse me")
    expect 20 <= heard.count("<Ann> mine") <= 20 + (checkpoint().at - began) / 200

    wait(16s)
    expect (heard + receive("Bob")).count("<Ann> mine") == 100
  })
}

test "an overlong line counts as the longest line, and one more for the piece that's dropped"
    with scenarios {
  refusal = "{book.refusal(:too_long)}\n"
  with_server(() => {
    arrive(["Ann"])
    wait(1s)
    began = checkpoint().at

    // Each counts as ten, so two use up the burst, and the third waits two seconds.
    expect send("Ann", "{"a".repeat(600)}\n".repeat(3)) == refusal.repeat(2)
    expect receive_at(began + 1850, "Ann") == ""
    expect receive_at(began + 2050, "Ann") == refusal
  })
}

test "a remark reaches a guest whose own line is waiting its turn" with scenarios {
  with_server(() => {
    arrive(["Ann", "Bob"])
    expect send("Ann", "say{" word".repeat(100)}\n".repeat(3)).count("<Ann>") == 2
    _ = send("Bob", "say hurry up\n")
    expect receive("Ann") == "<Bob> hurry up\n"
    expect receive("Ann").count("word") == 100
  })
}

test "whatever a guest is slowed for typing, all of their news reaches them at once"
    with scenarios {
  typed = each("\n", "forwrad\n", "say mine\n", "{" ".repeat(500)}\n", "{"a".repeat(600)}\n", "a")
  with_server(() => {
    arrive(["Ann", "Bob", "Cy"])
    _ = send("Ann", typed.repeat(40_000 / typed.size))
    for (typist, line, news) in [
      ("Bob", "say hurry up", "<Bob> hurry up"),
      ("Bob", "whisper Ann psst", "<Bob whispers to Ann> psst"),
      ("Di", "Di", "Di is here."),
      ("Cy", "start", "EXERCISE 1 of 10"),
      ("Cy", "promise hug", "Cy promises to hug."),
      ("Bob", "hug", "Bob has decided."),
      ("Cy", "quit", "Cy has left."),
    ] {
      _ = write_bytes(typist, "{line}\n", 1ms)
      expect write_bytes("Ann", "", 1ms).bytes().contains(news)
    }
  })
}

test "a guest who is being slowed is dropped if they stop reading, and not otherwise"
    with scenarios {
  is_reading = each(true, false)
  with_server(() => {
    arrive(["Ann", "Bob"])
    _ = send("Ann", "\n".repeat(5000))
    var news = ""
    for _ in 0..200 {
      news.add(write_bytes("Bob", "say {"a".repeat(500)}\n", 2s).bytes().utf8_lossy())
      if is_reading { expect receive("Ann").starts_with("<Bob>") }
    }

    wait(1m)
    expect (news + receive("Bob")).contains("Ann has left.") == not is_reading
  })
}

test "a robber who is being slowed is told when their ticket takes over" with scenarios {
  with_server(() => {
    arrive(["Ann"])
    page = send("Ann", "start\n{"{" ".repeat(500)}\n".repeat(10)}")
    _ = send("phone", "{rejoin_line(page)}\n")
    reply = write_bytes("Ann", "", 1ms)
    expect reply.bytes().utf8_lossy() == "{book.replaced}\n" and reply.is_closed()
    expect send("phone", "say still here\n") == "<Ann> still here\n"
  })
}

test "a client can't get round the limit by connecting again" with scenarios {
  with_server(() => {
    arrive(["Ann"])
    began = checkpoint().at
    for _ in 0..10 {
      _ = send("Mal", "Mal\n{"say mine\n".repeat(19)}")
      close("Mal")
    }

    expect 19 <= receive("Ann").count("<Mal> mine") <= 20 + (checkpoint().at - began) / 200
  })
}

test "however clients come and go, they're heard no faster than as many who stay" with scenarios {
  clients = each(1, 3)
  remarks = each(0, 5, 30)
  ending = each("", "quit\n")
  with_server(() => {
    arrive(["Ann"])
    began = checkpoint().at
    _ = tasks.map_index(
      clients,
      i => for _ in 0..40 {
        _ = send("phone-{i}", "Mal{i}\n{"say mine\n".repeat(remarks)}{ending}")
        close("phone-{i}")
      },
    )

    most = clients * (20 + (checkpoint().at - began) / 200)
    heard = receive("Ann")
    expect 20 <= heard.count(" is here.") + heard.count("> mine") <= most
  })
}

test "of the clients that ask for a name at once, one gets it" with scenarios {
  with_server(() => {
    replies = simulate(only: [], () => tasks.map_index(3, i => send("client-{i}", "Ann\n")))
    expect replies.count(reply => reply.contains("Ann is here.")) == 1
    expect replies.count(reply => reply.contains("That name is taken.")) == 2
  })
}

test "a guest may be silent for good, but a client without a name may not" with scenarios {
  with_server(() => {
    arrive(["Ann"])
    _ = receive("nameless")
    wait(1h)
    expect receive("nameless") == "{book.too_slow}\n"
    expect send("Ann", "say still here\n") == "<Ann> still here\n"
  })
}

test "a silent robber is reminded, and hugs when the minute is up" with scenarios {
  with_server(() => {
    arrive(["Ann", "Bob", "Cy"])
    _ = send("Ann", "start\nforward\n")
    _ = send("Bob", "hug\n")
    _ = receive("Cy")
    wait(48s)
    expect receive("Cy") == ""
    wait(1s)
    expect receive("Cy") == "Ten seconds left. A blank answer will be marked as a hug.\n"
    wait(8s)
    expect receive("Cy") == ""
    wait(1s)
    page = receive("Cy")
    expect page.contains("The door turns one place forward") and page.contains("Cy hugs them.")
    expect not receive("Bob").contains("Ten seconds left.")
  })
}

test "the undecided are reminded only if rounds are longer than ten seconds" with scenarios {
  seconds = each(10, 11)
  reminder = "Ten seconds left. A blank answer will be marked as a hug.\n"
  settings: List<Text> = ["--listen", "127.0.0.1:8090", "--thinking-time", "{seconds}s"]
  scenarios.run(main, settings: settings, () => {
    names = ["Ann", "Bob", "Cy"]
    arrive(names)
    began = checkpoint().at
    _ = send("Ann", "start\nforward\n")
    for name in names { _ = receive_at(began, name) }
    for name in names { expect receive_at(began + 700, name) == "" }
    for name in names {
      expect receive_at(began + 1100, name)
        == if seconds == 11 and name != "Ann" { reminder } else { "" }
    }

    for name in names { expect receive_at(began + 1000 * seconds - 300, name) == "" }
    expect receive_at(began + 1000 * seconds + 100, "Ann").contains("Pencils down.")
  })
}

test "a robber who hangs up with lines still to be heard hugs their loot" with scenarios {
  with_server(() => {
    arrive(["Ann", "Bob", "Cy"])
    _ = send("Ann", "start\nforward\n{"\n".repeat(200)}")
    _ = send("Bob", "hug\n")
    _ = receive("Ann")
    close("Ann")
    expect send("Cy", "hug\n").contains("The door does not move.")
  })
}

test "a hang-up is noticed at once, whatever was sent before it" with scenarios {
  text = each("\n", "look\n", "forwrad\n", "{" ".repeat(500)}\n", "{"a".repeat(600)}\n", "a")
  times = each(1, 100, 1000)
  with_server(() => {
    arrive(["Ann", "Bob"])
    _ = send("Ann", text.repeat(min(times, 60_000 / text.size)))
    close("Ann")
    expect receive("Bob") == "Ann has left.\n"
  })
}

test "guests who keep busy until the last moment don't put off the end of the round"
    with scenarios {
  with_server(() => {
    arrive(["Ann", "Bob", "Cy"])
    began = checkpoint().at
    _ = send("Ann", "start\n")
    while checkpoint().at - began < 55_000 {
      _ = send("Ann", "forward\nhug\npromise hug\nstart\nlook\nsay {"a".repeat(600)}\n")
      _ = send("Di", "Di\n")
      close("Di")
      wait(2s)
    }

    expect not receive("Cy").contains("Pencils down.")
    wait(Duration.from_ms(began + 60_000 - checkpoint().at))
    expect receive("Cy").contains("Pencils down.")
  })
}

test "a game reaches midnight in ten minutes, even if every robber has gone" with scenarios {
  with_server(() => {
    arrive(["Ann", "Bob", "Cy"])
    _ = send("Ann", "start\n")
    arrive(["Di"])
    for name in ["Ann", "Bob", "Cy"] { close(name) }
    wait(9m)
    expect not receive("Di").contains("HAPPY NEW YEAR")
    wait(1m)
    expect receive("Di").contains("HAPPY NEW YEAR")
  })
}

test "robbers who choose at once are all counted, in one round" with scenarios {
  with_server(() => {
    names = ["Ann", "Bob", "Cy"]
    arrive(names)
    _ = send("Ann", "start\n")
    moves = ["forward\n", "forward\n", "backward\n"]
    replies = simulate(only: [], () => tasks.map_index(3, i => send(names[i], moves[i])))
    for i, name in names {
      page = replies[i] + receive(name)
      expect page.count("Pencils down.") == 1 and page.contains("turns one place forward")
    }
  })
}

test "of the connections that use one ticket at once, one is left open" with scenarios {
  with_server(() => {
    arrive(["Ann"])
    line = rejoin_line(send("Ann", "start\n"))
    replies =
      simulate(only: [], () => tasks.map_index(3, i => write_bytes("phone-{i}", "{line}\n", 1s)))
    expect replies.count(reply => reply.is_closed()) == 2
    expect receive("Ann") == "{book.replaced}\n"
  })
}

test "a shutdown says goodbye, and doesn't wait for the game to end" with scenarios {
  backlog = "\n".repeat(each(0, 200))
  with_server(() => {
    arrive(["Ann", "Bob", "Cy"])
    _ = send("Ann", "start\n{backlog}")
    since = checkpoint()
    send_sigterm()
    expect receive("Ann") == "{book.closing}\n"
    expect since.exit_codes() == [0]
  })
}

test "a robber whose connection drops in the last round comes back and reads the answers"
    with scenarios {
  with_server(() => {
    names = ["Ann", "Bob", "Cy"]
    arrive(names)
    _ = send("Ann", "start\n")
    for _ in 0..9 {
      for name in names { _ = send(name, "hug\n") }
    }

    for name in ["Ann", "Cy"] { _ = send(name, "forward\n") }
    _ = receive("Bob")
    close("Bob")
    reprint = reprint_of(receive("Ann"))
    expect send("phone", "Bob\n").ends_with("Type answers to see how the last game ended.\n")

    // They all ask at once, and each gets one copy.
    askers = ["Ann", "phone", "Cy"]
    for name in askers { _ = receive(name) }
    replies = simulate(only: [], () => tasks.map_index(3, i => send(askers[i], "ANSWERS\n")))
    expect replies.all(reply => reply == reprint)
  })
}

test "of the accusations that arrive at once, each guest gets one, and all hear the same order"
    with scenarios {
  with_server(() => {
    names = ["Ann", "Bob", "Cy"]
    arrive(names)
    _ = send("Ann", "start\n")
    for name in names { _ = send(name, "hug\n") }
    for name in names { _ = receive(name) }
    replies = simulate(only: [], () => tasks.map_index(3, i => {
      send(names[i], "accuse {names[(i + 1) % 3]} f\naccuse {names[(i + 2) % 3]} b\n")
    }))

    var heard = Set<List<Text>>()
    for i, name in names {
      page = replies[i] + receive(name)
      expect page.count(" of pushing forward in exercise 1.") == 3 and page.lines().size == 4
      expect page.count(book.refusal(:second_accusation)) == 1
      heard.add(page.lines().filter(line => line.contains(" accuses ")).map(line => copy line))
    }

    expect heard.size == 1
  })
}

test "a guest who asks for the scores just as midnight comes sees the game counted once"
    with scenarios {
  with_server(() => {
    names = ["Ann", "Bob", "Cy"]
    arrive(names)
    _ = send("Ann", "start\n")
    for _ in 0..9 {
      for name in names { _ = send(name, "hug\n") }
    }

    for name in names { _ = receive(name) }
    replies = simulate(only: [], () => tasks.map_index(3, i => send(names[i], "hug\nscores\n")))
    for i, name in names {
      page = replies[i] + receive(name)
      expect page.count("THE EVENING SO FAR") == 1
      (before, rest) = page.cut_text("THE EVENING SO FAR")
      rows = rows_in("\nTHE EVENING SO FAR{rest else ""}".cut_text("will be added").0)
      wins = Int(before.contains("HAPPY NEW YEAR"))
      expect rows.map(row => copy row.cut(' ').1 else "") == ["1 {wins} 4 0", "1 0 0 0", "1 0 0 0"]
    }
  })
}
