// These tests run the real main on a simulated network and clock, so a wait takes no time and a
// race can be repeated.
import server/scenarios { checkpoint, close, send_sigterm, wait, write_bytes }
import ./book

fn with_server(scenario: fn()) {
  scenarios.run(main, settings: ["--listen", "127.0.0.1:8090"], scenario)
}

// Sends text on the named connection, which stays open, and returns what arrives within a second.
fn send(connection: Str, text: Str) -> Text {
  write_bytes(connection, text, 1s).bytes().utf8_lossy()
}

fn receive(connection: Str) -> Text { send(connection, "") }

// Connects each player under their name, and reads all that they're told about it.
fn arrive(names: [Str]) {
  for name in names { _ = send(name, "{name}\n") }
  for name in names { _ = receive(name) }
}

test "friends give their names, chat and leave" with scenarios {
  with_server(() => {
    expect receive("Ann").ends_with("Write your name here:\n")
    expect send("Ann", "Ann\r\n").ends_with("Ann is here. Present: Ann.\n")
    expect send("Bob", "ANN\n").ends_with("That name is taken. Write another here:\n")
    _ = send("Bob", "Bob\n")
    expect receive("Ann") == "Bob is here. Present: Ann and Bob.\n"

    expect send("Bob", "say I am your friend\n") == "<Bob> I am your friend\n"
    expect receive("Ann") == "<Bob> I am your friend\n"

    expect write_bytes("Bob", "quit\nsay too late\n", 1s).is_closed()
    expect receive("Ann") == "Bob has left.\n"
  })
}

test "a dropped connection frees its name" with scenarios {
  with_server(() => {
    arrive(["Ann", "Bob"])
    close("Bob")
    expect receive("Ann") == "Bob has left.\n"
    expect send("another", "Bob\n").ends_with("Present: Ann and Bob.\n")
  })
}

test "a bad line is refused in private, and the connection carries on" with scenarios {
  with_server(() => {
    arrive(["Ann", "Bob"])
    expect send("Ann", "forwrad\n") == "{book.refusal(:unknown_command)}\n"
    expect send("Ann", "say \u{1b}[2J\n") == "{book.refusal(:unreadable)}\n"
    expect send("Ann", "say {"a".repeat(5000)}\n") == "{book.refusal(:too_long)}\n"
    _ = send("Ann", "say sorry\n")
    expect receive("Bob") == "<Ann> sorry\n"
  })
}

test "of the clients that ask for a name at once, one gets it" with scenarios {
  with_server(() => {
    replies = simulate(only: [], () => tasks.map_index(3, i => send("client-{i}", "Ann\n")))
    expect replies.count(reply => reply.contains("Ann is here.")) == 1
    expect replies.count(reply => reply.contains("That name is taken.")) == 2
  })
}

test "a guest may be silent for good, but a client without a name may not" with scenarios {
  with_server(() => {
    arrive(["Ann"])
    _ = receive("nameless")
    wait(1h)
    expect receive("nameless") == "{book.too_slow}\n"
    expect send("Ann", "say still here\n") == "<Ann> still here\n"
  })
}

test "a shutdown says goodbye, and doesn't wait for an idle guest" with scenarios {
  with_server(() => {
    arrive(["Ann"])
    since = checkpoint()
    send_sigterm()
    expect receive("Ann") == "{book.closing}\n"
    expect since.exit_codes() == [0]
  })
}
