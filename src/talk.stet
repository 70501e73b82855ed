// Carries lines between each connection and the party.
import net
import shared_state { SharedState }
import tasks
import server/listener
import ./book
import ./mail { ClientId, Delivery }
import ./pace { Pace, bytes_per_token }
import ./party { Party }

const max_line_size = 512
const party_changed = tasks.Notify.new()

pub const options: listener.Options = listener.Options {
  max_connections: 100,
  idle_timeout: 5m,  // This is the time to think of a name. A guest may be silent for good.
  read_timeout: 5m,
  shutdown_timeout: 4s,
  files_per_connection: 0,
  memory_per_connection: 256 << 10,
}

pub shared port Bank = SharedState<Party>

pub fn share(take party: Party) -> SharedState<Party> {
  shared_state.new(party, Party.visit_tables)
}

// However a connection ends, even in a panic, its Visit is dropped and the party is told.
unique type Visit { client: ClientId } cleanup leave(client)

fn leave(client: ClientId) {
  Pace.release(client)
  change(party => party.disconnect(client, Clock.monotonic()))
}

// Changes the party, and wakes the tasks that may now have something to do.
fn change(f: fn(edit Party)) {
  shared_state.change(Bank, (party, tx) => {
    f(edit party)
    tx.wake_all(party_changed)
  })
}

// Ends each round on time, however quiet the players are.
pub fn keep_time() {
  while not tasks.is_canceled() {
    alarm = next_alarm()
    time_left = if alarm is some(at) { at - Clock.monotonic() } else { forever }
    _ = party_changed.wait_until(time_left, () => next_alarm() != alarm)
    change(party => party.advance(Clock.monotonic()))
  }
}

fn next_alarm() -> MonotonicTime? { shared_state.read(Bank, party => party.alarm()) }

pub fn handle_connection(edit connection: listener.Connection) {
  // A connection only types and reads as the client that it was given.
  claim before Party.hear(_, client) { Party.connect returned client }
  claim before Party.collect(_, client) { Party.connect returned client }

  // Lines and deliveries are passed on just as they came.
  claim before Party.hear(typed: line) {
    last listener.Connection.read_line_or returned some(read) and line == read
  }

  claim before listener.Connection.send(_, bytes) {
    last next_delivery returned delivery and bytes == delivery.text.bytes
  }

  claim after next_delivery returned delivery {
    listener.Connection.send(bytes: delivery.text.bytes) called
  }

  claim after listener.Connection.read_line_or returned some(line) { is_dealt_with(line) }

  visit = Visit { client: shared_state.change(Bank, (party, _) => party.connect()) }
  {
    loop { pass_on_line(edit connection, visit.client) }
  } catch SentLast(_) {}
}

// A line has been heard, or refused as too long, unless the connection ended while it waited its
// turn.
spec fn is_dealt_with(line: [u8]) -> Bool {
  Party.hear(typed: line) called
    or Party.refuse(reason: :too_long) called
    or deliver_until_turn failed _
}

// The client has been sent its last mail, so its connection is to be closed in the ordinary way.
type SentLast {}

// A line that's too long is dropped a piece at a time, and the next `line` is the end of it.
type Input = line(List<u8>) | dropped_piece

fn pass_on_line(edit connection: listener.Connection, client: ClientId) {
  claim after listener.Connection.read_line_or returned some(line) { is_dealt_with(line) }

  match read_in_turn(edit connection, client) {
    :line(line) => change(party => party.hear(client, line, Clock.monotonic()))
    :dropped_piece => {
      while read_in_turn(edit connection, client, least_size: max_line_size) is :dropped_piece {}
      change(party => party.refuse(client, :too_long))
    }
  }
}

// Returns the next input once its tokens have been spent. A line counts as at least `least_size`
// bytes.
fn read_in_turn(
  edit connection: listener.Connection,
  client: ClientId,
  least_size: Size = 0,
) -> Input {
  input = deliver_until_input(edit connection, client)
  tokens = match input {
    :line(line) => 1 + max(line.size, least_size) / bytes_per_token
    :dropped_piece => 1
  }

  deliver_until_turn(edit connection, client, tokens)
  input
}

// A client's mail keeps going out while it's waited for, both here and in `deliver_until_turn`.
fn deliver_until_input(edit connection: listener.Connection, client: ClientId) -> Input {
  claim after listener.Connection.read_line_or returned some(line) {
    succeeds and result is :line(own) and own == line
  }

  loop {
    deliver(edit connection, client)
    if shared_state.read(Bank, party => party.room.guest_on(client) is not none) {
      connection.idle_timeout = forever
    }

    connection.mark_idle()
    read = connection.read_line_or(
      max_line_size,
      party_changed,
      () => has_mail(client),
    ) catch :too_long {
      // The byte that's left keeps the connection partway through a line, under `read_timeout`.
      connection.skip(connection.buffered().find_or_end('\n') - 1)
      return :dropped_piece
    }

    if read is some(line) { return :line(line) }
  }
}

// Returns once the client has spent that many tokens. It fails if the connection ends first.
fn deliver_until_turn(edit connection: listener.Connection, client: ClientId, tokens: Int) {
  claim if fails SentLast(_) { last next_delivery returned delivery and delivery.is_last }

  for _ in 0..tokens {
    while Pace.try_take(client, Clock.monotonic()) is :wait(delay) {
      deliver(edit connection, client)
      connection.flush()
      if listener.is_draining() { fail listener.EndReason.draining }

      // A sleep wouldn't notice a hang-up, which has to count at once, however many lines are left.
      waited = connection.wait_for(party_changed, delay, () => has_mail(client))
      if waited is :peer_closed { fail listener.EndReason.closed }
    }
  }
}

// Sends the client all that's waiting for it, and fails with SentLast if that's the end.
fn deliver(edit connection: listener.Connection, client: ClientId) {
  delivery = next_delivery(client)
  connection.send(delivery.text)
  if delivery.is_last { fail SentLast {} }
}

fn has_mail(client: ClientId) -> Bool {
  shared_state.read(Bank, party => party.room.mail.is_waiting(client))
}

fn next_delivery(client: ClientId) -> Delivery {
  claim last Party.collect returned delivery and result == delivery

  shared_state.change(Bank, (party, _) => party.collect(client))
}

// The listener calls this whenever a connection ends, unless handle_connection returned normally.
pub fn send_goodbye(socket: net.Conn, reason: listener.EndReason) {
  text = match reason {
    :full => book.full
    :draining => book.closing
    :idle => book.too_slow
    :too_long | :stopped(_) | :closed | :aborted => return
  }

  _ = Net.write(socket, "{text}\n")
}
