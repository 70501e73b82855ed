// Carries lines between each connection and the party.
import net
import shared_state { SharedState }
import tasks
import server/listener
import ./book
import ./mail { ClientId, Delivery }
import ./pace { Pace, bytes_per_token }
import ./party { Party }

const max_line_size = 512
const party_changed = tasks.Notify.new()

pub const options: listener.Options = listener.Options {
  max_connections: 100,
  idle_timeout: 5m,  // This is the time to think of a name. A guest may be silent for good.
  read_timeout: 5m,
  shutdown_timeout: 4s,
  files_per_connection: 0,
  memory_per_connection: 256 << 10,
}

pub shared port Bank = SharedState<Party>

pub fn share(take party: Party) -> SharedState<Party> {
  shared_state.new(party, Party.visit_tables)
}

// However a connection ends, even in a panic, its Visit is dropped and the party is told.
unique type Visit { client: ClientId } cleanup leave(client)

fn leave(client: ClientId) {
  Pace.release(client)
  change(party => party.disconnect(client, Clock.monotonic()))
}

// Changes the party, and wakes the tasks that may now have something to do.
fn change(f: fn(edit Party)) {
  shared_state.change(Bank, (party, tx) => {
    f(edit party)
    tx.wake_all(party_changed)
  })
}

// Ends each round on time, however quiet the players are.
pub fn keep_time() {
  while not tasks.is_canceled() {
    alarm = next_alarm()
    time_left = if alarm is some(at) { at - Clock.monotonic() } else { forever }
    _ = party_changed.wait_until(time_left, () => next_alarm() != alarm)
    change(party => party.advance(Clock.monotonic()))
  }
}

fn next_alarm() -> MonotonicTime? { shared_state.read(Bank, party => party.alarm()) }

pub fn handle_connection(edit connection: listener.Connection) {
  // A connection only types and reads as the client that it was given.
  claim before Party.hear(_, client) { Party.connect returned client }
  claim before Party.collect(_, client) { Party.connect returned client }

  // Lines and deliveries are passed on just as they came.
  claim before Party.hear(typed: line) {
    last listener.Connection.read_line_or returned some(read) and line == read
  }

  claim before listener.Connection.send(_, bytes) {
    last next_delivery returned delivery and bytes == delivery.text.bytes
  }

  claim after next_delivery returned delivery {
    listener.Connection.send(bytes: delivery.text.bytes) called
  }

  // Each line is heard, or refused as too long, unless the connection ends while it waits its turn.
  claim after listener.Connection.read_line_or returned some(line) {
    Party.hear(typed: line) called
      or Party.refuse(reason: :too_long) called
      or take_token failed _
      or take_token returned false
  }

  visit = Visit { client: shared_state.change(Bank, (party, _) => party.connect()) }
  var is_too_long = false
  while deliver(edit connection, visit.client) {
    if shared_state.read(Bank, party => party.room.guest_on(visit.client) is not none) {
      connection.idle_timeout = forever
    }

    input = next_input(edit connection, visit.client) else continue
    :line(line) = input else {
      is_too_long = true
      if not take_token(edit connection, visit.client) { return }
      continue
    }

    size = if is_too_long { max_line_size } else { line.size }
    for _ in 0..=size / bytes_per_token {
      if not take_token(edit connection, visit.client) { return }
    }

    if replace(edit is_too_long, false) {
      change(party => party.refuse(visit.client, :too_long))
    } else {
      change(party => party.hear(visit.client, line, Clock.monotonic()))
    }
  }
}

// Sends the client all that's waiting for it. Returns false if the connection is then to end.
fn deliver(edit connection: listener.Connection, client: ClientId) -> Bool {
  delivery = next_delivery(client)
  connection.send(delivery.text)
  not delivery.is_last
}

fn has_mail(client: ClientId) -> Bool {
  shared_state.read(Bank, party => party.room.mail.is_waiting(client))
}

fn next_delivery(client: ClientId) -> Delivery {
  claim last Party.collect returned delivery and result == delivery

  shared_state.change(Bank, (party, _) => party.collect(client))
}

// Waits for the client's turn, and keeps sending its mail meanwhile. Returns false if it has been
// sent its last.
fn take_token(edit connection: listener.Connection, client: ClientId) -> Bool {
  claim if succeeds and not result { last next_delivery returned delivery and delivery.is_last }

  while Pace.try_take(client, Clock.monotonic()) is :wait(delay) {
    if not deliver(edit connection, client) { return false }
    connection.flush()
    if listener.is_draining() { fail listener.EndReason.draining }

    // A sleep wouldn't notice a hang-up, which has to count at once, however many lines are left.
    waited = connection.wait_for(party_changed, delay, () => has_mail(client))
    if waited is :peer_closed { fail listener.EndReason.closed }
  }

  true
}

// A line that's too long is dropped a piece at a time, and the next `line` is the end of it.
type Input = line(List<u8>) | dropped_piece

// Returns none as soon as there's something to send to the client.
fn next_input(edit connection: listener.Connection, client: ClientId) -> Input? {
  connection.mark_idle()
  line = connection.read_line_or(
    max_line_size,
    party_changed,
    () => has_mail(client),
  ) catch :too_long {
    // The byte that's left keeps the connection partway through a line, under `read_timeout`.
    connection.skip(connection.buffered().find_or_end('\n') - 1)
    return :dropped_piece
  }

  :line(try line)
}

// The listener calls this whenever a connection ends, unless handle_connection returned normally.
pub fn send_goodbye(socket: net.Conn, reason: listener.EndReason) {
  text = match reason {
    :full => book.full
    :draining => book.closing
    :idle => book.too_slow
    :too_long | :stopped(_) | :closed | :aborted => return
  }

  _ = Net.write(socket, "{text}\n")
}
