// What each connection has yet to be sent. The party only ever adds to an outbox, so a client that
// reads slowly can't hold up the others.
import shared_state { Queue, Table, Visitor }
import ./book

const max_outbox_size = 512 << 10  // A client that falls further behind than this is dropped.

pub type ClientId = distinct Int

// If `is_last` is set, the connection ends once the text has been sent.
pub data Delivery { text: Text, is_last: Bool = false }

// A change copies each row that it edits, apart from a Queue, so a backlog has to be kept in one.
type Outbox { texts: Queue<Text> = Queue(), size: Int = 0, is_last: Bool = false }

fn Outbox.visit_tables(edit self, edit visitor: Visitor) { @texts.visit(edit visitor) }

// A claim can't name the Queue's own calls, so it names these two.
fn Outbox.push(edit self, text: Str) {
  claim @texts.get(old @texts.size()) == text

  @texts.push_back(text)
}

fn Outbox.pop(edit self) -> Text? {
  claim result == (old @texts).first()

  @texts.pop_front()
}

spec data Letter { to: ClientId, text: List<u8> }

pub type Mail {
  outboxes: Table<ClientId, Outbox> = Table(),
  opened: Int = 0,
  sent: ProofOnly<List<Letter>> = proof_only([]),
}

// Every text that has ever been addressed to a client, in order.
pub spec fn Mail.sent_to(self, client: ClientId) -> [List<u8>] {
  @sent.filter(letter => letter.to == client).map(letter => letter.text)
}

pub fn Mail.new() -> Mail { Mail {} }

pub fn Mail.visit_tables(edit self, edit visitor: Visitor) {
  @outboxes.visit_with_rows(edit visitor, Outbox.visit_tables)
}

pub fn Mail.open(edit self) -> ClientId {
  @opened += 1
  client = ClientId(@opened)
  @outboxes.put(client, Outbox {})
  client
}

pub fn Mail.close(edit self, client: ClientId) { @outboxes.remove(client) }

// Sends `text` and a line ending.
pub fn Mail.send(edit self, client: ClientId, text: Str) {
  claim every reader: ClientId {
    @sent_to(reader)
      == (old self).sent_to(reader) + if reader == client { [text.bytes] } else { [] }
  }

  claim every other: ClientId {
    other == client or identical(@outboxes.get(other), (old @outboxes).get(other))
  }

  // Unless the client is being cut off, the text joins the queue once, as it is.
  claim before Outbox.push(_, queued) { queued == text or queued == book.fell_behind }
  claim Outbox.push.calls.size <= 1
  claim @is_closing(client) or Outbox.push(text: text) called

  @sent = proof_only(@sent + [Letter { to: client, text: text.bytes }])
  edit outbox = @outboxes.at_to_edit(client)
  if outbox.is_last { return }
  outbox.size += text.size + 1
  outbox.is_last = outbox.size > max_outbox_size
  outbox.push(if outbox.is_last { book.fell_behind } else { text })
}

pub fn Mail.send_last(edit self, client: ClientId, text: Str) {
  @send(client, text)
  @outboxes.at_to_edit(client).is_last = true
}

pub fn Mail.is_closing(self, client: ClientId) -> Bool { @outboxes.at(client).is_last }

pub fn Mail.is_waiting(self, client: ClientId) -> Bool { @outboxes.at(client).size > 0 }

pub fn Mail.collect(edit self, client: ClientId) -> Delivery {
  // The queue is emptied, and the delivery is all that came out of it.
  claim last Outbox.pop returned none
  claim result.text.bytes == Outbox.pop.calls.flat_map(call => {
    if call.result is some(some(next)) { next.bytes + "\n" } else { [] }
  })

  edit outbox = @outboxes.at_to_edit(client)
  var text = ""
  while outbox.pop() is some(next) { text.add("{next}\n") }
  outbox.size = 0
  Delivery { text, is_last: outbox.is_last }
}
