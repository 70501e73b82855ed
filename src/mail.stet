// What each connection has yet to be sent. The party only ever adds to an outbox, so a client that
// reads slowly can't hold up the others.
import shared_state { Table, Visitor }
import ./book

const max_outbox_size = 64 << 10  // A client that falls further behind than this is disconnected.

pub type ClientId = distinct Int

// If `is_last` is set, the connection ends once the text has been sent.
pub data Outbox { text: Text = "", is_last: Bool = false }

pub type Mail { outboxes: Table<ClientId, Outbox> = Table(), opened: Int = 0 }

pub fn Mail.new() -> Mail { Mail {} }

pub fn Mail.visit_tables(edit self, edit visitor: Visitor) { @outboxes.visit(edit visitor) }

pub fn Mail.open(edit self) -> ClientId {
  @opened += 1
  client = ClientId(@opened)
  @outboxes.put(client, Outbox {})
  client
}

pub fn Mail.close(edit self, client: ClientId) { @outboxes.remove(client) }

// Sends `text` and a line ending.
pub fn Mail.send(edit self, client: ClientId, text: Str) {
  edit outbox = @outboxes.at_to_edit(client)
  if outbox.is_last { return }
  outbox.is_last = outbox.text.size + text.size > max_outbox_size
  outbox.text.add(if outbox.is_last { book.fell_behind } else { text })
  outbox.text.push('\n')
}

pub fn Mail.send_last(edit self, client: ClientId, text: Str) {
  @send(client, text)
  @outboxes.at_to_edit(client).is_last = true
}

pub fn Mail.is_waiting(self, client: ClientId) -> Bool { @outboxes.at(client).text != "" }

pub fn Mail.collect(edit self, client: ClientId) -> Outbox {
  edit outbox = @outboxes.at_to_edit(client)
  Outbox { text: replace(edit outbox.text, ""), is_last: outbox.is_last }
}
