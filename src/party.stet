// The guests, what they type and what each of them is told. Nothing here waits or uses a socket.
import ./book { Refusal }
import ./command { Command }
import ./mail { ClientId, Mail }

type Guest { name: Text, client: ClientId }

pub type Party { pub mail: Mail, guests: List<Guest> = [] }

pub fn Party.new() -> Party { Party { mail: Mail.new() } }

pub fn Party.connect(edit self) -> ClientId {
  client = @mail.open()
  @mail.send(client, book.welcome)
  client
}

pub fn Party.disconnect(edit self, client: ClientId) {
  @mail.close(client)
  at = @guests.find_where(guest => guest.client == client) else return
  @tell_everyone(book.departure(@guests.remove(at).name))
}

pub fn Party.is_guest(self, client: ClientId) -> Bool {
  @guests.any(guest => guest.client == client)
}

// Acts on a line that a client typed. A line that's refused changes nothing.
pub fn Party.hear(edit self, client: ClientId, typed: [u8]) {
  line = command.tidy(typed) else return @refuse(client, :unreadable)
  if line.is_empty() { return }
  {
    match @guests.first_where(guest => guest.client == client) {
      some(guest) => @obey(guest, command.parse(line) else fail Refusal.unknown_command)
      none => @greet(client, line)
    }
  } catch reason {
    @refuse(client, reason)
  }
}

pub fn Party.refuse(edit self, client: ClientId, reason: Refusal) {
  @mail.send(client, book.refusal(reason))
}

// Acts on a line from a client that has no name yet.
fn Party.greet(edit self, client: ClientId, line: Str) {
  match command.parse(line) {
    none => @admit(client, command.parse_name(line) else fail Refusal.bad_name)
    some(:quit) => @mail.send_last(client, book.goodbye)
    some(_) => fail Refusal.name_first
  }
}

fn Party.admit(edit self, client: ClientId, name: Str) {
  if @guests.any(guest => command.is_same_name(guest.name, name)) { fail Refusal.name_taken }
  @guests.push(Guest { name, client })
  @mail.send(client, book.help)
  @tell_everyone(book.arrival(name, @guests.map(guest => guest.name)))
}

fn Party.obey(edit self, guest: Guest, order: Command) {
  match order {
    :say(words) => @tell_everyone(book.remark(guest.name, words))
    :help => @mail.send(guest.client, book.help)
    :quit => @mail.send_last(guest.client, book.goodbye)
  }
}

fn Party.tell_everyone(edit self, text: Str) {
  for guest in @guests { @mail.send(guest.client, text) }
}
