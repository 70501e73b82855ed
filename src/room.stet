// The guests who are connected and have given a name, and the means to tell them things.
import ./command { is_same_name }
import ./mail { ClientId, Mail }
import ./stand_in { Character }

pub data Guest { name: Text, client: ClientId }

// The guests are queuing for a compartment. `last_called` goes by name, so that a robber can't get
// ahead in the queue by connecting again.
pub type Room {
  pub mail: Mail,
  pub readonly guests: List<Guest> = [],
  last_called: List<Text> = [],
  // The characters whose names any guest has had. Other names needn't be remembered.
  pub readonly namesakes: List<Character> = [],
}
  // No two guests share a connection or a name.
  claim every later, guest in @guests {
    every earlier in 0..later {
      @guests[earlier].client != guest.client
        and not is_same_name(@guests[earlier].name, guest.name)
    }
  }

pub fn Room.new() -> Room { Room { mail: Mail.new() } }

pub fn Room.guest_on(self, client: ClientId) -> Guest? {
  claim (result is none) == @guests.all(guest => guest.client != client)
  claim if result is some(guest) { @guests.has(guest) and guest.client == client }

  @guests.first_where(guest => guest.client == client)
}

pub fn Room.guest_named(self, name: Str) -> Guest? {
  claim (result is none) == @guests.all(guest => not is_same_name(guest.name, name))
  claim if result is some(guest) { @guests.has(guest) and is_same_name(guest.name, name) }

  @guests.first_where(guest => is_same_name(guest.name, name))
}

pub fn Room.names(self) -> List<Text> { @guests.map(guest => guest.name) }

pub fn Room.add(edit self, take guest: Guest) {
  require @guest_named(guest.name) is none and @guest_on(guest.client) is none

  if Character.all.first_where(character => is_same_name(character.title, guest.name))
      is some(namesake) {
    @namesakes.push_unique(namesake)
  }

  @guests.push(guest)
}

pub fn Room.remove(edit self, client: ClientId) { @guests.retain(guest => guest.client != client) }

// Returns the names of the next `n` guests to play. Those who were called last time give way to
// everybody else, including any who have arrived since.
pub fn Room.call_up(edit self, n: Size) -> List<Text> {
  claim every guest: Guest { @guests.has(guest) == (old @guests).has(guest) }
  claim every name in result { @guests.any(guest => guest.name == name) }
  claim result.size == n

  queue =
    @guests.filter(guest => not @was_called(guest)) + @guests.filter(guest => @was_called(guest))
  @guests = queue
  @last_called = @guests[..n].map(guest => guest.name)
  @last_called
}

fn Room.was_called(self, guest: Guest) -> Bool {
  @last_called.any(name => is_same_name(name, guest.name))
}

pub fn Room.tell(edit self, guest: Guest, text: Str) { @mail.send(guest.client, text) }

pub fn Room.tell_everyone(edit self, text: Str) {
  claim @guests == old @guests
  claim every reader: ClientId {
    @mail.sent_to(reader)
      == (old @mail).sent_to(reader) + if @has_guest_on(reader) { [text.bytes] } else { [] }
  }

  for at, guest in @guests {
    invariant every reader: ClientId {
      is_told = any done in 0..at { @guests[done].client == reader }
      @mail.sent_to(reader) == (old @mail).sent_to(reader) + if is_told { [text.bytes] } else { [] }
    }

    @mail.send(guest.client, text)
  }
}

// Sends each guest their own page, if they have one.
pub fn Room.tell_each(edit self, page_for: fn(Guest) -> Text?) {
  claim @guests == old @guests
  claim every guest in @guests {
    @mail.sent_to(guest.client) == with_page((old @mail).sent_to(guest.client), page_for(guest))
  }

  claim every reader: ClientId {
    @has_guest_on(reader) or @mail.sent_to(reader) == (old @mail).sent_to(reader)
  }

  for at, guest in @guests {
    invariant every done in 0..at {
      told = @guests[done]
      @mail.sent_to(told.client) == with_page((old @mail).sent_to(told.client), page_for(told))
    }

    invariant every reader: ClientId {
      is_told = any done in 0..at { @guests[done].client == reader }
      is_told or @mail.sent_to(reader) == (old @mail).sent_to(reader)
    }

    if page_for(guest) is some(page) { @mail.send(guest.client, page) }
  }
}

pub spec fn with_page(sent: [List<u8>], page: Text?) -> [List<u8>] {
  if page is some(text) { sent + [text.bytes] } else { sent }
}

pub spec fn Room.has_guest_on(self, client: ClientId) -> Bool {
  any guest in @guests { guest.client == client }
}
