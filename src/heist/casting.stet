// Begins a game: who is in the door, and how they're introduced.
part of heist

// Seats as many guests as fit, and fills the rest of the door with stand-ins.
pub fn Heist.begin(
  edit room: Room,
  robbers: Headcount,
  seed: u64,
  thinking_time: Duration,
  now: MonotonicTime,
) -> Heist {
  claim result.game.board.round() == 1 and result.accusations().is_empty()
  claim result.thinking_time == thinking_time and result.deadline == now + thinking_time
  claim every guest: Guest { room.guests.has(guest) == (old room.guests).has(guest) }
  claim every guest in room.guests { not result.has_stand_in_named(guest.name) }

  var rng = random.new(seed)
  names = room.call_up(min(room.guests.size, robbers))
  cast = pick_cast(room, robbers - names.size, edit rng)
  var heist = Heist.new(names, cast, rng, thinking_time, now)
  heist.open_round(now)
  heist.introduce(edit room)
  room.tell_each(guest => heist.view(guest, now))
  heist
}

// An absent guest may come back for their name, so it's used only if there aren't enough others.
fn pick_cast(room: Room, size: Size, edit rng: Rng) -> List<Character> {
  claim every character in result { room.guest_named(character.title) is none }

  available = Character.all.filter(character => room.guest_named(character.title) is none)
  unused = rng.sample(available.filter(character => not room.namesakes.has(character)), size)
  borrowable = available.filter(character => room.namesakes.has(character))
  unused + rng.sample(borrowable, size - unused.size)
}

fn Heist.new(
  guests: [Text],
  cast: [Character],
  take rng: Rng,
  thinking_time: Duration,
  now: MonotonicTime,
) -> Heist {
  proved require every name in guests {
    every character in cast { not command.is_same_name(character.title, name) }
  }

  claim result.game.board.round() == 1 and result.thinking_time == thinking_time
  claim result.accusations().is_empty()
  claim every robber in result.stand_ins { cast.has(robber.character) }

  tickets = guests.map(name => Ticket { name, secret: codec.hex(Random.bytes(16)) })
  var names = guests + cast.map(character => copy character.title)
  rng.shuffle(edit names)
  stand_ins = cast.map(character => {
    StandIn.new(character, Seat(names.find(character.title) else panic("it was just seated")))
  })

  prove every ticket in tickets { guests.has(ticket.name) }
  secret_rng = random.new(rng.next())
  Heist { game: Game.new(names), stand_ins, tickets, rng, secret_rng, thinking_time, deadline: now }
}

fn Heist.introduce(self, edit room: Room) {
  claim room.guests == old room.guests

  room.tell_everyone(pages.opening(@game.board))
  if not @stand_ins.is_empty() {
    room.tell_everyone(pages.stand_ins(@stand_ins.map(robber => robber.character.title)))
    for robber in @stand_ins {
      room.tell_everyone(book.remark(robber.character.title, robber.character.motto))
    }
  }

  for ticket in @tickets {
    guest = room.guest_named(ticket.name) else panic("a ticket is made for a guest")
    room.tell(guest, book.ticket(ticket.secret))
  }
}
