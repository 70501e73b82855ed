# Notes

## Open questions
- **Are the robbers' bags a secret?** SPEC.md keeps choices secret, and a public count of bags would
  give every pusher away. So a robber is told only their own count. Everybody sees how far the door
  turned and who posted, and is welcome to draw conclusions.
- **Has a robber "stopped at the street gap" if the door didn't move?** Here, yes, and they post
  again. Otherwise nobody would have a reason to push.
- **Does a choice stand if its maker then disconnects?** Here, no. SPEC.md says that a disconnected
  player hugs their loot, so the choice is withdrawn.
- **Is a name that only looks like mine "speaking as me"?** Here, no. `Al` and `AI` are different
  guests, and so are `Ann` and an `Ann` with a Cyrillic A. Neither can move for the other or get their
  whispers, but their remarks could be mistaken for each other's. The alternatives are to allow only
  A to Z in names, or to show each guest's number beside their name.
- **Should the party keep strangers out?** Here, anybody who can reach the port is a guest. Somebody
  with dozens of connections can fill the bank, so that a robber who was cut off can't rejoin, or
  send each guest hundreds of KB a second, so that one on a slow link is dropped and hugs. The
  alternative is a password for the party.
- **Should a robber who is cut off at midnight get the answers later?** Here, no. They're sent once,
  to whoever is connected. The alternative is for `look` to show them until the next game.

## What must always hold
1. No bag appears or vanishes. Each is in a robber's arms or with a getaway driver.
2. The door turns by the sum of the pushes, and only the robber who stops at the street gap posts:
   one bag, to their own driver.
3. If I push, my bags go to whoever stops where I stood. If I hug, nobody gets any of mine.
4. Nobody is told what I chose until midnight. Then everybody is told the truth.
5. If I'm silent or disconnected I hug my loot, and the party carries on without me. Nothing that
   a guest does puts off the end of a round.
6. At midnight, whoever has posted the most bags wins.
7. Nobody else can choose for me, speak as me or read my whispers.

## Other rules
- A server holds one party, and plays one game at a time. Any guest may start it.
- Compartments are dealt at random, so who begins at the street gap is luck.
- Pushers get their own bags back if the door doesn't move, or goes a full circle.
- Posting is automatic, and a bag that's found at the gap can be posted at once.
- Robbers who tie for most bags share the win, even with none.
- Everybody is told when a robber has decided. A move that arrives after a round ends counts for the
  next, where it can be changed until that one ends.
- A promise lasts for its round, and the last one made is the one that's marked in the answers.
- The undecided are reminded ten seconds before a round ends, if rounds are longer than that.
- Latecomers, and guests after the eighth, watch and talk. They're seated ahead of the last game's
  robbers, in the order in which they began to wait.
- If every robber has left, rounds carry on by the clock, and any guest may start a new game in its
  place. The old game's answers are then never shown.
- A name is up to 16 letters, accents, digits, `-` and `'`. It starts with a letter, and isn't a
  command or the first word of one. Case doesn't tell names apart. A robber's name is kept for them
  until the game ends.
- A remark or a whisper that's wider than 72 columns goes in a margin below its speaker's name. So no
  part of it can pass for another's on a terminal of 80 columns or more.
- A ticket lasts for one game, and using it closes the robber's earlier connection. Any line that's
  still on its way from there is ignored.
- A line that isn't a command is refused in private, so a mistyped move is never read out. So is one
  that has over 512 bytes, or a control character.
- A stand-in knows only what a player in its seat would. It considers one request a round.
- There are at most 100 connections. One is closed after five silent minutes without a name or
  partway through a line, or if it stops reading.
- After a burst of 20, a client is slowed to five lines a second, and each 64 bytes of a line count
  as another. Connecting again earns no new burst. Lines that are still waiting their turn are
  dropped if the client hangs up.
