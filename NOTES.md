# Notes

## Open questions
None.

## What must always hold
1. No bag appears or vanishes. Each is in a robber's arms or with a getaway driver.
2. The door turns by the sum of the pushes, and only the robber who stops at the street gap posts:
   one bag, to their own driver.
3. If I push, my bags go to whoever stops where I stood. If I hug, nobody gets any of mine.
4. Nobody is told what I chose until midnight. Then everybody is told the truth.
5. If I'm silent or disconnected I hug my loot, and the party carries on without me. Nothing that
   a guest does puts off the end of a round.
6. At midnight, a robber who has posted the most bags wins. Marks only separate those who tie: they
   never move a bag, and never beat one.
7. Nobody else can choose for me, speak or accuse as me, or read my whispers.
8. `answers` tells nobody anything about a game that hasn't reached midnight.
9. Asking for the answers changes nothing in a game, and nobody else sees it.
10. What I say or whisper arrives whole: all of its words, in order, and no others.
11. Until midnight, nothing tells anybody whether an accusation is right.
12. My marks come from my own accusations and what really happened, with one accusation at most for
    each exercise.
13. Each bag in the evening's scores is counted once, for the robber who posted it.
14. Asking for the scores changes nothing, and nobody else sees it.
15. A stand-in who agrees to my request promises exactly the move that I asked for.
16. If I'm away when an exercise is played, my story in it is hugging, and I've broken no promise.
17. Typing too fast never gets me dropped as a slow reader.
18. No part of a remark or a whisper can pass for another guest's, or for the book's, on a terminal
    within README.md's limit.

## Other rules
- A server holds one party, and plays one game at a time. Any guest may start it.
- Compartments are dealt at random, so who begins at the street gap is luck.
- A robber is told only their own count of bags, since a public one would give every pusher away.
  Everybody sees how far the door turned and who posted.
- The robber at the street gap posts again if the door doesn't move.
- Pushers get their own bags back if the door doesn't move, or goes a full circle.
- Posting is automatic, and a bag that's found at the gap can be posted at once.
- Robbers who tie for most bags, even with none, are separated by marks. Those still level share the
  win. Only winners are "Top of the class".
- Everybody is told when a robber has decided. A move that arrives after a round ends counts for the
  next, where it can be changed until that one ends.
- A promise lasts for its round, and the last one made is the one that's marked in the answers,
  unless it was withdrawn. Coming back doesn't restore one.
- The undecided are reminded ten seconds before a round ends, if rounds are longer than that.
- Latecomers, and guests after the eighth, watch and talk. They're seated ahead of the last game's
  robbers, in the order in which they began to wait.
- If every robber has left, rounds carry on by the clock, and any guest may start a new game in its
  place. The old game's answers are then never shown.
- `answers` sends its typist the HAPPY NEW YEAR and ANSWERS pages of the last game that reached
  midnight, word for word, without "Type start to rob it again." Any guest may ask, between games or
  during one. A game that ran out by the clock with nobody connected counts.
- Until a game has reached midnight, `answers` is refused in private. After that, a guest who gives a
  name or rejoins is told to type it.
- An accusation is refused in private, and uses nothing up, if there's no game, the exercise hasn't
  been played, nobody of that name is in the door, it's of oneself, it's the robber's story, or it's a
  second one for that exercise. A malformed one is shown the right form.
- A robber's accusations stand through leaving and rejoining. A watcher's are struck out, without a
  word, if they leave before midnight. None carries into another game.
- When the turn isn't the sum of the stories, one stand-in accuses as the next exercise opens, if any
  has an accusation that the turn doesn't rule out. It picks one that comes closest to explaining the
  turn, and goes only by what everybody was told, so not even by its own move.
- After the first exercise of each game, the guests who are there are told once how to accuse.
- `working` changes nothing and is seen only by its typist. It's refused between games, and before an
  exercise has been played.
- The ending says nothing of marks if no accusation stands at midnight, and nothing of a Teacher's Pet
  if nobody has more than 0. It says "on marks" whenever they cost a robber a share of the win.
- During a game, `scores` says that its wins and marks will be added at midnight.
- A watcher gets a row in the scores as soon as they accuse. If they leave before midnight it goes
  again, unless they had one from an earlier game.
- A guest who takes the name of an earlier game's stand-in shares its row.
- A row keeps the spelling that it first had. A replaced game or a struck-out accusation fixes none.
- Rows that are level go by name, ignoring case, in Unicode's order and not a dictionary's.
- A name is up to 16 letters, accents, digits, `-` and `'`. It starts with a letter, and isn't a
  command or the first word of one. Case doesn't tell names apart. A robber's name is kept for them
  until the game ends.
- Names that only look alike are different guests, and there is no password.
- Only remarks and whispers count two columns for every character outside ASCII. The book's own
  sentences and tables go by Unicode's widths.
- A ticket lasts for one game, and using it closes the robber's earlier connection. That
  withdraws nothing. Any line that's still on its way from there is ignored.
- A line that isn't a command is refused in private, so a mistyped move is never read out. So is one
  that has over 512 bytes, or a control character.
- A name that was refused doesn't count as given, so a stand-in may still have it. If absent guests'
  names are needed to fill the door, it's luck whose are used.
- A stand-in knows only what a player in its seat would. It considers one request a round.
- A request may have a `please` at each end, and a mark between two words needs no space, as in
  `back,please`.
- There are at most 100 connections. One is closed after five silent minutes without a name or
  partway through a line, or if it stops reading.
- After a burst of 20, a client is slowed to five lines a second, and each 64 bytes of a line count
  as another. Connecting again earns no new burst. Lines that are still waiting their turn are
  dropped if the client hangs up or is cut off. Being slowed delays only what a client types, and
  never what it's sent.
