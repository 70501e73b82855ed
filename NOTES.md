# Notes

## What must always hold
1. No bag appears or vanishes. Each is in a robber's arms or with a getaway driver, and the evening's
   scores count a posted one once, for the robber who posted it.
2. The door turns by the sum of the pushes, and only the robber who stops at the street gap posts:
   one bag, to their own driver.
3. If I push, my bags go to whoever stops where I stood. If I hug, nobody gets any of mine.
4. Until midnight, nobody is told what I chose or whether an accusation is right, and `answers` tells
   nothing about that game. Then everybody is told the truth. A guest may still work a move out from
   how the door turned and who posted, from a departure (a robber who has left hugs), or from their own
   private sum (bags that they find where I stood show that I pushed).
5. If I'm silent or disconnected I hug my loot, and the party carries on without me. If I'm away when
   an exercise is played, hugging is also my story, and I've broken no promise.
6. Nothing that a guest does puts off the end of a round.
7. At midnight, a robber who has posted the most bags wins. Marks only separate those who tie: they
   never move a bag, and never beat one.
8. My marks come from my own accusations and what really happened, with one accusation at most for
   each exercise.
9. Nobody else can choose for me, speak or accuse as me, or read my whispers. No part of a remark or a
   whisper can pass for another guest's, or for the book's, on a terminal within README.md's limit.
10. What I say or whisper arrives whole: all of its words, in order, and no others.
11. Asking for `working`, `answers` or `scores` changes nothing, and nobody else sees it.
12. A stand-in who agrees to my request promises exactly the move that I asked for.
13. Typing too fast never gets me dropped as a slow reader. It delays only what I type, and never what
    I'm sent.

## Other rules
### Games and rounds
- A server holds one party, and plays one game at a time. Any guest may start it.
- Latecomers, and guests after the eighth, watch and talk. They're seated ahead of the last game's
  robbers, in the order in which they began to wait.
- A robber is told only their own count of bags, since a public one would give every pusher away.
- Posting is automatic, and a bag that's found at the gap can be posted at once. If the door doesn't
  move, or goes a full circle, pushers get their own bags back and the robber at the gap posts again.
- Everybody is told when a robber has decided. The undecided are reminded ten seconds before a round
  ends, if rounds are longer than that.
- A promise lasts for its round, and the last one made is the one that's marked in the answers, unless
  it was withdrawn. Coming back doesn't restore one.
- If every robber has left, rounds carry on by the clock, and the game counts if it reaches midnight.
  If it's replaced first, its answers are never shown.

### Accusations
- After the first exercise of each game, the guests who are there are told once how to accuse.
- Only somebody in this game's door can be accused. An accusation that's refused is refused in private,
  and uses nothing up. A malformed one is shown the right form.
- A robber's accusations stand through leaving and rejoining. None carries into another game.
- `working` is refused between games, and before an exercise has been played.

### Midnight, the answers and the scores
- Robbers can tie for most bags even with none. Only winners are "Top of the class", and the ending says
  "on marks" whenever marks cost a robber a share of the win.
- The ending says nothing of marks if no accusation stands at midnight, and nothing of a Teacher's Pet
  if there is none.
- `answers` sends any guest the HAPPY NEW YEAR and ANSWERS pages word for word, without "Type start to
  rob it again." It's refused until a game has reached midnight. After that, a guest who gives a name
  or rejoins is told to type it.
- During a game, `scores` says that its wins and marks will be added at midnight.
- A watcher gets a row in the scores as soon as they accuse. If they leave before midnight it goes
  again, unless they had one from an earlier game.
- A replaced game doesn't fix the spelling of a row, and nor does an accusation that went with its watcher.
- Rows that are level go by name, ignoring case, in Unicode's order and not a dictionary's.

### Stand-ins
- A stand-in knows only what a player in its seat would. It considers one request a round.
- A request may have a `please` at each end, and a mark between two words needs no space, as in
  `back,please`.
- When the turn isn't the sum of the stories, one stand-in accuses as the next exercise opens, if any
  has an accusation that the turn doesn't rule out. It picks one that comes closest to explaining the
  turn, and goes only by what everybody was told, so not even by its own move.
- A name that was refused doesn't count as given, so a stand-in may still have it. If absent guests'
  names are needed to fill the door, it's luck whose are used.

### Names, lines and connections
- A name is up to 16 letters, accents, digits, `-` and `'`. It starts with a letter, and isn't a
  command or the first word of one. A robber's name is kept for them until the game ends.
- Case doesn't tell names apart, except for some Turkish and Greek ones, such as `Aydın` and `AYDIN`.
  Nor does it matter whether an accent is typed as a character of its own.
- A ticket lasts for one game, and using it closes the robber's earlier connection. That withdraws
  nothing. Any line that's still on its way from there is ignored.
- A line that isn't a command is refused in private, so a mistyped move is never read out. So is one
  that has over 512 bytes, or a control character. A tab, a carriage return or a form feed isn't
  refused, and becomes a space.
- The book's own sentences and tables go by Unicode's widths, and not by a remark's cautious count.
- There are at most 100 connections. One is closed after five silent minutes without a name or
  partway through a line, or if it stops reading.
- After a burst of 20, a client is slowed to five lines a second, and each 64 bytes of a line count
  as another. Connecting again earns no new burst. Lines that are still waiting their turn are
  dropped if the client hangs up or is cut off.
