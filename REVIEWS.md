# Reviews

## 2027-01-06, at 534b98f

### Bugs, worst first
1. **A stand-in agrees to a request, and then promises a move that it wasn't asked for.**
   - Input: Ann types `start`, and then `whisper Derek push forward and I will pay you back`. Any
     stand-in will do. Whether it agrees is luck, so try another round if it doesn't.
   - Right answer: he promises to push forward, or promises nothing. README.md says "A stand-in who is
     asked for a move may promise it".
   - What it did: Derek whispered "Anything for a friend.", and the book announced "Derek promises to
     push backward." The answers showed that he did push backward. Ann can't put it right, since that
     was his one request of the round: asking again for `forward` gets "I have said all that I am going
     to say."
   - Each of these was tried in twelve games, and went wrong whenever the stand-in agreed:

     | Whisper | Promise |
     |-|-|
     | `push forward and I will pay you back` | push backward |
     | `push forward, not backward` | push backward |
     | `push forward and I will hug` | hug |
     | `please don't push forward` | push forward |
     | `I've got your back` | push backward |

2. **Minor: case tells Turkish names apart, so one guest gets two rows in the scores.**
   - Input: `Aydın` plays a game, leaves, comes back as `AYDIN` and plays another. Ann types `scores`.
   - Right answer: one row, Aydın's, with two games. README.md says "A row belongs to a name, whatever
     its case", and NOTES.md "Case doesn't tell names apart". Neither gives an exception.
   - What it did: it showed `AYDIN 1 0 2 0` and `Aydın 1 0 0 0`. `whisper Aydın hi` got "Nobody of that
     name is listening." `İpek` and `ipek` can be guests at once too.

No bug was found in the bags, marks, winners, secrecy or timing.

### For the owner to decide
Each of these was seen. README.md or NOTES.md gives the rule behind it, but it could hurt a player.
- **The book itself can take a guest's name and row.** Colin played a game and dropped out, and the next
  game had the stand-in Colin. On his return he was refused his own name, and told to use a ticket that
  he didn't have. The stand-in's game was then added to his row.
- **Anybody can spoil an absent guest's scores.** A newcomer called `BOB` made nine wrong accusations,
  which left Bob's row at -9 marks. An `Аnn` with a Cyrillic A can also talk as if she were Ann.
- **A moment's outage lets a watcher erase a game.** All three robbers were cut off in exercise 10, and a
  watcher typed `start`. Ann's ticket was then refused, her four bags left the scores, and there were no
  answers.
- **A full server refuses a robber's ticket.** With 100 connections taken, Ann couldn't rejoin.
- **A line that's a moment late can't always be taken back.** A move that just misses the deadline
  counts for the next round, and if its typist is the only robber connected, that round is played at
  once. A late `accuse Bob f` goes down, in ink, against the exercise that has only just ended.

Smaller things:
- `PROMISE TO HUG` is refused, though `promise to hug` and `PROMISE HUG` are taken.
- With names of 16 wide letters, the school reports in the answers took 84 columns.
- NOTES.md says that a line with a control character is refused, but a tab or a carriage return becomes
  a space.

### What was tried
All of it was on the built server, over real sockets.
- 24 random evenings against a model written for this review, with 123 finished games and 45 replaced
  ones, 3 to 14 guests, promises, accusations, departures and changes of case. Every private sum and all
  1,663 tables of scores agreed, including those with over twenty names.
- 100 guests with the widest names and 900 accusations, of whom 99 flooded `working`, `answers`, `scores`
  or `say`. Midnight came within 0.1 s of its deadline, and nobody was dropped.
- Lines of 511 to 514 bytes with either ending, a line cut short, bad UTF-8, control and direction
  characters, emoji, extreme numbers, and names in several scripts.
- A ticket used while its robber is connected, an old ticket, a watcher who returns to accuse afresh, a
  hang-up behind 2 MB of input, five silent minutes, a game that ends with nobody there, and stopping the
  server during a game.
