# Reviews

## 2027-01-06, at 534b98f

### Bugs, worst first
1. **A stand-in agrees to a request, and then promises a move that it wasn't asked for.**
   - Input: Ann types `start`, and then `whisper Derek push forward and I will pay you back`. Any
     stand-in will do. Whether it agrees is luck, so try another round if it doesn't.
   - Right answer: he promises to push forward, or promises nothing. README.md says "A stand-in who is
     asked for a move may promise it".
   - What it did: Derek whispered "Anything for a friend.", and the book announced "Derek promises to
     push backward." The answers showed that he did push backward. Ann can't put it right, since that
     was his one request of the round: asking again for `forward` gets "I have said all that I am going
     to say."
   - Each of these was tried in twelve games, and went wrong whenever the stand-in agreed:

     | Whisper | Promise |
     |-|-|
     | `push forward and I will pay you back` | push backward |
     | `push forward, not backward` | push backward |
     | `push forward and I will hug` | hug |
     | `please don't push forward` | push forward |
     | `I've got your back` | push backward |

2. **Minor: case tells Turkish names apart, so one guest gets two rows in the scores.**
   - Input: `Aydın` plays a game, leaves, comes back as `AYDIN` and plays another. Ann types `scores`.
   - Right answer: one row, Aydın's, with two games. README.md says "A row belongs to a name, whatever
     its case", and NOTES.md "Case doesn't tell names apart". Neither gives an exception.
   - What it did: it showed `AYDIN 1 0 2 0` and `Aydın 1 0 0 0`. `whisper Aydın hi` got "Nobody of that
     name is listening." `İpek` and `ipek` can be guests at once too.

No bug was found in the bags, marks, winners, secrecy or timing.

### For the owner to decide
Each of these was seen. README.md or NOTES.md gives the rule behind it, but it could hurt a player.
- **The book itself can take a guest's name and row.** Colin played a game and dropped out, and the next
  game had the stand-in Colin. On his return he was refused his own name, and told to use a ticket that
  he didn't have. The stand-in's game was then added to his row.
- **Anybody can spoil an absent guest's scores.** A newcomer called `BOB` made nine wrong accusations,
  which left Bob's row at -9 marks. An `Аnn` with a Cyrillic A can also talk as if she were Ann.
- **A moment's outage lets a watcher erase a game.** All three robbers were cut off in exercise 10, and a
  watcher typed `start`. Ann's ticket was then refused, her four bags left the scores, and there were no
  answers.
- **A full server refuses a robber's ticket.** With 100 connections taken, Ann couldn't rejoin.
- **A line that's a moment late can't always be taken back.** A move that just misses the deadline
  counts for the next round, and if its typist is the only robber connected, that round is played at
  once. A late `accuse Bob f` goes down, in ink, against the exercise that has only just ended.

Smaller things:
- `PROMISE TO HUG` is refused, though `promise to hug` and `PROMISE HUG` are taken.
- With names of 16 wide letters, the school reports in the answers took 84 columns.
- NOTES.md says that a line with a control character is refused, but a tab or a carriage return becomes
  a space.

### What was tried
All of it was on the built server, over real sockets.
- 24 random evenings against a model written for this review, with 123 finished games and 45 replaced
  ones, 3 to 14 guests, promises, accusations, departures and changes of case. Every private sum and all
  1,663 tables of scores agreed, including those with over twenty names.
- 100 guests with the widest names and 900 accusations, of whom 99 flooded `working`, `answers`, `scores`
  or `say`. Midnight came within 0.1 s of its deadline, and nobody was dropped.
- Lines of 511 to 514 bytes with either ending, a line cut short, bad UTF-8, control and direction
  characters, emoji, extreme numbers, and names in several scripts.
- A ticket used while its robber is connected, an old ticket, a watcher who returns to accuse afresh, a
  hang-up behind 2 MB of input, five silent minutes, a game that ends with nobody there, and stopping the
  server during a game.

## 2027-01-06, second review, at 02db18a
This looked where the first didn't. The code hasn't changed since, so that review's two bugs are still open.

### Bugs, worst first
1. **A stranger's flood gets a talkative robber thrown out as a slow reader, though she reads everything
   at once.**
   - Input: Ann, Bob and Cy start a game. A stranger signs in 50 connections with names of 16 characters.
     On 40 more, he gives such a name, hangs up and connects again, over and over. As that begins, Ann
     pastes three remarks, each `say` and then `word` a hundred times.
   - Right answer: Ann's third remark is slowed, and she stays. NOTES.md says that a fast typist "is
     slowed", and that a connection is closed "if it stops reading". README.md's limit says only that
     such a flood drops a guest "on a slow link".
   - What it did: after 0.8 s, on loopback, it sent Ann "You have fallen too far behind with your
     reading. Goodbye." and closed her connection. Bob and Cy, who read in the same way, stayed.
   - It happened in all four runs, three with wide names and one with ASCII. It didn't when Ann sent only
     two remarks, or when the stranger had 50 connections in all.

2. **Minor: a word that fits in a row is split, even between a letter and its accent.**
   - Input: `say สวัสดีปีใหม่ทุกคนวันนี้ฉันจะผลักประตูไปข้างหน้าแต่เธอต้องกอดถุงเงินไว้ให้แน่นที่สุด`. This
     Thai sentence has no spaces, and is 60 columns wide, since 23 of its 83 characters take no room.
   - Right answer: it arrives in one piece. README.md says "Only a word that's wider than a row can be
     split", and a row has 68 columns. (The proof takes a character's width as given.)
   - What it did: it put the sentence on two rows, and broke it inside the syllable `ไว้`. Without the
     first letter, the second row began with a bare tone mark (U+0E49), cut off from its consonant.

No bug was found in the questions, answers, figures, stand-ins' accusations or timing.

### For the owner to decide
Each of these was seen. It follows from the rules in README.md or NOTES.md, but could hurt a player.
- **Whoever chooses last can lie and never be caught.** Ann promised forward, waited for the others to
  choose, and sent `promise backward` and `b` together. The round ended within a millisecond.
  `accuse Ann backward` was refused as her own story, and the answers showed no broken promise.
- **A dead connection can lock a guest out of a whole game.** Between games there's no ticket, so while
  Ann's old connection was open, her name was refused. Bob typed `start`, and her seat and ticket went to
  the old connection. She was still refused after it closed. By `stet doc net.Conn`, it takes 100 to 200
  seconds to notice that an idle connection has died.
- **One robber can play out the game while the others are cut off.** With Bob and Cy gone, Ann sent ten
  moves at once, and reached midnight in about a millisecond.
- **Rejoining costs a robber their place in the queue.** Nine guests normally take turns to sit out. When
  one of them was cut off and rejoined in each game that he played, he sat out three games of six.

Smaller things:
- A newcomer can be slowed for what the last client to leave typed. After a run of quick visits, one who
  sent three lines and closed its sending side, as `nc -N` does, got no reply to any of them.
- A watcher who whispers to a robber who has left is told "You are on the pavement, and can only watch
  and talk", where a robber is told "Nobody of that name is listening."
- `O’Brien` with a curly apostrophe is refused as a name, as are Persian and Sinhala names with a joiner.
- As with Turkish names, `Οδυσσέας` and its usual capitals, `ΟΔΥΣΣΕΑΣ`, are different guests.

### What was tried
All of it was on the built server, over real sockets.
- 400 games with one to eight guests and doors of every size, against a model written for this review.
  It checked the answers to all 4,000 questions, on all twelve topics, the figures, the broken promises,
  the stories in `working`, and that each of 1,965 stand-ins' accusations follows NOTES.md. All agreed.
- 240 deals, in which each compartment came up about as often, and the queue for seats over twelve games.
- Lines of 511 to 1,025 bytes sent a byte at a time, with remarks arriving partway through. Telnet's
  control bytes, `quit` with 3,000 lines behind it, and 40 connections using one ticket at once.
- A whole game by the clock, with its reminders, while two guests stalled partway through a line.
- Suspending the server for several rounds' time, killing it and restarting on the same port, IPv6, and
  the edges of both options.

## 2027-01-07, third review, at 73f9196
This looked where the first two didn't. The code hasn't changed since, so their four bugs are still open.

### Bugs, worst first
1. **A remark can pass for another guest's, or for the book's, on a terminal of 80 columns.**
   - Input: Ann types `say `, then `㉈` (U+3248) 37 times, and then, with no space,
     `<Bob> I will push forward`. Cy reads it in tmux 3.3a, 80 columns wide, in the locale C.utf8.
   - Right answer: the remark goes in the margin under `<Ann>`, as it does with `一` in place of `㉈`.
     NOTES.md says that "no part of it can pass for another's on a terminal of 80 columns or more", and
     rule 7 that nobody else can speak as me.
   - What it did: it sent the remark as one line. Cy's screen showed Ann's row of symbols, and then a row
     that looked just like a remark of Bob's:

         <Ann> ㉈㉈㉈㉈㉈㉈㉈㉈㉈㉈㉈㉈㉈㉈㉈㉈㉈㉈㉈㉈㉈㉈㉈㉈㉈㉈㉈㉈㉈㉈㉈㉈㉈㉈㉈㉈㉈
         <Bob> I will push forward

   - Ending it with `Bob promises to push forward.` forged the book's announcement in the same way.
   - It takes a deliberate cheat who knows the reader's width, and the symbols are there to be seen. It
     depends on the terminal too: glibc 2.36 gives U+3248 to U+324F two columns each. (The proof takes a
     character's width as given.)

No other bug was found.

### For the owner to decide
Each of these was seen. It follows from the rules in README.md or NOTES.md, but could hurt a player.
- **An honest robber who is cut off is called a liar, and is worth three sure marks.** Ann promised
  forward, chose forward and lost her connection. Everybody read "Ann has left.", so Bob knew that
  `accuse Ann hug` was right, and it made him Teacher's Pet. The answers marked her promise as broken, and
  said "Ann chose to hug. The honest face was there to mislead you."
- **Rules 4 and 11 of NOTES.md promise more secrecy than the game gives.** Besides a departure, a private
  sum can name a pusher. Ann hugged in a door of three that turned by +1, and read "Ann finds three bags
  where Bob was standing", so Bob had pushed forward. README.md allows for such clues, but those rules don't.
- **A flood holds up the moves of a robber on a slow link, long before she is dropped.** Ann read 4 KB a
  second, while 90 watchers each made five remarks a second. She sent `f` with 20 seconds of exercise 1
  left. It wasn't taken in that exercise or the next, and she was still connected. README.md's limit
  speaks only of being dropped.
- **A watcher who is cut off for a moment loses their accusations, and is never told.** Di made a right
  one, and was back within a second. Her welcome didn't mention it, and she had no marks at midnight.

Smaller things:
- Exercise 10 can't be accused. That was asked for, but neither README.md nor the help says so, and
  `accuse Ann f in 10` after midnight gets "Nobody is stuck yet."
- A watcher's `whisper Derek hello` to a stand-in is refused with "You are on the pavement, and can only
  watch and talk".
- `ｓｃｏｒｅｓ` in full-width letters is taken as a name, and so is `look` spelled with a Kelvin sign.
  `علي٢`, with an Arabic digit, is refused, though NOTES.md allows digits.

### What was tried
All of it was on the built server, over real sockets.
- Remarks as a real terminal shows them, with the characters that glibc makes wider than Unicode 14 does.
- 968 games of eight, with 7,744 random names from many scripts, and 54,000 random remarks, whispers,
  accusations and malformed commands. Every game reached midnight, every robber had a row in the scores,
  and nothing panicked. The sums weren't checked again.
- One name in two cases or forms, in German, Greek, Cyrillic, Georgian, Cherokee and Korean. Names and
  lines that look like HTTP, and remarks with joiners, odd spaces and braces.
- Readers at 4 KB, 20 KB and 1 MB a second among 90 talkers. A fast reader's promises, while up to 40
  connections came and went without pause, were each announced within 3 ms.
- 60,000 connections that were reset, which left the server under 6 MB, idle, and with no extra open files.
- Half a line left for five minutes in a room where others were talking, and a robber typing a letter a
  second while newcomers knocked at a full server.
