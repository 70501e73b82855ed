# Show Your Working, Robbers

This is a party game for three to eight friends, who play bank robbers jammed in a revolving door. A maths
textbook narrates it. One person runs the server, and everybody connects with a line-by-line client such as
`nc` or `telnet`. The book supplies stand-ins to make up the numbers, so you can try it alone.

## Running a game
Build the server and start it:

    stet build
    tmp/main --listen 127.0.0.1:4000

Each player then connects from a terminal of their own, gives a name, and waits for somebody to type `start`:

    nc 127.0.0.1 4000

A round lasts up to a minute. An option such as `--thinking-time 90s` changes that to any time from `1s` to
`24h`. For friends on other machines, listen on `0.0.0.0:4000`, but read the limits below first. Ctrl-C stops
the server. Nothing is saved, so the scores and the last game's answers go with it.

## A first game
Connect alone, and type the lines that are marked `>` here, without the mark. Each `...` stands for text
that's left out.

    ...
    Write your name here:
    > Ann
    ...
    Ann is here. Present: Ann.
    > start
    ...
    The book has supplied Sandra and Derek to make up the numbers.
    ...
        turn needed     robber     posted  promises
                 +1  |  Ann (you)  0
         STREET GAP  <  Sandra     0       hug
                 -1  |  Derek      0       forward
    ...
    You have four bags and 60 seconds. Type forward, backward or hug.
    > promise forward
    Ann promises to push forward.
    (A promise is only words. You have still to choose.)
    > hug
    Noted in secret: you will hug.
    Ann has decided.

    Pencils down. The door turns two places forward (+2). Derek stops at the
    street gap, and posts a bag.

    Private: Ann has four bags. Ann hugs them. Ann finds four bags where
             Derek was standing. How many bags has Ann now?
             4 + 4 = 8

    Question 1. Sandra promises to hug. Sandra has an honest face. What does
                Sandra do?
    ...

Type `hug` nine more times, and it's midnight. The book names the winner, and its answers show every move.
Your row marks the promise that you broke:

        Ann       .!  .   .   .   .   .   .   .   .   .

Type `start` to play again, or `quit` to leave.

It's luck which stand-ins you get, where everybody begins, what the stand-ins promise and do, and which
questions are set. So the door's turns, the bags that you find and the winner will differ from game to game.
The replies to your promise and your hug, and your row in the answers, are always as shown.

## How to play
It's ten to midnight, and each robber has four bags. There are ten rounds. In each, you talk, make
promises, and secretly push forward (+1), push backward (-1) or hug your loot.

- The door turns by the sum of the pushes. Whoever is then at the street gap posts one bag.
- A pusher's bags stay on the floor, for whoever stops there. So it's best if somebody else pushes.
- A round ends when every connected robber has chosen, or when its time is up. If you're silent or
  disconnected, you hug.
- Leaving withdraws your choice and your promise in that exercise, and everybody is told if there was a
  promise. If you stay and never choose, you still break a promise to push.
- Anybody, even a watcher, may accuse one robber for each exercise that has been played, and can't
  change it. You can't accuse yourself, or accuse a robber of their *story*, which is their last promise
  in that exercise, or hugging if they made none. Stand-ins accuse too, when the stories don't add up.
- At midnight, the answers show who really pushed and who lied. An accusation earns three marks if the
  robber made exactly that move, and otherwise loses one. A watcher who leaves first isn't marked.
- Most bags posted wins. Marks separate robbers who tie, and those still level share the win. Whoever has
  the most marks is Teacher's Pet, if that's above 0. A watcher can be, but never wins.

| Type | To |
|-|-|
| `start`, `start 5` | begin, with stand-ins to make three robbers, or that many |
| `forward`, `backward`, `hug` (or `f`, `b`, `h`) | choose in secret, or change your mind |
| `promise forward` | tell everybody what you'll do, which binds you to nothing |
| `accuse NAME MOVE`, `accuse NAME MOVE in 3` | tell everybody what a robber really did in the last exercise, or in that one |
| `working` | see each exercise's stories, turn and accusations, your own moves and sums, and where you can still accuse |
| `say WORDS` | talk to everybody |
| `whisper NAME WORDS` | talk to one person, or ask a stand-in for a move |
| `rejoin TICKET` | get back in, in place of giving a name. You get a ticket as a game starts |
| `answers` | read who won and who lied in the last game that reached midnight, even during the next |
| `scores` | see everybody's totals for the evening so far |
| `look`, `help`, `quit` | see the door, see the rules, or leave |

A stand-in who is asked for a move may promise it. A whisper asks only if it's nothing but a move, in any
form that you can choose one, as in `whisper Derek push forward` or `whisper Derek Back, please!`. Case, a
`please` before or after the move, and the marks `. , ! ?` around words are ignored. Any other whisper gets
the stand-in's motto and a private line on how to ask. It gets no promise, and uses up no request.

Once the first game has started, anybody may type `scores`, and nobody else sees it:

    THE EVENING SO FAR

             games  wins  bags  marks
        Ann      2     1     4      2
        Bob      2     0     4     -1
        Cy       2     0     2      3
        Di       0     0     0      9

- There's a row for everybody who has been in the door, stand-ins included, and for each watcher whose
  accusations weren't struck out. It counts the games in which they had a compartment, their wins (a
  shared one in full), the bags that they posted and their marks.
- The game that's being played counts at once for games and bags. Its wins and marks are added at
  midnight, since marks would give away who pushed. A game that's replaced drops out.
- Rows go by wins, then bags, then marks, and then name. The book shows the first twenty, and says how
  many more there are.
- A row belongs to a name, whatever its case (with an exception in the limits). It keeps its first spelling,
  and stays when its guest leaves.

## Limits
- **Whoever chooses last can change their promise at the last moment,** and never be caught.
- **Exercise 10 can't be accused,** since midnight comes as soon as it's played.
- **A line that's a moment late counts for the next exercise,** if it's a move or an accusation without a
  number. A flood delays the moves of a robber on a slow link.
- **Being cut off can cost you.** While robbers are cut off, one who stays can play the game out. If all of
  them are, a watcher can replace it. Rejoining costs a robber their place in the queue for seats, and a
  watcher who is cut off isn't told that their accusations went.
- **A dead connection keeps its name until it's noticed,** and can be dealt a seat and its ticket.
- **A watcher who leaves and comes back may accuse afresh,** in every exercise. So a watcher can change
  their mind, which a robber can't. Only the later accusations are marked.
- **Whoever takes a name takes over its row in the scores.** That goes for a stand-in's name too.
- **The book has only eight names for stand-ins:** Colin, Maureen, Derek, Brenda, Nigel, Pauline, Keith and
  Sandra. It avoids any that a guest has given since the server started, whatever its case. If too few
  are left, it uses as few of the absent guests' as will fill the door. Such a guest can't have their name
  back until that game ends, and the stand-in's game goes into their row.
- **Case does tell some Turkish and Greek names apart,** such as `Aydın` and `AYDIN`. A name's digits and
  apostrophe have to be ASCII.
- **Names that only look alike are different guests,** such as `Al` and `AI`, or `Ann` and an `Ann`
  with a Cyrillic A. Neither can move for the other or get whispers that are addressed to the other,
  but their remarks could be mistaken for each other's.
- **A few of the book's lines can run over 80 columns.** They are some refusals, the lists of who is present or
  still thinking, and the teacher's comments beside very wide names.
- **A remark's width is a cautious guess,** since terminals disagree. An ASCII character counts as one
  column and any other as two, even an accent that takes no room. A remark or a whisper that comes to over
  72 with its label goes in a margin below the label, in rows of 68.
  - No part of it can then pass for another guest's or the book's, so long as your terminal has at least 80
    columns and gives no character more than two. On a narrower one, or one that draws a character such as
    U+FDFD wider than that, it could.
  - A word is split only if it comes to over 68 by that count, even if it looks as if it would fit. So 35
    Thai or Cyrillic characters without a space are split, perhaps between a letter and its accent.
- **There is no password,** and the connection isn't encrypted. A stranger who can reach the port is a
  guest like any other, so run the server on a network that you trust. They could:
  - watch, read every remark, the scores and the last game's answers, and talk under a name that looks
    like yours.
  - accuse, and be Teacher's Pet, though that can't change who wins.
  - take a name that's free, start a game before you're ready, or queue for a seat in the next.
  - lose marks under your name while you're away, or fill the scores with new names. Each keeps about
    150 bytes of memory until the server stops.
  - take every free connection, so that a robber who was cut off can't rejoin.
  - use dozens of connections to send each guest hundreds of KB a second, so that one on a slow link
    is dropped, and hugs.

  Without your ticket, they can't choose for you or take your seat. Somebody who can watch the network
  itself can read tickets, choices and whispers.

## What's proved, and what's tested
`stet prove --thorough` checks the proofs, and `stet test --thorough --scripts` runs the tests.

These rules are proved:
- **The bags add up.** No bag appears or vanishes. The door turns by the sum of the pushes, a pusher's bags go
  to whoever stops on them, and only the robber at the gap posts one.
- **Your move is your own.** You do what you last chose in that round, or else hug, and that's what is
  recorded for the answers. Leaving withdraws your choice and your promise, and no other guest can change
  either. A stand-in who agrees to a whisper promises exactly the move that it's read as asking for.
- **Nobody can put off the end of a round.** Its deadline never moves, unless every robber has left and a new
  game is started. Whenever the clock is checked, the round is played if its time is up, or if some robber is
  connected and all who are have chosen.
- **Your accusations are your own.** Yours go down under your name, once at most for each played exercise,
  and never against yourself or a robber's story. The marks, the Teacher's Pets and the winners follow the
  rules above, for whatever accusations and moves they're worked out from.
- **The evening's records are true.** Each row of the scores has exactly the bags that were posted under its
  name, and `answers` repeats the ending of the last game that reached midnight. Asking for those, or for
  `working`, changes nothing in the game and sends nothing to anybody else.
- **You speak only as yourself.** No two guests share a name, and during a game it takes a robber's ticket to
  get theirs. A remark is addressed to every guest, and a whisper between guests to just those two, with all
  of its words in order.
- **Choices stay secret until midnight.** After its opening pages, what the game tells you doesn't depend on
  anybody else's choice, bags or ticket, except through your own bags, the move that a stand-in was asked
  for, and what's public: who has left or decided, the promises, the turns, the posted bags and the accusations.

This is where the proofs stop:
- The proofs take as given which names are the same, how wide a character is, which move a whisper asks for,
  and which command a line means if it isn't a remark or a whisper. It's also only tested that no part of a
  remark can pass for another's.
- Secrecy is proved of the game's own code, which alone can read the choices and bags. The code that greets
  guests and passes their commands on is only tested for leaks, as are the opening pages and the tickets.
  Nothing is proved about the timing of replies, or about guessing the stand-ins' dice.
- How the stand-ins are picked, and how they play, is only tested. Their promises count as public, though they
  go by their own bags, and so can hint at who pushed.
- The wording and arithmetic of the pages are only tested, as is the rest of the scores. It's only tested
  that midnight marks all of the game's accusations, that an accusation within the rules is always taken, and
  that guests get seats in turn.
- It's only tested that the timer wakes on time, that a hang-up is noticed, that a right ticket gets you back in,
  that connections are never mixed up, and that your mail leaves its queue whole and in order. The same goes for
  never crashing, and for coping with floods, slow readers and a hundred connections.

## Where things are
The code is in src/, where each of these builds on those before it:

| Modules | What they hold |
|-|-|
| door, board, game | the rules, what's public and what's secret |
| prose, widths, layout, remarks | English, how wide a text is, and the layout of pages and of remarks |
| command, book | what's typed, and the textbook's help and refusals |
| accusations, marks, scoreboard | the accusations, what they earn, who wins, and the evening's totals |
| pages, exercises, answers | what the textbook says of a game |
| stand_in | how the robbers who make up the numbers decide |
| mail, room | the guests, and what each has yet to be sent |
| heist | one game for those guests, with its parts in src/heist/ |
| party | the whole evening, and what each line does to it |
| pace, talk, main | the connections and the timer |

heist/terms.stet, party_terms.stet and remarks_terms.stet define the words that those modules' claims use, and
words.stet has lemmas about the words of a text. heist/privacy.stet proves secrecy, with the help of
heist/exact.stet. `stet prove` keeps its slower proofs in proofs/.

A module's own tests are beside it, in a .tests file of the same name, though party.tests and heist.tests only
let other tests see their secrets. The rest of the tests are here:

| Tests | What they do |
|-|-|
| src/party_tests/ | They type lines at a party, with a file for each subject. Their helpers are in evening.tests and mystery.tests. |
| src/guests.tests, detectives.tests, scorekeeper.tests | They check the busy evenings that crowd.tests draws, against models of who may do what, of the accusations and of the scores. |
| src/secrecy.tests | It plays such an evening again with other secrets, and compares all that everybody else is sent. |
| src/acting.tests, reading.tests | They hold a model that acts a game out, and helpers that pick a page apart. |
| src/main.tests | It runs the server on a simulated network and clock. |
| test/run.py | It runs the built server over real sockets, with the largest inputs. |
