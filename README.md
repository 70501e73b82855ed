# Show Your Working, Robbers

A party game for three to eight robbers jammed in a revolving door, narrated by a maths textbook.
One person runs the server, and everybody connects with a line-by-line client such as `nc` or `telnet`.

    stet build
    tmp/main --listen 127.0.0.1:4000

Then, in another terminal:

    nc 127.0.0.1 4000

Type your name, and `start` when your friends are in. Stand-ins make up the numbers, so you can try
it alone. For friends on other machines, listen on `0.0.0.0:4000`, but read the limits below
first. Nothing is saved, so the scores and the last game's answers go when the server stops.

## How to play
It's ten to midnight, and each robber has four bags. There are ten rounds. In each, you talk, make
promises, and secretly push forward (+1), push backward (-1) or hug your loot.

- The door turns by the sum of the pushes. Whoever is then at the street gap posts one bag.
- A pusher's bags stay on the floor, for whoever stops there. So it's best if somebody else pushes.
- A round ends when every connected robber has chosen, or after a minute (`--thinking-time 90s`
  changes that). If you're silent or disconnected, you hug.
- Leaving withdraws your choice and your promise in that exercise, and everybody is told if there was a
  promise. If you stay and never choose, you still break a promise to push.
- Anybody, even a watcher, may accuse one robber for each exercise that has been played, and can't
  change it. You can't accuse yourself, or accuse a robber of their *story*, which is their last promise
  in that exercise, or hugging if they made none. Stand-ins accuse too, when the stories don't add up.
- At midnight, the answers show who really pushed and who lied. An accusation earns three marks if the
  robber made exactly that move, and otherwise loses one. A watcher who leaves first isn't marked.
- Most bags posted wins. Marks separate robbers who tie, and those still level share the win. Whoever has
  the most marks is Teacher's Pet, if that's above 0. A watcher can be, but never wins.

| Type | To |
|-|-|
| `start`, `start 5` | begin, with stand-ins to make three robbers, or that many |
| `forward`, `backward`, `hug` (or `f`, `b`, `h`) | choose in secret, or change your mind |
| `promise forward` | tell everybody what you'll do, which binds you to nothing |
| `accuse NAME MOVE`, `accuse NAME MOVE in 3` | tell everybody what a robber really did in the last exercise, or in that one |
| `working` | see each exercise's stories, turn and accusations, your own moves and sums, and where you can still accuse |
| `say WORDS` | talk to everybody |
| `whisper NAME WORDS` | talk to one person, or ask a stand-in for a move |
| `rejoin TICKET` | get back in, in place of giving a name. You get a ticket as a game starts |
| `answers` | read who won and who lied in the last game that reached midnight, even during the next |
| `scores` | see everybody's totals for the evening so far |
| `look`, `help`, `quit` | see the door, see the rules, or leave |

A stand-in who is asked for a move may promise it. A whisper asks only if it's nothing but a move, in any
form that you can choose one, as in `whisper Derek push forward` or `whisper Derek Back, please!`. Case, a
`please` before or after the move, and the marks `. , ! ?` around words are ignored. Any other whisper gets
the stand-in's motto and a private line on how to ask. It gets no promise, and uses up no request.

The book keeps you informed:

    Pencils down. The door turns one place backward (-1). Ann stops at the
    street gap, and posts a bag.

    Private: Ann has four bags. Ann hugs them. Ann finds four bags where
             Colin was standing. Ann posts one. How many bags has Ann now?
             4 + 4 - 1 = 7

    Question 1. Keith left the vault with four bags. Colin claims to be
                Keith's friend, and is now standing exactly where Keith was.
                How many bags has Keith now?

Once the first game has started, anybody may type `scores`, and nobody else sees it:

    THE EVENING SO FAR

             games  wins  bags  marks
        Ann      2     1     4      2
        Bob      2     0     4     -1
        Cy       2     0     2      3
        Di       0     0     0      9

- There's a row for everybody who has been in the door, stand-ins included, and for each watcher whose
  accusations weren't struck out. It counts the games in which they had a compartment, their wins (a
  shared one in full), the bags that they posted and their marks.
- The game that's being played counts at once for games and bags. Its wins and marks are added at
  midnight, since marks would give away who pushed. A game that's replaced drops out.
- Rows go by wins, then bags, then marks, and then name. The book shows the first twenty, and says how
  many more there are.
- A row belongs to a name, whatever its case. It keeps its first spelling, and stays when its guest leaves.

## Limits
- **A watcher who leaves and comes back may accuse afresh,** in every exercise. So a watcher can change
  their mind, which a robber can't. Only the later accusations are marked.
- **Whoever takes a name takes over its row in the scores.** That goes for a stand-in's name too.
- **The book has only eight names for stand-ins:** Colin, Maureen, Derek, Brenda, Nigel, Pauline, Keith and
  Sandra. It avoids any that a guest has given since the server started, whatever its case. If too few
  are left, it uses as few of the absent guests' as will fill the door. Such a guest can't have their name
  back until that game ends, and the stand-in's game goes into their row.
- **Names that only look alike are different guests,** such as `Al` and `AI`, or `Ann` and an `Ann`
  with a Cyrillic A. Neither can move for the other or get whispers that are addressed to the other,
  but their remarks could be mistaken for each other's.
- **A remark's width is a cautious guess,** since terminals disagree. An ASCII character counts as one
  column and any other as two, even an accent that takes no room. A remark or a whisper that comes to over
  72 with its label goes in a margin below the label, in rows of 68.
  - No part of it can then pass for another guest's or the book's, so long as your terminal has at least 80
    columns and gives no character more than two. On a narrower one, or one that draws a character such as
    U+FDFD wider than that, it could.
  - A word is split only if it comes to over 68 by that count, even if it looks as if it would fit. So 35
    Thai or Cyrillic characters without a space are split, perhaps between a letter and its accent.
- **There is no password,** and the connection isn't encrypted. A stranger who can reach the port is a
  guest like any other, so run the server on a network that you trust. They could:
  - watch, read every remark, the scores and the last game's answers, and talk under a name that looks
    like yours.
  - accuse, and be Teacher's Pet, though that can't change who wins.
  - take a name that's free, start a game before you're ready, or queue for a seat in the next.
  - lose marks under your name while you're away, or fill the scores with new names. Each keeps about
    150 bytes of memory until the server stops.
  - take every free connection, so that a robber who was cut off can't rejoin.
  - use dozens of connections to send each guest hundreds of KB a second, so that one on a slow link
    is dropped, and hugs.

  Without your ticket, they can't choose for you or take your seat. Somebody who can watch the network
  itself can read tickets, choices and whispers.

## What's proved, and what's tested
Proved of the bags and the moves:
- No bag appears or vanishes, and nobody has fewer than none.
- The door turns by the sum of the pushes. The robber at the gap posts one bag if they have any, and
  nobody else posts.
- A pusher's bags go to whoever stops on them. Hugging never loses a bag, and a posted bag is safe.
- A robber's choice or promise is always taken. They do what they last chose that round, or else hug, and
  that's what is recorded for the answers. Leaving withdraws a choice and a promise, and no other command
  touches them.
- Nobody can change another robber's choice or promise, except by asking a stand-in for a promise. No
  guest is ever in a stand-in's seat.
- A stand-in who agrees to a whisper promises exactly the move that it's read as asking for. One that isn't
  read as a request changes nothing in the game, and nobody else is sent anything. Reading it is only tested.

Proved of accusations, winning and the scores:
- You can accuse only once for each played exercise, and can't accuse yourself, or a robber of their
  story. That every other accusation is taken is only tested.
- An accusation goes down under its typist's name, and touches no bag, choice or deadline. A game begins
  with none, and has only those that guests type or stand-ins make. None is changed or removed, except
  that a watcher who leaves loses all of theirs.
- Your marks are three for each of your own accusations that names the move that was made, less one for
  each of the rest. The Teacher's Pets are those with the most marks, if that's above 0.
- Somebody wins, and every winner has posted the most. A robber loses only to one with more bags, or
  with as many bags and more marks.
- Each row of the scores has exactly the bags that were posted under its name, in the games that reached
  midnight and the one being played. No name has two rows.
- `answers` sends the ending that every guest was sent at the last midnight, or a refusal if there hasn't
  been one. A game that's still going, or was replaced, adds nothing to it.
- Asking for `working`, `answers` or `scores` sends nothing to anybody else, and changes nothing in the
  game or the scores.

Proved of the clock:
- Each round's deadline is the thinking time after it opens, and no line, arrival or departure moves
  it. Only a game that every robber has left can be replaced by a new one.
- The clock is checked after every departure, and every line that isn't too long. A round is then played
  if its deadline has passed, or if some robber is connected and all who are have chosen. Otherwise it
  stays open.

Proved of names and talk:
- A connection types and reads only as itself, and no two guests share a name. During a game, it
  takes a robber's ticket to get their name or to take over from their connection.
- A remark is addressed to every guest under its typist's name, and a whisper between guests to just
  those two. No control character is left in a line that's accepted.
- What you say or whisper arrives whole, even to a stand-in: all of its words, in order, and no others.
  Only a word that counts as over 68 columns can be split.
- Each line that's read from you reaches the game unchanged, unless it's refused as too long or your
  connection ends while it waits its turn. Each text for you joins your queue unchanged, unless your
  connection is being closed, and all that comes out of that queue is sent to you.

Proved of secrets, from a game's opening pages until midnight:
- A choice changes nothing that others can see, except that you've decided. A round makes public only how
  far the door turned and whether a bag was posted. The game's answers can't be had yet.
- What the game tells you doesn't depend on anybody else's choice, bags or ticket. It goes by your own
  moves and bags, the move that a stand-in was asked for, and what's public: who has decided, the
  promises, the turns, the posted bags and the accusations. So it gives no other clue to whether an
  accusation is right.
- A stand-in's accusation depends on no secret, and nor does what the game adds to the scores.

Where the proofs stop:
- That the server never crashes partway through a job is only tested. The proofs say nothing of how
  long a reply takes, or of guessing the dice that the stand-ins throw.
- The rules for marks, Teacher's Pet and settling a tie are proved for whatever accusations and moves
  they're given. That midnight gives them all of the game's, and prints their result, is only tested.
- A stand-in's promises count as public, though they go by its own bags, and so can hint at who pushed.
  That they go by nobody else's secrets is only tested.
- That a guest's queue gives back all that was put in it, in order, is only tested. So are waking a
  connection when it has mail, giving each a number of its own, and refusing the whole of a line that's
  too long.
- Secrecy is proved of the game's own code, which alone can read the choices and bags. The party's code
  around it, which greets guests and passes commands and refusals on, is only tested for leaks. So
  are a game's opening pages, and that each ticket is fresh and goes only to its owner.
- They take as given which names are the same, how many columns a character counts as, and which
  command a line means if it isn't a remark or a whisper. Those are only tested, as is where a remark's
  rows break. So it's only tested that no part of a remark can pass for another's.

Only tested:
- The wording and arithmetic of the pages. Every question and answer, the private sums, the table
  of moves and the winners are checked on drawn games, against a model that acts the game out. So is
  what `working` and the answers print of the accusations and the marks, against a model of its own.
- The rest of the scores: who has a row, its spelling, its games, wins and marks, the order, the first
  twenty and how many more there are, how the table is printed, and when `scores` is refused.
- That the server's timer wakes at the deadline, that a disconnection is noticed, and that a right
  ticket does get its robber back in.
- Whose turn it is for a seat, and that a guest who arrives is told to type `answers`.
- The stand-ins: that they avoid absent guests' names, how they move, which move they take a whisper to
  ask for, and when and whom they accuse.
- That an accusation or a withdrawn promise is announced to everybody, and which reason a refusal gives.
- That the pages fit in 80 columns. Some refusals, the lists of who is present or still thinking, and the
  teacher's comments beside very wide names can run over.
- That being slowed for typing too fast holds up nothing that you're sent, and never gets you dropped.
- Coping with floods, slow readers and a hundred connections, even if they all accuse in every exercise.

Four files of tests play busy, drawn evenings through the whole party, with doors of every size, stand-ins,
refusals, disconnections and rejoins. src/guests.tests checks each step against a model of who may do
what, src/detectives.tests against a model of the accusations, and src/scorekeeper.tests against the
scores that a passer-by keeps. src/secrecy.tests plays the evening again with other secrets, including
how many robbers push, and compares every byte that everybody else is sent before midnight.

## Where things are
In src/, each of these builds on those before it:

| Files | Hold |
|-|-|
| door, board, game | the rules, what's public and what's secret |
| prose, widths, layout, remarks | English, how wide a text is, and the layout of pages and of remarks |
| book | the textbook's rules and refusals |
| accusations, marks | the accusations, what they earn, and who wins |
| scoreboard | the evening's totals |
| pages, exercises, answers | what the textbook says of a game |
| stand_in | the robbers who make up the numbers |
| command, mail, room, heist, party | what's typed, and who is told what |
| pace, talk, main | the connections and the clock |

heist_terms, party_terms and remarks_terms define the words that those modules' claims use. words has
lemmas about the words of a text.
