# Show Your Working, Robbers

A party game for three to eight robbers jammed in a revolving door, narrated by a maths textbook.
One person runs the server, and everybody connects with a line-by-line client such as `nc` or `telnet`.

    stet build
    tmp/main --listen 127.0.0.1:4000

Then, in another terminal:

    nc 127.0.0.1 4000

Type your name, and `start` when your friends are in. Stand-ins make up the numbers, so you can try
it alone. For friends on other machines, listen on `0.0.0.0:4000`. Anybody who can reach the port can
join, and the connection isn't encrypted. Nothing is saved.

## How to play
It's ten to midnight, and each robber has four bags. There are ten rounds. In each, you talk, make
promises, and secretly push forward (+1), push backward (-1) or hug your loot.

- The door turns by the sum of the pushes. Whoever is then at the street gap posts one bag.
- A pusher's bags stay on the floor, for whoever stops there. So it's best if somebody else pushes.
- A round ends when every connected robber has chosen, or after a minute (`--thinking-time 90s`
  changes that). If you're silent or disconnected, you hug.
- At midnight, most bags posted wins, and the answers show who really pushed and who lied.

| Type | To |
|-|-|
| `start`, `start 5` | begin, with stand-ins to make three robbers, or that many |
| `forward`, `backward`, `hug` (or `f`, `b`, `h`) | choose in secret, or change your mind |
| `promise forward` | tell everybody what you'll do, which binds you to nothing |
| `say WORDS` | talk to everybody |
| `whisper NAME WORDS` | talk to one person. A stand-in who is asked for a move may promise it |
| `rejoin TICKET` | get back in, in place of giving a name. You get a ticket as a game starts |
| `look`, `help`, `quit` | see the door, see the rules, or leave |

The book keeps you informed:

    Pencils down. The door turns one place backward (-1). Ann stops at the
    street gap, and posts a bag.

    Private: Ann has four bags. Ann hugs them. Ann finds four bags where
             Colin was standing. Ann posts one. How many bags has Ann now?
             4 + 4 - 1 = 7

    Question 1. Keith left the vault with four bags. Colin claims to be
                Keith's friend, and is now standing exactly where Keith was.
                How many bags has Keith now?

## What's proved, and what's tested
Proved, for every game:
- No bag appears or vanishes, and nobody has fewer than none.
- The door turns by the sum of the pushes. The robber at the gap posts one bag if they have any, and
  nobody else posts.
- A pusher's bags go to whoever stops on them. Hugging never loses a bag, and a posted bag is safe.
- Each robber does what they last chose that round, or else hugs, and that's what is recorded for the
  answers. Leaving withdraws a choice.
- A choice changes nothing on the public board or in another robber's hand. When a round is played,
  the board learns only how far the door turned and whether a bag was posted. The answers can't be
  had before midnight.
- The leaders are exactly those who have posted the most.
- When the clock is checked after a round's deadline, the round is played.

Only tested:
- That each line is taken as its typist's, and that each private page, whisper and ticket goes only to
  its owner. One test plays two parties that choose differently, and compares what guests are told.
- The wording and arithmetic of the pages, including the answers and the naming of the winners.
- Setting the deadline and checking it on time, noticing a disconnection, and rejoining.
- The stand-ins, and coping with floods, slow readers and a hundred connections.

## Where things are
In src/, each of these builds on those before it:

| Files | Hold |
|-|-|
| door, board, game | the rules, what's public and what's secret |
| prose, book, pages, exercises, answers | what the textbook says |
| stand_in | the robbers who make up the numbers |
| command, mail, room, heist, party | what's typed, and who is told what |
| talk, main | the connections and the clock |
