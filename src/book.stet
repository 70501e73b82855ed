// What the textbook says to its guests, apart from the pages that narrate a game.
import ./command { max_name_length }
import ./prose { list }
import ./remarks { speech }

pub const welcome = """
  SHOW YOUR WORKING, ROBBERS
  A First Course in Practical Arithmetic

  Some friends rob a bank during its New Year party. They all leave by the
  revolving door at once. It is ten to midnight.

  Write your name here:
  """

pub const help = """

  THE RULES
    Each round, you secretly push forward, push backward or hug your loot.
    The door turns by the sum of the pushes, and takes everybody with it.
    Whoever is then at the street gap posts one bag to their driver.
    Pushing takes both hands, so a pusher's bags stay on the floor for
    whoever stops there. At midnight, most bags posted wins.
    (Hint: it is best if somebody else pushes.)

  ACCUSING
    A robber's story is their last promise, or hugging if they made none.
    (Leaving withdraws a promise, unless its exercise has been played.)
    Anybody may accuse a robber of doing something else. You have one
    accusation for each exercise, and it is written in ink. At midnight,
    it earns three marks if they made exactly that move, or else loses
    one. Whoever has the most marks, if above 0, is Teacher's Pet.
    Marks settle a tie for most bags, but they never beat a bag.

  ASKING A STAND-IN
    Whisper nothing but a move, and a stand-in may promise it. You may put
    please before or after it. Case, and . , ! ? around words, are ignored.
    Any other whisper is only talk, and does not count as asking.

  WHAT TO TYPE
    start                     begin, once all your friends are here
    start 5                   the same, with stand-ins to make five robbers
    forward, backward, hug    choose in secret (or just f, b or h)
    promise forward           tell everybody what you will do (or won't)
    say WORDS                 talk to everybody
    whisper NAME WORDS        talk to one person, or ask a stand-in to push
    accuse NAME MOVE          say what a robber really did last exercise
    accuse NAME MOVE in 3     the same, for any exercise already played
    working                   see the evidence from each exercise so far
    answers                   see how the last game ended
    scores                    see the evening's games, wins, bags and marks
    look, help, quit

  """

pub const how_to_accuse = """

  (Hint: somebody may be fibbing. Type accuse NAME MOVE to say what they
  really did, for three marks if you are right, or one off if you are not.
  Type working to see the evidence.)
  """

pub const answers_are_ready = "Type answers to see how the last game ended."
pub const goodbye = "You may close your book."
pub const replaced = "You have rejoined from somewhere else. A robber can only be in one place."
pub const fell_behind = "You have fallen too far behind with your reading. Goodbye."
pub const too_slow = "You have been thinking for a long time. Come back when you are ready."
pub const full = "The bank is full. Please rob it later."
pub const closing = "The bank is closing. Please leave your pencils on the desk."

pub type Refusal =
  | unreadable
  | too_long
  | name_first
  | bad_name
  | name_taken
  | unknown_command
  | bad_door_size
  | not_started
  | already_started
  | only_watching
  | nobody_there
  | seat_kept
  | bad_ticket
  | already_here
  | no_answers_yet
  | bad_accusation
  | not_played
  | not_in_door
  | accusing_self
  | own_story
  | second_accusation
  | no_working_yet
  | no_scores_yet

pub table refusal(reason: Refusal) -> Text {
  :unreadable        => "The book cannot read that. Use ordinary letters."
  :too_long          => "That line is too long. Be brief."
  :name_first        => "That is a command. Always put your name at the top first. Write it here:"
  :bad_name          => "A name is one word of up to {max_name_length} letters. Write your name here:"
  :name_taken        => "That name is taken. Write another here:"
  :unknown_command   => "That is not in the book, and nobody else saw it. To talk, begin with 'say'. Or try 'help'."
  :bad_door_size     => "A door holds three to eight robbers, and nobody is left out who would fit."
  :not_started       => "Nobody is stuck yet. Type start when everybody is here."
  :already_started   => "The robbery is already going as well as can be expected."
  :only_watching     => "You are on the pavement, and can only watch and talk until the next game."
  :nobody_there      => "Nobody of that name is listening."
  :seat_kept         => "That name is in the door. If it is you, type your rejoin line. If not, write another:"
  :bad_ticket        => "That ticket is not for this game. Write your name here:"
  :already_here      => "You are already here."
  :no_answers_yet    => "The answers are at the back of the book, and we have not got there yet."
  :bad_accusation    => "Set it out like this: accuse NAME MOVE, or accuse NAME MOVE in 3."
  :not_played        => "That exercise has not been played. Nobody has done anything in it."
  :not_in_door       => "Nobody of that name is in the door."
  :accusing_self     => "You cannot accuse yourself. Confessions are covered in Book Two."
  :own_story         => "That is their own story. Accuse them of something else."
  :second_accusation => "You have used your one accusation for that exercise, and it is in ink."
  :no_working_yet    => "There is no working to show until an exercise has been played."
  :no_scores_yet     => "There are no scores until a game has started. The evening is young."
}

pub fn arrival(name: Str, present: [Text]) -> Text { "{name} is here. Present: {list(present)}." }

pub fn lobby(present: [Text]) -> Text { "Present: {list(present)}. Type start to begin." }

pub fn ticket(secret: Str) -> Text {
  "\nIf you are cut off, connect again and type:\n    rejoin {secret}"
}

pub fn reprint(ending: Str) -> Text { "From the last game that reached midnight:\n{ending}" }

pub fn departure(name: Str) -> Text { "{name} has left." }

pub fn remark(name: Str, words: Str) -> Text { speech("<{name}>", words) }

pub fn whisper(from: Str, to: Str, words: Str) -> Text {
  speech("<{from} whispers to {to}>", words)
}
