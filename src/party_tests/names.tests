// Which lines are taken as a name.
import ../book
import ./evening { gather }

// The words come from the help, so that a new command is covered too.
test "no word that begins a command is taken as a name" {
  (_, rest) = book.help.cut_text("WHAT TO TYPE\n")
  usages = (rest else panic("the help lists no commands")).lines()
    .flat_map(line => { line.trim().cut_text("  ").0.split_text(", ").list() })

  var evening = gather(1)
  for usage in usages + ["rejoin TICKET", "push forward", "back", "f", "b", "h"] {
    if usage.is_empty() or usage == "quit" { continue }
    word = usage.cut(' ').0
    for typed in [word.lower_ascii(), word.upper_ascii()] {
      evening.arrive("stranger", typed)
      expect evening.reads("stranger") == book.refusal(:name_first)
    }
  }
}

test "a malformed accusation is shown its form even between games, and isn't taken for a name" {
  var evening = gather(1)
  line = each("accuse", "accuse Bob")
  evening.expect_refusal("Ann", line, :bad_accusation)
  evening.arrive("stranger", "")
  evening.expect_refusal("stranger", line, :name_first)
}

test "a name is one word with a plain apostrophe, and is the same however its accent is typed" {
  var evening = gather(0)
  evening.arrive("Zoë", "Zoë")
  evening.arrive("newcomer", "")
  for name in ["Big Ron", "O\u{2019}Brien"] {
    expect evening.asks("newcomer", name)
      == "A name is one word of up to 16 letters. Write your name here:\n"
  }

  expect evening.asks("newcomer", "Zoe\u{308}") == "That name is taken. Write another here:\n"
  evening.types("newcomer", "O'Brien")
  expect evening.asks("newcomer", "look") == "Present: Zoë and O'Brien. Type start to begin.\n"
}

test "case does tell some Turkish and Greek names apart" {
  (lower, upper) = each(("Aydın", "AYDIN"), ("Οδυσσέας", "ΟΔΥΣΣΕΑΣ"))
  var evening = gather(0)
  for name in [lower, upper] { evening.arrive(name, name) }
  expect evening.asks(lower, "look") == "Present: {lower} and {upper}. Type start to begin.\n"
}
