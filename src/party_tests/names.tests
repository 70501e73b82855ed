// Which lines are taken as a name.
import ../book
import ./evening { gather }

// The words come from the help, so that a new command is covered too.
test "no word that begins a command is taken as a name" {
  (_, rest) = book.help.cut_text("WHAT TO TYPE\n")
  usages = (rest else panic("the help lists no commands")).lines()
    .flat_map(line => { line.trim().cut_text("  ").0.split_text(", ").list() })

  var evening = gather(1)
  for usage in usages + ["rejoin TICKET", "push forward", "back", "f", "b", "h"] {
    if usage.is_empty() or usage == "quit" { continue }
    word = usage.cut(' ').0
    for typed in [word.lower_ascii(), word.upper_ascii()] {
      evening.arrive("stranger", typed)
      expect evening.reads("stranger") == book.refusal(:name_first)
    }
  }
}
