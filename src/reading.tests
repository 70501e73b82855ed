// Picks out the parts of a page that tests compare.

// Undoes the wrapping.
pub fn one_line(page: Str) -> Text { page.words().list().join(" ") }

// Returns the first ticket that a page gives its reader.
pub fn ticket_in(page: Str) -> Text? { (try page.cut_text("\n    rejoin ").1).cut('\n').0 }

pub fn rejoin_line(page: Str) -> Text {
  "rejoin {ticket_in(page) else panic("no ticket was given")}"
}

// Returns what `answers` should send, given the pages that a guest got at midnight.
pub fn reprint_of(page: Str) -> Text {
  start = page.find_bytes("\n{"=".repeat(72)}\nHAPPY NEW YEAR") else panic("it isn't midnight")
  ending = page[start..].cut_text("\nType start to rob it again.\n").0
  "From the last game that reached midnight:\n{ending}"
}

// Returns a working without its private sums, or its last line.
pub fn public_part(working: Str) -> Text {
  var kept = "", is_private = false
  lines = working.lines()
  for line in lines[..lines.size - 1] {
    is_private = line.starts_with("Private: ") or (is_private and line.starts_with("         "))
    if not is_private { kept.add("{line}\n") }
  }

  kept
}

// Returns the rows of a page of scores, each as its name, games, wins, bags and marks.
pub fn rows_in(page: Str) -> List<Text> {
  lines = page.lines().filter(line => line.starts_with("    ")).map(one_line)
  expect page.contains("\nTHE EVENING SO FAR\n") and lines[0] == "games wins bags marks"
  lines[1..]
}
