// How many columns a text takes. Terminals disagree outside ASCII, so there are three measures, and
// which to use depends on what happens if the text turns out to be wider.
import unicode

// For the book's paragraphs, which have columns to spare. It's what most terminals do.
pub fn usual(text: Str) -> Int { unicode.display_width(text) }

// For the book's sentences that may reach the terminal's edge, where one column more would break a
// word. It's the same, but allows for a terminal that gives an accent a column of its own.
pub fn with_accents(text: Str) -> Int { text.char_list().sum(c => max(unicode.char_width(c), 1)) }

// For whatever a guest says. A cheat could look for a character that the reader's terminal draws
// wider than Unicode says, and use it to forge a row, so this trusts no table.
pub fn worst_case(text: Str) -> Int { text.char_list().sum(worst_case_char) }

pub fn worst_case_char(c: Char) -> Int {
  if c.utf8_size() == 1 { 1 } else { 2 }
}
