// Small pieces of English.

const small_numbers: List<Text> = [
  "no", "one", "two", "three", "four", "five", "six", "seven", "eight", "nine", "ten",
]

// Returns "Ann", "Ann and Bob" or "Ann, Bob and Cy".
pub fn list(items: [Text]) -> Text {
  if items.size < 2 { return items.join("") }
  "{items[..items.size - 1].join(", ")} and {items[items.size - 1]}"
}

// Returns "no bags", "one bag" or "12 bags".
pub fn count(n: Int, noun: Str) -> Text {
  number = small_numbers.get(n) else "{n}"
  "{number} {noun}{if n == 1 { "" } else { "s" }}"
}

pub fn bags(n: Int) -> Text { count(n, "bag") }

pub fn signed(n: Int) -> Text {
  if n > 0 { "+{n}" } else { "{n}" }
}

// Starts one of the book's own phrases with a capital letter.
pub fn capital(phrase: Str) -> Text { "{phrase[..1].upper_ascii()}{phrase[1..]}" }
