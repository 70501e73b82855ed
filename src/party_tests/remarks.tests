// Who hears a remark or a whisper, and how it's laid out.
import random
import ../book
import ./evening { gather, rob }

// Returns the rows that a terminal shows, when it breaks each line at its right edge. It's the
// worst that README.md allows for, and gives two columns to everything outside ASCII.
fn rows_on_screen(text: Str, columns: Int) -> List<Text> {
  var rows = List<Text>()
  for line in text.lines() {
    var row = "", used = 0
    for c in line.chars {
      width = min(c.utf8_size(), 2)
      if used + width > columns {
        rows.push(replace(edit row, ""))
        used = 0
      }

      row.push_char(c)
      used += width
    }

    rows.push(row)
  }

  rows
}

test "a whisper reaches one person" {
  var evening = rob(3)
  evening.types("Ann", "whisper bob Cy must not win")
  expect evening.reads("Ann") == "<Ann whispers to Bob> Cy must not win"
  expect evening.reads("Bob") == "<Ann whispers to Bob> Cy must not win"
  evening.types("Ann", "whisper Bobb Cy must not win")
  expect evening.reads("Ann") == book.refusal(:nobody_there)
  expect evening.reads("Bob") == "" and evening.reads("Cy") == ""
}

test "a whisper to oneself arrives once" {
  var evening = gather(2)
  expect evening.asks("Ann", "whisper ann hello") == "<Ann whispers to Ann> hello\n"
}

test "a tab, a carriage return or a form feed becomes a space" {
  var evening = gather(2)
  expect evening.announces("Ann", "say one{each("\t", "\r", "\u{c}")}two") == "<Ann> one two\n"
}

test "a long remark arrives with every word, in order" {
  var evening = rob(3)
  oath = "I swear on my mother's life that I am not going to push backward"
  evening.types("Ann", "say {oath} this time, honestly")
  expect evening.page("Bob") == "<Ann>\n  | {oath}\n  | this time, honestly\n"
}

test "a padded remark doesn't put words in another's mouth" {
  var evening = rob(3)
  evening.types("Cy", "say hm{"\u{a0}".repeat(73)}<Bob> I will push, so you hug")
  rows = rows_on_screen(evening.page("Ann"), 80)
  expect not rows.any(row => row.starts_with("<Bob>"))
}

test "a remark or a whisper that's padded with circled numbers goes in the margin" {
  symbol = "{Char.of(u32(each(0x3248..=0x324f))) else panic("it's a character")}"
  forgery = each("<Bob> I will push forward", "Bob promises to push forward.")
  (verb, label) = each(("say", "<Ann>"), ("whisper Cy", "<Ann whispers to Cy>"))
  var evening = rob(3)
  evening.types("Ann", "{verb} {symbol.repeat(37)}{forgery}")
  expect evening.page("Cy") == "{label}\n  | {symbol.repeat(34)}\n  | {symbol.repeat(3)}{forgery}\n"
}

test "every row of a remark or a whisper is plainly its speaker's, and none of it is lost" (
  seed: Int,
  is_whisper: Bool,
) {
  (speaker, hearer) =
    each(("Cy", "Di"), ("李".repeat(16), "雷".repeat(16)), ("Ж".repeat(16), "Ω".repeat(16)))
  pieces: List<Text> = [
    "a",
    " a",
    "\u{a0}",
    "\u{3000}",
    "\u{2800}",
    "\u{3248}",
    "李",
    "e\u{301}",
    "😀",
    "<Bob>",
  ]
  var evening = gather(0), rng = random.new(seed), words = "a"
  for name in [speaker, hearer] { evening.arrive(name, name) }
  evening.skip()
  for _ in 0..rng.below(12) {
    words.add(pieces[rng.below(pieces.size)].repeat(rng.below(20)))
  }

  evening.types(speaker, if is_whisper { "whisper {hearer} {words}" } else { "say {words}" })
  rows = rows_on_screen(evening.page(hearer), 80)
  label = if is_whisper { "<{speaker} whispers to {hearer}>" } else { "<{speaker}>" }
  expect rows[0].starts_with(label) and rows[1..].all(row => row.starts_with("  | "))
  expect rows.join("").trim_prefix(label).replace("  | ", "").replace(" ", "")
    == words.replace(" ", "")
}
