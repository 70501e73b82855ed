// Lays out the book's own pages.
import unicode
import unicode/wrapping
import ./widths

pub const page_width = 72
const terminal_width = 80

pub fn heading(left: Str, right: Str = "") -> Text {
  title = "{left.pad_end(page_width - right.size)}{right}"
  "\n{"=".repeat(page_width)}\n{title.trim_end()}"
}

// Wraps `text` to the page after a blank line. Later lines are indented to clear the label.
pub fn paragraph(text: Str, label: Str = "") -> Text {
  width = F64(page_width - label.size)
  lines = wrapping.at_spaces(text, width, word => F64(widths.usual(word)))
  "\n{label}{lines.join("\n{" ".repeat(label.size)}")}"
}

// Keeps a sentence on one line, unless its names are so wide that a terminal would break it.
pub fn sentence(text: Str, indent: Str = "") -> Text {
  width = F64(terminal_width - indent.size)
  lines = wrapping.at_spaces(text, width, word => F64(widths.with_accents(word)))
  "{indent}{lines.join("\n{indent}")}"
}

// Lines up columns after a blank line, and indents them.
pub fn columns(rows: [List<Text>], alignments: [unicode.Align]) -> Text {
  unicode.format_table(rows, alignments).lines().map(line => "\n    {line.trim_end()}").join("")
}
