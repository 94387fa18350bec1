// Lays plain text out for a printed page. What the sheet says is in sheet.stet.
import unicode
import unicode/wrapping

pub const page_width = 78
const max_name_width = 22
const hours_width = 9

pub type Writer { name_width: Int, pub readonly lines: List<Text> = [] }

// The first column of each table is as wide as the widest of these, within a limit.
pub fn Writer.new(names: [Str]) -> Writer {
  widest = names.map(name => unicode.display_width(name)).max() else 0
  Writer { name_width: min(widest, max_name_width) }
}

pub fn Writer.title(edit self, text: Str) {
  @paragraph(text)
  @lines.push("=".repeat(page_width))
}

pub fn Writer.paragraph(edit self, text: Str) { @lines.append(wrap(text, page_width)) }

pub fn Writer.heading(edit self, title: Str) {
  @lines.push("")
  @paragraph(title)
  @lines.push("-".repeat(page_width))
}

pub fn Writer.list(edit self, title: Str, items: [Text]) {
  if not items.is_empty() { @heading(title) }
  for item in items { @hanging("- ", item) }
}

// A name is never cut short. One that's too long for its column gets a line of its own.
pub fn Writer.row(edit self, name: Str, figures: [Text], text: Str) {
  fits = unicode.display_width(name) <= @name_width
  if not fits { @paragraph(name) }
  var margin = unicode.pad_end(if fits { name } else { "" }, @name_width)
  for figure in figures { margin.add(" " + figure.pad_start(hours_width - 1)) }
  @hanging("{margin}  ", text)
}

// Writes `text` after `margin`, and indents the rest of its lines to match.
fn Writer.hanging(edit self, margin: Str, text: Str) {
  indent = unicode.display_width(margin)
  for at, part in wrap(text, page_width - indent) {
    @lines.push(if at == 0 { "{margin}{part}" } else { " ".repeat(indent) + part })
  }
}

fn wrap(text: Str, width: Int) -> List<Text> {
  rows = wrapping.at_spaces(text, F64(width), word => F64(unicode.display_width(word)))
  rows.flat_map(row => split_to_fit(row, width))
}

// One word can be wider than a row, as in a language that's written without spaces.
fn split_to_fit(text: Str, width: Int) -> List<Text> {
  var rows = List<Text>(), row = "", used = 0
  for letter in unicode.graphemes(text) {
    needed = unicode.display_width(letter)
    if used + needed > width {
      rows.push(replace(edit row, ""))
      used = 0
    }

    row.add(letter)
    used += needed
  }

  rows + [row]
}
