// Lays paragraphs out as lines that fit a terminal.
import unicode/wrapping

const width = 78

pub type Page { pub readonly lines: List<Text> = [] }

pub fn Page.new() -> Page { Page {} }

fn wrapped(text: Str, columns: Int) -> List<Text> {
  wrapping.at_spaces(text, F64(columns), word => F64(word.char_count()))
}

// Starts a paragraph.
pub fn Page.say(edit self, text: Str) { @verbatim(wrapped(text, width)) }

// Adds an indented item to the paragraph above.
pub fn Page.item(edit self, text: Str) {
  for at, line in wrapped(text, width - 4) {
    @lines.push("{if at == 0 { "  - " } else { "    " }}{line}")
  }
}

pub fn Page.verbatim(edit self, lines: [Text]) {
  @lines.push("")
  @lines.extend(lines)
}

test "an item hangs under its first word" {
  var page = Page.new()
  page.say("Terms:")
  page.item("word ".repeat(16))
  expect page.lines == ["", "Terms:", "  -{" word".repeat(15)}", "    word"]
}
