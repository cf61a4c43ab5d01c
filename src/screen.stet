// Writes prose to a player's terminal, and reads what they type.
import server/listener
import unicode/wrapping

pub const max_line_size = 512
const width = 78

// Breaks long lines at spaces. The rest of a line is indented under its beginning.
fn wrap(text: Str) -> Text {
  var wrapped = ""
  for line in text.lines() {
    if line.char_count() <= width {
      wrapped.add("{line}\n")
      continue
    }

    indent = line.size - line.trim_start().size
    rows = wrapping.at_spaces(line, F64(width - indent - 2), word => F64(word.char_count()))
    for index, row in rows {
      wrapped.add("{" ".repeat(if index == 0 { indent } else { indent + 2 })}{row}\n")
    }
  }

  wrapped
}

pub fn show(edit connection: listener.Connection, text: Str) { connection.send(wrap(text)) }

// Replaces whatever could move another player's cursor or forge a line with a space.
pub fn clean(line: [u8]) -> Text {
  var text = ""
  for char in line.utf8_lossy().chars {
    text.push_char(if char.is_unsafe_to_print() or char.is_space() { ' ' } else { char })
  }

  text.trim()
}

expect wrap("  a  b\n\nc") == "  a  b\n\nc\n"
expect wrap("  {"hat ".repeat(20)}") == "  {"hat ".repeat(17)}hat\n    hat hat\n"
expect clean(" say a\rb\u{1b}[2J\tc é\r") == "say a b [2J c é"
