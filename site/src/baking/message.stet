// The words that a visitor wants on a cake, once they've been tidied and found fit to cut.
import unicode

pub const most_lines = 3
pub const longest_line = 12

pub const characters = "ABCDEFGHIJKLMNOPQRSTUVWXYZ0123456789 '.!?&-"

pub type Message { pub readonly lines: List<Text> }
  claim 1 <= @lines.size <= most_lines
  claim every line in @lines { 1 <= line.size <= longest_line }

pub type Refusal = strange(character: Text) | too_many_lines(Int) | too_long(line: Text) | empty

pub fn Message.read(typed: Str) -> Message fails Refusal {
  capitals = typed.replace("‘", "'").replace("’", "'").upper_ascii()

  // A letter and its accent may have been typed apart, so they're named together.
  for character in unicode.graphemes(typed) {
    if not is_allowed(character) { fail Refusal.strange(character) }
  }

  var lines = List<Text>()
  for line in capitals.split('\n') {
    if not line.is_blank() { lines.push(line.trim()) }
  }

  if lines.is_empty() { fail Refusal.empty }
  if lines.size > most_lines { fail Refusal.too_many_lines(lines.size) }
  for line in lines {
    if line.size > longest_line { fail Refusal.too_long(line) }
  }

  Message { lines }
}

fn is_allowed(character: Str) -> Bool {
  character is "\n" | "‘" | "’"
    or character.size == 1 and characters.contains(character.upper_ascii())
}

pub fn Message.title(self) -> Text { @lines.join(" ") }

pub fn Refusal.reason(self) -> Text {
  match self {
    :strange(character) => "There's no stencil for {name_of(character)}."
    :too_many_lines(lines) => "That's {lines} lines, and there's room for {most_lines}."
    :too_long(line) =>
      "“{line}” has {line.size} characters, and a line has room for {longest_line}."
    :empty => "Type a few words to cut."
  }
}

// A character that can't be seen goes by its number.
fn name_of(character: Str) -> Text {
  for char in character.chars {
    if unicode.is_printable(char) and not unicode.is_default_ignorable(char) {
      return "“{character}”"
    }
  }

  "the unseen character U+{Int(character.chars.first() else ' ').hex(4).upper_ascii()}"
}
