// Writes a path as a JSON Pointer (RFC 6901), and puts one into words.
part of schemaviews

// Where a part is, in the list or the object that has it.
type Position = item(Size) | member(Str)

fn add_step(edit path: Text, position: Position) {
  match position {
    :item(index) => path.add("/{index}")
    :member(name) => path.add("/{pointer_step(name)}")
  }
}

// Escapes a name as one step of a path.
fn pointer_step(name: Str) -> Text { name.replace("~", "~0").replace("/", "~1") }

// A path holds a client's keys, which mustn't start a new line of a log or control a terminal.
fn without_controls(path: Str) -> Text {
  var words = ""
  for char in path.chars {
    if char is '\0'..='\u{1f}' | '\u{7f}'..='\u{9f}' | '\u{2028}' | '\u{2029}' {
      words.add("\\u{Int(char).hex(4)}")
    } else {
      words.push_char(char)
    }
  }

  words
}
