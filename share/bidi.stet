// A browser orders a line by the direction of its letters, so a Hebrew or an Arabic name would pull
// in the numbers and names around it. An isolate is ordered by itself, and stays in its own place.

const start_mark = '\u{2068}'
const end_mark = '\u{2069}'

// For a name or a title in plain text, such as a refusal or a question. Markup has `Isolated`. The
// marks are invisible, but are copied with the text, so they're left off where they aren't needed.
pub fn isolate(text: Str) -> Text {
  if text.chars.any(char => can_reorder(char)) {
    "{start_mark}{sealed(text)}{end_mark}"
  } else {
    text
  }
}

// Unicode's blocks for scripts that run from right to left, and its marks that set a direction.
fn can_reorder(char: Char) -> Bool {
  char is '\u{590}'..='\u{8ff}' | '\u{fb1d}'..='\u{fdff}' | '\u{fe70}'..='\u{fefc}'
    | '\u{10800}'..='\u{10fff}' | '\u{1e800}'..='\u{1efff}' | '\u{200f}' | '\u{202a}'..='\u{202e}'
    | '\u{2066}'..='\u{2069}'
}

// Pasted text can have half of a pair of marks, or the end of a paragraph. Either would break out
// of an isolate.
pub fn sealed(text: Str) -> Text {
  var kept = "", depth = 0
  for char in text.chars {
    match char {
      '\u{2066}'..='\u{2068}' => depth += 1
      '\u{2069}' if depth == 0 => continue
      '\u{2069}' => depth -= 1
      else => {}
    }

    ends_paragraph = char is '\n' | '\r' | '\u{1c}'..='\u{1e}' | '\u{85}' | '\u{2029}'
    kept.push_char(if ends_paragraph { ' ' } else { char })
  }

  for _ in 0..depth { kept.push_char(end_mark) }

  kept
}
