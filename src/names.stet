// People are told apart by the address beside their name, so a name mustn't change how that reads.
import calls

fn sets_direction(c: Char) -> Bool {
  c is '\u{61c}' | '\u{200e}' | '\u{200f}' | '\u{202a}'..='\u{202e}' | '\u{2066}'..='\u{2069}'
}

pub fn is_allowed(name: Str) -> Bool { not name.chars.any(c => c == '@' or sets_direction(c)) }

pub fn check(name: Str) {
  if not is_allowed(name) {
    fail calls.invalid(
      "A name can't have @, or characters that set the direction of text.",
      field: "name",
    )
  }
}

// A name from an earlier release may have such characters, which even a <bdi> doesn't hold in.
pub fn for_showing(name: Str) -> Text {
  if name.bytes.is_ascii() { return name }
  var kept = ""
  for c in name.chars {
    if not sets_direction(c) { kept.push_char(c) }
  }

  kept
}
