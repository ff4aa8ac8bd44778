// What a name can be, and how it's shown. People are told apart by the address beside their name,
// so a name mustn't change how that reads.
import calls

// A form shows the message that follows the `where`. `check` refuses more, but that can't be part
// of this type, since names that were saved earlier have to load.
pub type UserName = Text
  where not it.is_blank() and it.char_count() <= 100, "Enter a name of up to 100 characters."

fn sets_direction(c: Char) -> Bool {
  c is '\u{61c}' | '\u{200e}' | '\u{200f}' | '\u{202a}'..='\u{202e}' | '\u{2066}'..='\u{2069}'
}

pub fn is_allowed(name: Str) -> Bool { not name.chars.any(c => c == '@' or sets_direction(c)) }

pub fn check(name: Str) {
  if not is_allowed(name) {
    fail calls.invalid(
      "A name can't have @, or characters that set the direction of text.",
      field: "name",
    )
  }
}

// A name from an earlier release may have such characters, which even a <bdi> doesn't hold in.
pub fn for_showing(name: Str) -> Text {
  if name.bytes.is_ascii() { return name }
  var kept = ""
  for c in name.chars {
    if not sets_direction(c) { kept.push_char(c) }
  }

  kept
}
