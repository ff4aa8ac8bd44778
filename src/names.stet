// People are told apart by the address beside their name, so a name mustn't change how that reads.

fn sets_direction(c: Char) -> Bool {
  c is '\u{61c}' | '\u{200e}' | '\u{200f}' | '\u{202a}'..='\u{202e}' | '\u{2066}'..='\u{2069}'
}

pub fn is_allowed(name: Str) -> Bool { not name.chars.any(c => c == '@' or sets_direction(c)) }
