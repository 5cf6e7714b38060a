// How a name looks to a reader, and when two names count as one.
import unicode

pub const most_accents = 4

// A lone person may go by this name, and the sentences that have it must then be made to fit.
pub const you = "You"

// Characters that Unicode calls ignorable by default, such as a zero-width space, don't show.
fn visible(name: Str) -> Text {
  var shown = ""
  for c in name.chars {
    if not unicode.is_default_ignorable(c) { shown.push_char(c) }
  }

  shown
}

pub fn looks_blank(name: Str) -> Bool { unicode.trim(visible(name)).is_empty() }

// Whether two names are the same but for their case, and how their accents were typed.
pub fn is_spelled_alike(one: Str, other: Str) -> Bool {
  unicode.name_key(one) == unicode.name_key(other)
}

// Whether a reader would take two names for one. They're spelled alike, either as they stand or
// without the characters that don't show.
pub fn is_same_name(one: Str, other: Str) -> Bool {
  is_spelled_alike(one, other) or is_spelled_alike(visible(one), visible(other))
}

// Any name that a reader would take for "You" needs its grammar, as in "YOU win".
pub fn reads_as_you(name: Str) -> Bool { is_same_name(name, you) }

// "You" is a pronoun, so it loses its capital here. Any other name is shown as it was typed, even
// one such as "YOU".
pub fn in_mid_sentence(name: Str) -> Text {
  if name == you { name.lower_ascii() } else { name }
}

// These are the characters with Unicode's property Bidi_Control.
pub fn has_direction_control(name: Str) -> Bool {
  name.chars.any(
    c => c is '\u{61c}' | '\u{200e}' | '\u{200f}' | '\u{202a}'..='\u{202e}'
      | '\u{2066}'..='\u{2069}'
  )
}

// An accent is a mark that takes no room of its own, so that several pile up. It counts even if
// it's typed as part of its letter.
pub fn has_too_many_accents(name: Str) -> Bool {
  var in_a_row = 0
  for c in unicode.nfd(visible(name)).chars {
    is_accent = unicode.category(c) is :nonspacing_mark | :enclosing_mark
    in_a_row = if is_accent { in_a_row + 1 } else { 0 }
    if in_a_row > most_accents { return true }
  }

  false
}
