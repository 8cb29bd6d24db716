// Says what a name may have in it, and when two spellings of a check's source are the same one.
import unicode

// Names a charity, a volunteer, a role or a record. Names are compared exactly.
pub type Name = Text
  where not it.is_empty(), "can't be blank",
    not it.chars.any(is_direction_mark), "has an invisible direction mark",
    is_one_trimmed_line(it), "must be one line, with no space at either end",
    not it.chars.any(c => c.is_unsafe_to_print()), "has a tab or a character that can't be printed"

// These come along when a name is pasted from mail or a list of contacts.
internal fn is_direction_mark(c: Char) -> Bool {
  c is '\u{61c}' | '\u{200e}' | '\u{200f}' | '\u{202a}'..='\u{202e}' | '\u{2066}'..='\u{2069}'
}

fn is_one_trimmed_line(text: Str) -> Bool {
  unicode.trim(text).size == text.size
    and not text.chars.any(c => c is '\n'..='\r' | '\u{85}' | '\u{2028}' | '\u{2029}')
}

// Names that differ only in case, in spacing or in characters that can't be seen have the same key.
// It's empty if nothing can be seen.
internal fn source_key(source: Str) -> Text {
  var visible = "", has_dot = false
  for c in source.chars {
    if c == dot_above { has_dot = true }
    if not unicode.is_default_ignorable(c) { visible.push_char(plain_char(c)) }
  }

  key = unicode.name_key(unicode.words(visible).join(" "))

  // Dropping dots is slow, and a source without a separate one has none to drop.
  if not has_dot { return key }

  // The first `name_key` made every I an i. Dropping the dots splits accents from their letters, so
  // the second joins them again, as they are in every other key.
  unicode.name_key(without_dots_on_i(key))
}

table plain_char(c: Char) -> Char {
  '\u{2800}' => ' '  // It prints as a space, though Unicode doesn't call it one.
  'ı' or 'İ' => 'i'  // Turkish pairs these with I and i, so all four have to be one letter.
  else       => c
}

const dot_above: Char = '\u{307}'

// İ can also be typed as an I and a separate dot, which `plain_char` can't see. `key` is in lower
// case, and the result is decomposed (NFD).
fn without_dots_on_i(key: Str) -> Text {
  var plain = "", is_on_i = false
  for c in unicode.nfd(key).chars {
    if is_on_i and c == dot_above { continue }
    plain.push_char(c)
    is_on_i = c == 'i' or (is_on_i and sorts_before_dot(c))
  }

  plain
}

// NFD puts some accents, such as those below a letter, between it and its dot.
fn sorts_before_dot(c: Char) -> Bool { unicode.nfd("{dot_above}{c}").starts_with("{c}") }
