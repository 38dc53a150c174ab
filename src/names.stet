// People's names, and how far two of them agree.
import unicode

// `surname` and `given` are in a form that ignores case, dots and spacing.
pub data Name { written: Text, surname: Text, given: List<Text> }

pub type Agreement =
  | same        // the same surname, and the same given names in full
  | compatible  // initials or fewer given names, with nothing that conflicts
  | conflicting

// Reads "Wei Chen", "W. Chen" or "Chen, Wei". Returns none if there's no surname.
pub fn Name.read(text: Str) -> Name? {
  written = unicode.trim(text)
  key = unicode.name_key(written)
  (before_comma, after_comma) = key.cut(',')
  words = unicode
    .split_where(before_comma, c => c == '.' or c.is_space())
    .filter(word => not word.is_empty())
  last_word = try words.last()
  if after_comma is some(given) {
    return Name { written, surname: words.join(" "), given: given_names(given) }
  }

  Name { written, surname: last_word, given: given_names(words[..words.size - 1].join(" ")) }
}

fn given_names(text: Str) -> List<Text> {
  var names = List<Text>()
  for part in unicode.split_where(text, c => c is '.' | '-' | ',' or c.is_space()) {
    if not part.is_empty() { names.push(part) }
  }

  names
}

// Two names have the same key if they're the same name, however each was written.
pub fn Name.key(self) -> Text { "{@surname},{@given.join("")}" }

pub fn agreement(a: Name, b: Name) -> Agreement {
  claim if a.surname != b.surname { result == :conflicting }

  // Namesakes conflict only over a given name that both of them have.
  claim if a.surname == b.surname and result == :conflicting {
    any at in 0..min(a.given.size, b.given.size) { clash(a.given[at], b.given[at]) }
  }

  // And such a clash is overlooked only if it's the same name with other breaks, as Wei-Ming is.
  claim if result != :conflicting and a.key() != b.key() {
    every at in 0..min(a.given.size, b.given.size) { not clash(a.given[at], b.given[at]) }
  }

  // Initials alone never earn the points for a full name.
  claim if result == :same {
    a.key() == b.key()
      and not a.given.all(name => is_initial(name))
      and not b.given.all(name => is_initial(name))
  }

  if a.surname != b.surname { return :conflicting }
  if a.given == b.given or a.given.size != b.given.size and a.key() == b.key() {
    return if a.is_spelled_out() and b.is_spelled_out() { :same } else { :compatible }
  }

  // One name may leave out the other's later given names.
  for at in 0..min(a.given.size, b.given.size) {
    if not could_match(a.given[at], b.given[at]) { return :conflicting }
  }

  :compatible
}

// Two given names differ, and neither is the other's initial.
spec fn clash(a: Str, b: Str) -> Bool {
  a != b and not (is_initial(a) and b.starts_with(a)) and not (is_initial(b) and a.starts_with(b))
}

fn Name.is_spelled_out(self) -> Bool { @given.any(name => not is_initial(name)) }

fn could_match(a: Str, b: Str) -> Bool {
  a == b or is_initial(a) and b.starts_with(a) or is_initial(b) and a.starts_with(b)
}

// One letter, with any accents that follow it. In a script without capitals, such as Chinese, one
// character can be a whole name.
fn is_initial(name: Str) -> Bool {
  // This runs for every two namesakes, and counting graphemes is slow.
  if name.is_ascii() { return name.size == 1 and name[0].is_letter() }
  unicode.grapheme_count(name) == 1 and name.chars.any(c => unicode.is_lower(c))
}
