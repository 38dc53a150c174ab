// People's names, and how far two of them agree.
import unicode
import ./affixes
import ./cell { Cell }
import ./spelling
import ./words { Word, words_of }

// One given name, without any dot.
pub type Given { pub readonly letters: Text, pub readonly is_initial: Bool }
  claim if @letters.is_ascii() {
    @is_initial == (@letters.size == 1 and @letters[0].is_letter())
  }

// All but `written` are in a form that ignores case, dots and spacing.
pub type Name {
  pub readonly written: Cell,
  pub readonly surname: Text,
  pub readonly given: List<Given>,
  pub readonly suffix: Text?,  // such as "jr"
  pub readonly key: Text,  // the same for one surname and given names, however they were written
}
  // But for its hyphens, the key is the surname, a comma and every letter of the given names.
  claim unbroken(@key.bytes) == unbroken(@surname.bytes) + [','] + letters_of(@given)

spec fn unbroken(text: [u8]) -> [u8] { text.filter(byte => byte != '-') }

spec fn letters_of(given: [Given]) -> [u8] { given.flat_map(name => name.letters.bytes) }

pub type Agreement =
  | same        // the same surname and suffix, and the same given names in full
  | compatible  // initials, fewer given names or a suffix left out, with nothing that conflicts
  | conflicting

// Why some text isn't one person's name.
pub type Flaw = blank | no_surname | placeholder | ends_in_initial | several_commas

// What to say after "the name …".
pub fn Flaw.message(self) -> LogLine {
  match self {
    :blank | :no_surname => "has no surname"
    :placeholder => "is a placeholder, so name the author or leave the paper out"
    :ends_in_initial =>
      "ends in an initial, so put its surname last or before a comma, as in W. Chen or Chen, W."
    :several_commas =>
      "has two commas or more, so write names as Al Roy or Roy, Al, with semicolons between them"
  }
}

// Reads "Wei Chen", "W. Chen" or "Chen, Wei", or fails with a Flaw.
pub fn Name.read(text: Str) -> Name {
  written = unicode.trim(text)
  (folded, suffix) = affixes.set_aside(spelling.fold(written))
  if folded.is_empty() { fail Flaw.blank }
  (before_comma, after_comma) = folded.cut(',')
  words = words_of(before_comma)
  last_word = words.last() else fail Flaw.no_surname
  if spelling.is_placeholder(folded) { fail Flaw.placeholder }
  if after_comma is some(given) {
    if given.has(',') { fail Flaw.several_commas }
    return from_parts(written, words.map(word => word.letters).join(" "), words_of(given), suffix)
  }

  if last_word.is_all_initials() { fail Flaw.ends_in_initial }
  from_parts(written, last_word.letters, words[..words.size - 1], suffix)
}

// The key runs names together, and initials together, but never the one with the other. So Wei Ming
// is Weiming and J. P. is JP, but Paul A. isn't Paula. A word such as Min-A is all one name.
fn from_parts(written: Str, surname: Str, given_words: [Word], take suffix: Text?) -> Name {
  var given = List<Given>(), key = "{surname},", was_initial = false
  for word in given_words {
    invariant unbroken(key.bytes) == unbroken(surname.bytes) + [','] + letters_of(given)

    if word.is_only_hyphens() { continue }
    is_initial = word.is_initial()
    if not given.is_empty() and is_initial != was_initial { key.push('-') }
    was_initial = is_initial
    for part in word.parts() {
      given.push(Given { letters: part.letters, is_initial: part.is_initial() })
      key.add(part.letters)
    }
  }

  Name { written: Cell { exact: written }, surname, given, suffix, key }
}

// The same for two names that are the same in whole, suffix included.
pub fn Name.whole_key(self) -> Text {
  if @suffix is some(suffix) { "{@key},{suffix}" } else { @key }
}

pub fn agreement(a: Name, b: Name) -> Agreement {
  claim if a.surname != b.surname { result == :conflicting }

  // Different suffixes conflict.
  spec suffixes_clash = a.suffix is not none and b.suffix is not none and a.suffix != b.suffix
  claim if suffixes_clash { result == :conflicting }

  // Otherwise, namesakes conflict only over a given name that both of them have.
  claim if a.surname == b.surname and not suffixes_clash and result == :conflicting {
    any at in 0..min(a.given.size, b.given.size) { clash(a.given[at], b.given[at]) }
  }

  // And such a clash is overlooked only if it's the same name with other breaks, as Wei-Ming is.
  spec is_one_spelling = a.key == b.key and letters_of(a.given) == letters_of(b.given)
  claim if result != :conflicting and not is_one_spelling {
    every at in 0..min(a.given.size, b.given.size) { not clash(a.given[at], b.given[at]) }
  }

  // Neither initials alone nor a suffix on just one name ever earns the points for a full name.
  claim if result == :same {
    is_one_spelling
      and a.suffix == b.suffix
      and not a.given.all(name => name.is_initial)
      and not b.given.all(name => name.is_initial)
  }

  if a.surname != b.surname { return :conflicting }
  if a.suffix is some(x) and b.suffix is some(y) and x != y { return :conflicting }
  if are_one_name(a, b) {
    is_in_full = a.suffix == b.suffix and a.is_spelled_out() and b.is_spelled_out()
    return if is_in_full { :same } else { :compatible }
  }

  // One name may leave out the other's later given names.
  for at in 0..min(a.given.size, b.given.size) {
    if not could_match(a.given[at], b.given[at]) { return :conflicting }
  }

  :compatible
}

// Names with one key have the same letters, and can differ only in where their given names break.
// If one has fewer breaks, it's taken to have run some together, as Weiming does with Wei-Ming.
// With as many breaks, the given names have to be equal, since Yun-A isn't Yu-Na.
fn are_one_name(a: Name, b: Name) -> Bool {
  a.key == b.key and (a.given == b.given or a.given.size != b.given.size)
}

// Two given names differ, and neither is the other's initial.
spec fn clash(a: Given, b: Given) -> Bool {
  a.letters != b.letters
    and not (a.is_initial and b.letters.starts_with(a.letters))
    and not (b.is_initial and a.letters.starts_with(b.letters))
}

fn Name.is_spelled_out(self) -> Bool { @given.any(name => not name.is_initial) }

fn could_match(a: Given, b: Given) -> Bool {
  a.letters == b.letters
    or a.is_initial and b.letters.starts_with(a.letters)
    or b.is_initial and a.letters.starts_with(b.letters)
}
