// The words of a folded name, and which of them are initials. Only this module knows that a dot
// belongs to the word before it.
import unicode

// The dot that follows a word may be all that shows it to be an initial.
pub type Word { pub readonly letters: Str, has_dot: Bool }

pub fn is_word_break(char: Char) -> Bool { char is '.' | ',' or char.is_space() }

// A dot parts words too, so W.Chen has two.
pub fn words_of(name: Str) -> List<Word> {
  var words = List<Word>(), rest = name
  loop {
    (_, from_word) = unicode.split_prefix_where(rest, char => is_word_break(char))
    (letters, after) = unicode.split_prefix_where(from_word, char => not is_word_break(char))
    if letters.is_empty() { return words }
    words.push(Word { letters, has_dot: after.starts_with(".") })
    rest = after
  }
}

// Returns the text as far as its last word and that word's dot, so "Chen, W.," becomes "Chen, W.".
pub fn through_last_word(text: Str) -> Str {
  (kept, after) = unicode.split_suffix_where(text, char => is_word_break(char))
  if after.starts_with(".") and not kept.is_empty() { text[..kept.size + 1] } else { kept }
}

// Returns what's before the last word, and its letters. There are none if the text ends in a comma.
pub fn cut_last_word(text: Str) -> (Str, Str) {
  (trimmed, _) = unicode.split_suffix_where(text, char => char != ',' and is_word_break(char))
  unicode.split_suffix_where(trimmed, char => not is_word_break(char))
}

// The parts that hyphens join, as Min and A are in Min-A. Only one that ends the word has its dot.
pub fn Word.parts(self) -> Parts { Parts { rest: @letters, has_dot: @has_dot } }

// Making a list for each word would slow the reading of records with many coauthors.
pub type Parts { rest: Str?, has_dot: Bool }

pub Parts is Iterator {
  fn next(edit self) -> Word? {
    claim if result is some(part) { not part.letters.has('-') }

    loop {
      (letters, after) = (try @rest).cut('-')
      @rest = after
      if not letters.is_empty() { return Word { letters, has_dot: @has_dot and after is none } }
    }
  }
}

pub fn Word.is_only_hyphens(self) -> Bool { @letters.bytes.all(byte => byte == '-') }

// Whether it's just one initial, once its hyphens are left out.
pub fn Word.is_initial(self) -> Bool {
  if @letters.has('-') { return is_initial(@letters.replace("-", ""), @has_dot) }
  is_initial(@letters, @has_dot)
}

// As W and J-P are, but not Min-A.
pub fn Word.is_all_initials(self) -> Bool {
  @parts().all(part => part.is_initial()) and not @is_only_hyphens()
}

// A letter with no capital is an initial only with its dot, since in Chinese one character can be a
// whole name.
fn is_initial(letters: Str, has_dot: Bool) -> Bool {
  // This runs for every name that's read, and counting graphemes is slow.
  if letters.is_ascii() { return letters.size == 1 and letters[0].is_letter() }
  unicode.grapheme_count(letters) == 1
    and (letters.chars.any(char => unicode.is_lower(char)) or has_dot and is_lone_letter(letters))
}

// The first and last code point of each range.
const accents: List<Int> = unicode.property_ranges("Diacritic") else panic("that's a property")

// It may have accents, as ज़ has, but no vowel sign, as रा has.
fn is_lone_letter(grapheme: Str) -> Bool {
  chars = grapheme.char_list()
  unicode.is_letter(chars[0]) and chars[1..].all(char => {
    accents.chunks(2).any(range => range[0] <= Int(char) <= range[1])
  })
}
