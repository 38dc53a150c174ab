// What may close a name without being its surname or a given name: a suffix, and "et al."
import unicode
import ./spelling { is_word_break, words_of }

const suffixes: List<Text> = ["jr", "sr", "ii", "iii", "iv"]

// Returns a folded name without its endings, and its suffix. What's left after one ending is read
// in the same way, so that the Jr of "Al Roy Jr. III" is no surname either.
pub fn set_aside(folded: Str) -> (Text, Text?) {
  var name = "{folded}", found = List<Text>()
  loop {
    if without_et_al(name) is some(rest) {
      name = rest
    } else if cut_suffix(name) is some((rest, suffix)) {
      found.push_unique(suffix)
      name = rest
    } else {
      return (name, if found.is_empty() { none } else { found.sorted().join(" ") })
    }
  }
}

fn without_et_al(name: Str) -> Text? {
  (before_last, last) = cut_last_word(name)
  (rest, second_last) = cut_last_word(before_last)
  if second_last == "et" and last == "al" { without_closing_comma(rest) } else { none }
}

// A suffix needs two other words, since Ii is also a surname and JR a given name.
fn cut_suffix(name: Str) -> (Text, Text)? {
  (rest, last) = cut_last_word(name)
  if suffixes.has(last) and words_of(rest).size >= 2 { return (without_closing_comma(rest), last) }

  (before_comma, some(given)) = name.cut(',') else return none
  (surname, word) = cut_last_word(before_comma)
  if not suffixes.has(word) or words_of(surname).is_empty() or words_of(name).size < 3 {
    return none
  }

  ("{surname},{given}", word)
}

// The word is empty if the text ends in a comma.
fn cut_last_word(text: Str) -> (Str, Str) {
  (trimmed, _) = unicode.split_suffix_where(text, char => char != ',' and is_word_break(char))
  unicode.split_suffix_where(trimmed, char => not is_word_break(char))
}

fn without_closing_comma(text: Str) -> Text {
  unicode.split_suffix_where(text, char => is_word_break(char)).0
}
