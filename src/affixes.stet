// What a name may have around it that's neither its surname nor a given name. An author list's
// "and" comes before it, and commas, footnote signs, a suffix and "et al." come after.
import unicode
import ./words { cut_last_word, is_word_break, through_last_word, words_of }

const suffixes: List<Text> = ["jr", "sr", "ii", "iii", "iv"]

// Returns a folded name without any of those, and its suffix. What's left after one ending is read
// in the same way, so that the Jr of "Al Roy Jr. III" is no surname either.
pub fn set_aside(folded: Str) -> (Text, Text?) {
  var name = "{without_and(folded)}", found = List<Text>()
  loop {
    name.truncate(unicode.split_suffix_where(name, char => is_closing_sign(char)).0.size)
    if (without_et_al(name) else without_bracketed_et_al(name)) is some(rest) {
      name = rest
    } else if cut_suffix(name) is some((rest, suffix)) {
      found.push_unique(suffix)
      name = rest
    } else {
      return (name, if found.is_empty() { none } else { found.sorted().join(" ") })
    }
  }
}

// It needs its space, since And is also a surname, as in "And, Metin".
fn without_and(name: Str) -> Str {
  (first, rest) = unicode.split_prefix_where(name, char => not char.is_space())
  if first is "and" | "&" and not rest.is_empty() { unicode.trim(rest) } else { name }
}

fn is_closing_sign(char: Char) -> Bool { char is ',' | '*' | '†' | '‡' or char.is_space() }

fn without_bracketed_et_al(name: Str) -> Text? {
  (trimmed, _) = unicode.split_suffix_where(name, char => is_word_break(char))
  (rest, inside) = if trimmed.strip_suffix(")") is some(open) {
    open.cut_last('(')
  } else {
    (try trimmed.strip_suffix("]")).cut_last('[')
  }

  if without_et_al(try inside) == "" { through_last_word(rest) } else { none }
}

fn without_et_al(name: Str) -> Text? {
  (before_last, last) = cut_last_word(name)
  (rest, second_last) = cut_last_word(before_last)
  if second_last == "et" and last == "al" { through_last_word(rest) } else { none }
}

// A suffix needs two other words, since Ii is also a surname and JR a given name.
fn cut_suffix(name: Str) -> (Text, Text)? {
  (rest, last) = cut_last_word(name)
  if suffixes.has(last) and words_of(rest).size >= 2 { return (through_last_word(rest), last) }

  (before_comma, some(given)) = name.cut(',') else return none
  (surname, word) = cut_last_word(before_comma)
  if not suffixes.has(word) or words_of(surname).is_empty() or words_of(name).size < 3 {
    return none
  }

  ("{surname},{given}", word)
}
