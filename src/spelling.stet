// The form in which names, institutions and searches are compared.
import unicode

// Ignores case, invisible characters, space at either end, and the kind of dash or apostrophe.
// Accents still count.
pub fn fold(text: Str) -> Text {
  var plain = ""
  for char in text.chars {
    if not unicode.is_default_ignorable(char) { plain.push_char(plain_punctuation(char)) }
  }

  // Turkish pairs I with ı and İ with i, and other languages pair I with i, so all four are one.
  unicode.name_key(plain).replace("ı", "i").replace("i\u{307}", "i")
}

fn plain_punctuation(char: Char) -> Char {
  if unicode.category(char) == :dash_punctuation { return '-' }
  if char is '’' | '‘' | 'ʼ' { '\'' } else { char }
}

const placeholders: List<Text> = [
  "", "n/a", "n.a", "na", "none", "null", "unknown", "et al", "et. al", "others", "anonymous",
]

// Whether folded text only stands in for something that's missing, as "-" and "(unknown)" do.
pub fn is_placeholder(folded: Str) -> Bool {
  bare =
    unicode.trim_where(folded, char => not unicode.is_letter(char) and not unicode.is_digit(char))
  placeholders.has(unicode.words(bare).join(" "))
}
