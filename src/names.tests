import ./helpers { score }

fn name(text: Str) -> Name {
  Name.read(text) catch _ { panic("that's a name") }
}

fn whole(letters: Str) -> Given { Given { letters, is_initial: false } }

fn initial_of(letters: Str) -> Given { Given { letters, is_initial: true } }

fn Name.given_letters(self) -> List<Text> { @given.map(part => part.letters) }

fn compare(a: Str, b: Str) -> Agreement { agreement(name(a), name(b)) }

test "a name is read with its surname last, or before a comma" {
  expect name(" Wei-Ming  Chen ") == Name {
    written: Cell { exact: "Wei-Ming  Chen" },
    surname: "chen",
    given: [whole("wei"), whole("ming")],
    suffix: none,
    key: "chen,weiming",
  }

  expect name("van der Berg, J.P.") == Name {
    written: Cell { exact: "van der Berg, J.P." },
    surname: "van der berg",
    given: [initial_of("j"), initial_of("p")],
    suffix: none,
    key: "van der berg,jp",
  }

  expect name("W.Chen").surname == "chen"
  expect name("Sukarno").given.is_empty()
}

test "a name needs a surname" {
  expect Name.read(each("", "  ")) fails :blank
  expect Name.read(each(".", ", Wei")) fails :no_surname
}

test "a name is kept as it was written, with its suffix and et al." {
  expect name("Smith, John, Jr., et al.") == Name {
    written: Cell { exact: "Smith, John, Jr., et al." },
    surname: "smith",
    given: [whole("john")],
    suffix: "jr",
    key: "smith,john",
  }
}

test "a word that only looks like a suffix or et al. is part of the name" {
  (written, surname, given) = each(
    ("Naosuke Ii et al.", "ii", "naosuke"),
    ("Ii, Naosuke Taro", "ii", "naosuke taro"),
    ("Smith, JR", "smith", "jr"),
    ("Jr Bo Smith", "smith", "jr bo"),
    ("Roy, Al Iv Bo", "roy", "al iv bo"),
    ("Et, Al", "et", "al"),
    ("Janet Al", "al", "janet"),
  )
  found = name(written)
  expect found.surname == surname
    and found.given_letters().join(" ") == given
    and found.suffix is none
}

test "a name that only looks as if it ends in an initial is read" {
  (written, surname) =
    each(("Chen WM", "wm"), ("Kim Min-A", "min-a"), ("陈 伟", "伟"), ("X, Al", "x"))
  expect name(written).surname == surname
}

test "full names are the same however they're written" {
  expect compare("Wei Chen", each("Wei Chen", "CHEN, Wei", "wei\u{a0}chen")) == :same
  expect compare("Wei-Ming Chen", each("Weiming Chen", "Wei Ming Chen")) == :same
  expect compare("Émile Roux", "E\u{301}mile Roux") == :same
  expect compare("陈, 伟", "陈, 伟") == :same
}

test "initials and missing given names are only compatible" {
  expect compare("W. Chen", each("W. Chen", "Wei Chen", "Wen Chen", "W. M. Chen")) == :compatible
  expect compare("Wei Chen", each("Chen", "Wei M. Chen")) == :compatible
  expect compare("Chen", "Chen") == :compatible
  expect compare("É. Roux", "Émile Roux") == :compatible
}

test "an initial is one letter, even if its lower case takes two characters" {
  // Unicode has no single character for a lowered İ, or for an O with both of these accents.
  (initial, full) = each(("İ.", "İpek"), ("Ọ\u{300}.", "Ọ\u{300}la"))
  expect compare("{initial} Kaya", "{each(initial, full)} Kaya") == :compatible
  expect compare("{initial} Kaya", "Ada Kaya") == :conflicting
}

test "other given names and other surnames conflict" {
  expect compare("Wei Chen", each("Wen Chen", "L. Chen", "Weiming Chen", "Wei Cheng"))
    == :conflicting
  expect compare("Émile Roux", each("Emile Roux", "E. Roux", "Émile Róux")) == :conflicting
  expect compare("Wei-Ming J. Chen", "Weiming Chen") == :conflicting
  expect compare("Wei M. Chen", "Wei L. Chen") == :conflicting
  expect compare("Al Chen", "A. L. Chen") == :compatible
}

test "the same letters are two names if they have as many breaks, in different places" {
  expect compare("Yun-A Kim", "Yu-Na Kim") == :conflicting
  expect compare("Yuna Kim", each("Yun-A Kim", "Yu-Na Kim")) == :same
}

type Letter = u8 where 'a' <= it <= 'z'
type Letters = List<Letter> where 2 <= it.size <= 8

test "an initial is never taken for a letter of the name beside it" (
  letters: Letters,
  letter: Letter,
) {
  word = letters.map(byte => "{Char(byte)}").join("")
  (initial, gap) = (Char(letter), each(" ", ". ", "."))
  (apart, joined) = each(
    ("{word} {initial}{gap}", "{word}{initial}"),
    ("{initial}{gap}{word}", "{initial}{word}"),
    ("{word} {initial}{gap}{word}", "{word}{initial}{word}"),
  )
  (a, b) = (name(each("{apart} Roy", "Roy, {apart}")), name("{joined} Roy"))
  expect agreement(a, b) != :same and a.key != b.key
}

test "a letter that's joined by a hyphen is part of the name" {
  (a, b) = each(("Min-A Kim", "Mina Kim"), ("I-Chen Wu", "Wu, Ichen"))
  expect compare(a, b) == :same and name(a).key == name(b).key
}

test "initials have one key however they're set apart" {
  expect name("{each("J.P.", "J P", "J.-P.", "J-P", "JP")} Roy").key == name("J. P. Roy").key
}

test "agreement doesn't depend on which name is first" {
  givens = ["", "W.", "Wei", "Wen", "W. M.", "Wei Ming", "Weiming", "W. E. I."]
  (a, b) = ("{each(givens)} Chen", "{each(givens)} Chen")
  expect compare(a, b) == compare(b, a)
}

test "any text is read or refused" (text: Text) {
  found = Name.read(text) catch _ { return }
  expect agreement(found, found) != :conflicting
}

test "a name's key has just the letters of its surname and given names" (text: Text) {
  found = Name.read("Roy, {text}{each("", " Wei-Ming J.")}") catch :several_commas {
    expect text.has(',')
    return
  }

  expect found.key.replace("-", "") == "roy,{found.given_letters().join("")}"
}

test "Paul A. Smith isn't Paula Smith, as an author or as a coauthor" {
  expect score("Paul A. Smith,,Alder,2010", "Paula Smith,,Alder,2010") is none
  expect score("Wei Chen,Paul A. Smith,,", "Wei Chen,Paula Smith,,") is none
  expect score("Paul A. Smith,Paula Smith,,", "Paul A. Smith,Paula Smith,,") == 25 + 20
}

test "an initial may follow a comma, and a placeholder may end in one" {
  expect score(`"Chen, W",N.A.; Anonymous,Alder,2000`, "Wei Chen,Anonymous,Alder,2001")
    == 15 + 20 + 9
}

test "a fourth given name on one paper keeps two names from being the same" {
  expect score("Ann Bea Cy Roy,,Alder,2000", "Ann Bea Cy Di Roy,,Alder,2000") == 45
}
