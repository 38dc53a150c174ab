// Names in any script are read and compared just as the same names in Latin letters are.
import ./evidence
import ./helpers { merges_among, score }
import ./papers

// Each has three letters. The last alphabets have an accent that Unicode keeps apart from its
// letter.
const alphabets: List<List<Text>> = [
  ["р", "м", "ш"],
  ["र", "म", "श"],
  ["ส", "ม", "ช"],
  ["ד", "ו", "כ"],
  ["م", "ح", "د"],
  ["伟", "明", "陈"],
  ["철", "수", "김"],
  ["ज\u{93c}", "म", "श"],
  ["ש\u{5c1}", "ו", "כ"],
]

// The digits stand for an alphabet's letters.
const given_names: List<Text> = ["0.", "1.", "01", "012", "02", "10", "0.1.", "0.-1.", "01-2."]
const endings: List<Text> = ["", "", " Jr.", ", Jr", " et al.", ", et al.", " [et al.]", "*", ","]

data Shape { given: List<u8>, order: u8, ending: u8 }

fn Shape.cell(self) -> Text {
  given = @given.first_items(3).map(choice => given_names[choice % given_names.size]).join(" ")
  orders = ["{given} 22", "22, {given}", "22 {given}"]
  "\"{orders[@order % orders.size]}{endings[@ending % endings.size]}\""
}

type Outcome = refused | apart | linked(Int)

fn outcome(rows: Str, letters: [Str]) -> Outcome {
  written = rows.replace("0", letters[0]).replace("1", letters[1]).replace("2", letters[2])
  records = papers.read("name,coauthors,institution,year\n{written}") catch _ { return :refused }
  if evidence.link_score(records[0], records[1]) is some(points) { :linked(points) } else { :apart }
}

test "two names score in any script as they do in Latin letters" (first: Shape, second: Shape) {
  (a, b) = (first.cell(), second.cell())
  as_authors = "{a},Bo Li,Alder,\n{b},Bo Li,Alder,\n"
  as_coauthors = "Al Roy,{a},Alder,\nAl Roy,{b},Alder,\n"
  as_own_coauthor = "{a},{b},Alder,\n".repeat(2)
  for rows in [as_authors, as_coauthors, as_own_coauthor] {
    for letters in alphabets {
      expect outcome(rows, letters) == outcome(rows, ["r", "m", "s"])
    }
  }
}

test "an author's own initial earns nothing in any script, whatever closes the name" {
  own = "\"{each("0. 22", "22, 0.", "22, 0. 1.")}{each(endings)}\""
  expect outcome("012 22,{own},Alder,\n".repeat(2), each(alphabets)) == :linked(25 + 20)
}

test "a short form of more than one letter is no initial" {
  (short, full) = each(("Yu.", "Yuri"), ("रा.", "राम"), ("के.", "केशव"), ("สุ.", "สุดา"))
  expect outcome("{short} Roy,Bo Li,Alder,\n{full} Roy,Bo Li,Alder,\n", alphabets[0]) == :apart
}

test "an initial in a script without capitals is linked to its name" {
  (full, initial) = each(("रमेश शर्मा", "र. शर्मा"), ("สมชาย ใจดี", "ส. ใจดี"), ("דוד כהן", "ד. כהן"))
  expect score("{full},Al Roy,Alder,2010", "{initial},Al Roy,Alder,2010") == 65
  expect score("{full},{initial},Skerry Lab,1990", "{full},{initial},Kestrel Tech,1990") is none
  expect score("{initial},,Alder,", "{initial},,Alder,") is none
}

test "without a dot, a letter that has no capital is a whole name" {
  expect score("\"陈, 伟\",,Alder,", "\"陈, 伟\",,Alder,") == 45
  expect score("\"陈, 伟\",Al Roy,Alder,", "\"陈, 伟明\",Al Roy,Alder,") is none
}

test "an initial is the first letter as it's written, even if that's a vowel" {
  expect merges_among(["เสรี ใจดี", "ส. ใจดี"]).is_empty()
}
