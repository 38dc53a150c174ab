// Takes two records, each as "name,coauthors,institution,year".
fn score(first: Str, second: Str) -> Int? {
  [a, b] = papers.read("name,coauthors,institution,year\n{first}\n{second}\n")
    else panic("that's two papers")
  expect link_score(a, b) == link_score(b, a)
  link_score(a, b)
}

test "each kind of evidence adds its points" {
  expect score("Wei Chen,Al Roy,,", "Wei Chen,al roy,,") == 25 + 20
  expect score("Wei Chen,,Alder,", "Wei Chen,,ALDER,") == 25 + 20
  expect score("Wei Chen,Al Roy; Bo Li; Cy Ng,Alder,2010", "W. Chen,Bo Li; Al Roy,Alder,2013")
    == 15 + 40 + 20 + 7
}

test "every coauthor in common counts, however many there are" {
  count = each(1, 2, 3, 4, 10, 300)
  team = List.filled_by(count, number => "Al Roy{number}").join("; ")
  expect score("Wei Chen,{team}; Bo Li,,", "Wei Chen,Cy Ng; {team},,") == 25 + 20 * count
}

test "each year apart costs a point, and a blank year earns none" {
  apart = each(0..=10)
  expect score("Wei Chen,,Alder,2000", "Wei Chen,,Alder,{2000 + apart}") == 55 - apart
  expect score("Wei Chen,,Alder,", "Wei Chen,,Alder,{each("", "0")}") == 45
}

test "institutions are compared without case or spacing, but with their accents" {
  expect score("Wei Chen,,École Alder,", "Wei Chen,, E\u{301}COLE \u{a0}alder,") == 45
  expect score("Wei Chen,,École Alder,", "Wei Chen,,{each("Ecole Alder", "École", "")},") is none
}

test "coauthors match only by their whole names" {
  expect score("Wei Chen,Al Roy,,", "Wei Chen,\"ROY, Al\",,") == 45
  expect score("Wei Chen,Al Roy,,", "Wei Chen,{each("A. Roy", "Roy", "Bo Roy", "Al Li")},,") is none
}

test "years that are far apart cost nothing" {
  expect score("Wei Chen,,Alder,0", "Wei Chen,,Alder,{each(10, 11, 9999)}") == 45
}

test "a link needs forty points" {
  expect score("W. Chen,,Alder,2010", "Wei Chen,,Alder,2015") == 40
  expect score("W. Chen,,Alder,2010", "Wei Chen,,Alder,2016") is none
}

test "the same name in the same year isn't enough, and blanks aren't shared" {
  expect score("Wei Chen,,,2010", "Wei Chen,,,2010") is none
  expect score("Wei Chen,Wei Chen,,2010", "Wei Chen,Wei Chen,,2010") is none
}

test "no evidence makes up for names that conflict" {
  rest = "Al Roy; Bo Li,Alder,2010"
  expect score("Wei Chen,{rest}", "{each("Wen Chen", "Wei Cheng")},{rest}") is none
}

test "Paul A. Smith isn't Paula Smith, as an author or as a coauthor" {
  expect score("Paul A. Smith,,Alder,2010", "Paula Smith,,Alder,2010") is none
  expect score("Wei Chen,Paul A. Smith,,", "Wei Chen,Paula Smith,,") is none
  expect score("Paul A. Smith,Paula Smith,,", "Paul A. Smith,Paula Smith,,") == 25 + 20
}

test "a typeset hyphen or apostrophe, or a Turkish capital, doesn't make another person" {
  (a, b) = each(
    ("Wei-Ming Chen", "Wei\u{2010}Ming Chen"),
    ("Jo O'Neil", "Jo O’Neil"),
    ("Ali Yılmaz", "ALİ YILMAZ"),
  )
  expect score("{a},,Alder,", "{b},,Alder,") == 25 + 20
}

// Each row has ways to type one thing.
const typings: List<List<Text>> = [
  ["a", "A", "a\u{200b}", "\u{ad}a", "a\u{feff}"],
  ["é", "É", "e\u{301}", "E\u{200b}\u{301}"],
  ["i", "I", "İ", "ı", "I\u{307}"],
  ["ss", "SS", "ß"],
  ["-", "\u{2010}", "\u{2011}", "–", "—"],
  ["'", "’", "‘", "ʼ"],
  [" ", "  ", "\u{a0}", "\u{2009}"],
]

test "how a record was typed never changes its score" (pieces: List<(u8, u8)>) {
  var plain = "", typed = ""
  for (row, way) in pieces.first_items(8) {
    ways = typings[row % typings.size]
    plain.add(ways[0])
    typed.add(ways[way % ways.size])
  }

  record = "Jo_n Ro_yce,Bo_b Le_wis,Al_der,"
  expect score(record.replace("_", plain), record.replace("_", typed)) == 25 + 20 + 20
}

test "namesakes aren't linked by N/A, a dash or et al." {
  expect score("Wei Chen,,N/A,1950", "Wei Chen,,N/A,2020") is none
  expect score("Wei Chen,-,Alder,1950", "Wei Chen,-,Tarn,2020") is none
  expect score("Wei Chen,Al Roy; et al.,Alder,1950", "Wei Chen,Bo Li; et al.,Tarn,2020") is none
}

test "namesakes aren't linked by their own name in a pasted author list" {
  expect score("Wei Chen,W. Chen; A. Roy,Alder,1980", "Wei Chen,W. Chen; B. Li,Tarn,2020") is none
  expect score("Wei Chen,Wen Chen; A. Roy,Alder,1980", "Wei Chen,Wen Chen; B. Li,Tarn,2020") == 45
}

test "a coauthor who could be either paper's author earns nothing" {
  own = each("W. Chen", "Chen", "Wei M. Chen", "CHEN, W.")
  expect score("Wei Chen,\"{own}\",Alder,", "Wei Chen,\"{own}\",Alder,") == 25 + 20
  expect score("Wei Chen,Wen Chen,Alder,2000", "W. Chen,Wen Chen,Alder,2000") == 15 + 20 + 10
}

test "a coauthor's suffix is part of the name, and a closing et al. isn't" {
  expect score("Wei Chen,Al Roy et al.,Alder,2000", "Wei Chen,Al Roy,Tarn,2000") == 55
  expect score("Wei Chen,Al Roy Jr.,Alder,2000", "Wei Chen,Al Roy,Tarn,2000") is none
  expect score("Wei Chen,Al Roy Jr.,,", "Wei Chen,\"Roy, Al, JR\",,") == 45
  expect score("Wei Chen,Al Roy Jr.,,", "Wei Chen,Al Roy Sr.,,") is none
}

// Each row has ways to type one suffix, and the first is for a name that has none.
const suffixes: List<List<Text>> = [
  [""],
  ["Jr", "Jr.", "JR"],
  ["Sr", "sr."],
  ["II", "II."],
  ["III", "iii"],
  ["IV", "IV."],
]

const et_als: List<Text> = ["", " et al.", ", et al.", ",et al", " ET. AL."]

// The choices that make one way to write a name.
data Signature { suffix: u8, typing: u8, order: u8, et_al: u8 }

fn Signature.row(self) -> Size { @suffix % suffixes.size }

fn Signature.write(self, given: Str, surname: Str) -> Text {
  suffix = suffixes[@row()][@typing % suffixes[@row()].size]
  comma = if suffix.is_empty() { "" } else { "," }
  orders = [
    "{given} {surname} {suffix}",
    "{given} {surname}{comma} {suffix}",
    "{surname}, {given} {suffix}",
    "{surname}, {given}{comma}{suffix}",
    "{surname} {suffix}, {given}",
  ]
  "\"{orders[@order % orders.size]}{et_als[@et_al % et_als.size]}\""
}

test "two names score by their suffixes, however each is written" (a: Signature, b: Signature) {
  (first, second) = (a.write("Wei-Ming", "Chen"), b.write(each("Wei-Ming", "Weiming"), "Chen"))
  is_same = a.row() == b.row()
  one_has_none = a.row() == 0 or b.row() == 0
  as_authors: Int? = if is_same { 55 } else if one_has_none { 45 } else { none }
  expect score("{first},,Alder,2000", "{second},,Alder,2000") == as_authors
  expect score("Al Roy,{first},Alder,", "Al Roy,{second},Alder,") == if is_same { 65 } else { 45 }

  // A coauthor earns points only if the suffixes show that it isn't the author.
  record = "{first},{second},Alder,"
  expect score(record, record) == if is_same or one_has_none { 45 } else { 65 }
}

test "no suffixes or et al. link two surnames, however many close the names" (choices: List<u8>) {
  endings = [" Jr.", ", Jr", " Sr", " II", ", III", " IV.", " et al.", ", et al."]
  ending = choices.first_items(4).map(choice => endings[choice % endings.size]).join("")
  rest = "Al Roy,Alder,2000"
  expect score("\"John Smith{ending}\",{rest}", "\"John S. Miller{ending}\",{rest}") is none
}

test "an initial may follow a comma, and a placeholder may end in one" {
  expect score(`"Chen, W",N.A.; Anonymous,Alder,2000`, "Wei Chen,Anonymous,Alder,2001")
    == 15 + 20 + 9
}

test "a fourth given name on one paper keeps two names from being the same" {
  expect score("Ann Bea Cy Roy,,Alder,2000", "Ann Bea Cy Di Roy,,Alder,2000") == 45
}

test "namesakes aren't linked by their own name as a pasted author list has it" {
  own = each(
    "and Chen, W.",
    "& Wei Chen",
    "Wei Chen*",
    "Wei Chen,",
    "and others",
    "Wei Chen [et al.]",
    "Wei Chen (et al.)",
  )
  expect score("Wei Chen,\"{own}\",Skerry Lab,1990", "Wei Chen,\"{own}\",Kestrel Tech,1990") is none
}

test "a name counts as itself after an and, or before a footnote's sign" {
  expect score("Wei Chen,Al Roy; and Bo Li,Skerry Lab,1990", "Wei Chen,Bo Li†,Kestrel Tech,1990")
    == 55
  expect score("Wei Chen*,,Alder,", "Wei Chen,,Alder,") == 45
  expect score("\"And, Metin\",,Alder,", "Metin And,,Alder,") == 45
}

// What an author list may have around a name. The signs may come before an "et al." or after it.
data Pasting { opening: u8, signs: List<u8>, et_al: u8, last_signs: List<u8> }

fn signs_from(choices: [u8]) -> Text {
  signs = [",", "*", "†", "‡", " "]
  choices.first_items(3).map(choice => signs[choice % signs.size]).join("")
}

fn Pasting.cell(self, name: Str) -> Text {
  openings = ["", "and ", "And  ", "AND\u{a0}", "& "]
  closings = et_als + [" (et al.)", " [et al.]", "(Et Al)", ", [ et. al. ].", " (et al.) et al."]
  closing = signs_from(@signs) + closings[@et_al % closings.size] + signs_from(@last_signs)
  "\"{openings[@opening % openings.size]}{name}{closing}\""
}

// Some of these only look as if they begin with an "and", or end in an "et al."
const people: List<Text> = [
  "Wei Chen", "Chen, W.", "W. Chen", "Chen", "Wei Chen Jr.", "Wen Chen", "And, Metin", "Metin And",
  "Andy Chen", "Y. Chen", "Janet Al", "Bo Li (Leo)",
]

test "what an author list has around a name never changes a score" (
  a: Pasting,
  b: Pasting,
  choices: (u8, u8),
) {
  (first, second) = (people[choices.0 % people.size], people[choices.1 % people.size])
  records = each(("<,,Alder,", ">,,Alder,"), ("Al Roy,<,,", "Al Roy,>,,"), ("<,>,,", "<,>,,"))
  bare =
    [records.0, records.1].map(row => row.replace("<", "\"{first}\"").replace(">", "\"{second}\""))
  pasted =
    [records.0, records.1].map(row => row.replace("<", a.cell(first)).replace(">", b.cell(second)))
  expect score(pasted[0], pasted[1]) == score(bare[0], bare[1])
}

test "neither the author nor a placeholder earns a point, however it's pasted" (pasting: Pasting) {
  own = pasting.cell(each("Wei Chen", "Chen, W.", "W. Chen", "Chen", "Wei Chen Jr.", "others", "-"))
  expect score("Wei Chen,{own},Alder,", "Wei Chen,{own},Alder,") == 25 + 20
}

test "an initial in a script without capitals is linked to its name" {
  (full, initial) = each(("रमेश शर्मा", "र. शर्मा"), ("สมชาย ใจดี", "ส. ใจดี"), ("דוד כהן", "ד. כהן"))
  expect score("{full},Al Roy,Alder,2010", "{initial},Al Roy,Alder,2010") == 65
  expect score("{full},{initial},Skerry Lab,1990", "{full},{initial},Kestrel Tech,1990") is none
  expect score("{initial},,Alder,", "{initial},,Alder,") is none
}

test "without a dot, a letter that has no capital is a whole name" {
  expect score("\"陈, 伟\",,Alder,", "\"陈, 伟\",,Alder,") == 45
  expect score("\"陈, 伟\",Al Roy,Alder,", "\"陈, 伟明\",Al Roy,Alder,") is none
}
