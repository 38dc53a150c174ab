import ./helpers { merges_among, score }

test "a suffix is the same wherever it's written" {
  expect merges_among(["John Smith Jr.", "John Smith, Jr.", "Smith, John, Jr", "Smith Jr., John"])
    == ["#1 #2 55", "#1 #3 55", "#1 #4 55"]
  expect merges_among(["Naosuke Ii", "Ii, Naosuke"]) == ["#1 #2 55"]
}

test "a junior isn't merged with other juniors, or directly with his senior" {
  authors: [Str; 4] = ["John Smith Jr.", "John S. Miller Jr.", "John Smith Sr.", "John Smith"]
  expect merges_among(authors) == ["#1 #4 45", "#3 #4 45"]
  expect merges_among(authors[..3]).is_empty()
}

test "two suffixes count together, in either order" {
  expect merges_among(["Al Roy Jr. III", "Al Roy III Jr."]) == ["#1 #2 55"]
  expect merges_among(["Al Roy Jr. III", "Al Roy"]) == ["#1 #2 45"]
  expect merges_among(["Al Roy Jr. III", "Al Roy Jr."]).is_empty()
}

test "a coauthor's suffix is part of the name, and a closing et al. isn't" {
  expect score("Wei Chen,Al Roy et al.,Alder,2000", "Wei Chen,Al Roy,Tarn,2000") == 55
  expect score("Wei Chen,Al Roy Jr.,Alder,2000", "Wei Chen,Al Roy,Tarn,2000") is none
  expect score("Wei Chen,Al Roy Jr.,,", "Wei Chen,\"Roy, Al, JR\",,") == 45
  expect score("Wei Chen,Al Roy Jr.,,", "Wei Chen,Al Roy Sr.,,") is none
}

// Each row has ways to type one suffix, and the first is for a name that has none.
const suffix_typings: List<List<Text>> = [
  [""],
  ["Jr", "Jr.", "JR"],
  ["Sr", "sr."],
  ["II", "II."],
  ["III", "iii"],
  ["IV", "IV."],
]

const et_als: List<Text> = ["", " et al.", ", et al.", ",et al", " ET. AL."]

// The choices that make one way to write a name.
data Signature { suffix: u8, typing: u8, order: u8, et_al: u8 }

fn Signature.row(self) -> Size { @suffix % suffix_typings.size }

fn Signature.write(self, given: Str, surname: Str) -> Text {
  suffix = suffix_typings[@row()][@typing % suffix_typings[@row()].size]
  comma = if suffix.is_empty() { "" } else { "," }
  orders = [
    "{given} {surname} {suffix}",
    "{given} {surname}{comma} {suffix}",
    "{surname}, {given} {suffix}",
    "{surname}, {given}{comma}{suffix}",
    "{surname} {suffix}, {given}",
  ]
  "\"{orders[@order % orders.size]}{et_als[@et_al % et_als.size]}\""
}

test "two names score by their suffixes, however each is written" (a: Signature, b: Signature) {
  (first, second) = (a.write("Wei-Ming", "Chen"), b.write(each("Wei-Ming", "Weiming"), "Chen"))
  is_same = a.row() == b.row()
  one_has_none = a.row() == 0 or b.row() == 0
  as_authors: Int? = if is_same { 55 } else if one_has_none { 45 } else { none }
  expect score("{first},,Alder,2000", "{second},,Alder,2000") == as_authors
  expect score("Al Roy,{first},Alder,", "Al Roy,{second},Alder,") == if is_same { 65 } else { 45 }

  // A coauthor earns points only if the suffixes show that it isn't the author.
  record = "{first},{second},Alder,"
  expect score(record, record) == if is_same or one_has_none { 45 } else { 65 }
}

test "no suffixes or et al. link two surnames, however many close the names" (choices: List<u8>) {
  endings = [" Jr.", ", Jr", " Sr", " II", ", III", " IV.", " et al.", ", et al."]
  ending = choices.first_items(4).map(choice => endings[choice % endings.size]).join("")
  rest = "Al Roy,Alder,2000"
  expect score("\"John Smith{ending}\",{rest}", "\"John S. Miller{ending}\",{rest}") is none
}

test "namesakes aren't linked by their own name as a pasted author list has it" {
  own = each(
    "and Chen, W.",
    "& Wei Chen",
    "Wei Chen*",
    "Wei Chen,",
    "and others",
    "Wei Chen [et al.]",
    "Wei Chen (et al.)",
  )
  expect score("Wei Chen,\"{own}\",Skerry Lab,1990", "Wei Chen,\"{own}\",Kestrel Tech,1990") is none
}

test "a name counts as itself after an and, or before a footnote's sign" {
  expect score("Wei Chen,Al Roy; and Bo Li,Skerry Lab,1990", "Wei Chen,Bo Li†,Kestrel Tech,1990")
    == 55
  expect score("Wei Chen*,,Alder,", "Wei Chen,,Alder,") == 45
  expect score("\"And, Metin\",,Alder,", "Metin And,,Alder,") == 45
}

test "just one leading and is set aside, and no sign before a name's comma" {
  expect merges_among(["Wei Chen", "& Wei Chen* et al."]) == ["#1 #2 55"]
  expect merges_among(["Wei Chen", each("& and Wei Chen", "Chen*, Wei")]).is_empty()
}

// What an author list may have around a name. The signs may come before an "et al." or after it.
data Pasting { opening: u8, signs: List<u8>, et_al: u8, last_signs: List<u8> }

fn signs_from(choices: [u8]) -> Text {
  signs = [",", "*", "†", "‡", " "]
  choices.first_items(3).map(choice => signs[choice % signs.size]).join("")
}

fn Pasting.cell(self, name: Str) -> Text {
  openings = ["", "and ", "And  ", "AND\u{a0}", "& "]
  closings = et_als + [" (et al.)", " [et al.]", "(Et Al)", ", [ et. al. ].", " (et al.) et al."]
  closing = signs_from(@signs) + closings[@et_al % closings.size] + signs_from(@last_signs)
  "\"{openings[@opening % openings.size]}{name}{closing}\""
}

// Some of these only look as if they begin with an "and", or end in an "et al."
const people: List<Text> = [
  "Wei Chen", "Chen, W.", "W. Chen", "Chen", "Wei Chen Jr.", "Wen Chen", "And, Metin", "Metin And",
  "Andy Chen", "Y. Chen", "Janet Al", "Bo Li (Leo)",
]

test "what an author list has around a name never changes a score" (
  a: Pasting,
  b: Pasting,
  choices: (u8, u8),
) {
  (first, second) = (people[choices.0 % people.size], people[choices.1 % people.size])
  records = each(("<,,Alder,", ">,,Alder,"), ("Al Roy,<,,", "Al Roy,>,,"), ("<,>,,", "<,>,,"))
  bare =
    [records.0, records.1].map(row => row.replace("<", "\"{first}\"").replace(">", "\"{second}\""))
  pasted =
    [records.0, records.1].map(row => row.replace("<", a.cell(first)).replace(">", b.cell(second)))
  expect score(pasted[0], pasted[1]) == score(bare[0], bare[1])
}

test "neither the author nor a placeholder earns a point, however it's pasted" (pasting: Pasting) {
  own = pasting.cell(each("Wei Chen", "Chen, W.", "W. Chen", "Chen", "Wei Chen Jr.", "others", "-"))
  expect score("Wei Chen,{own},Alder,", "Wei Chen,{own},Alder,") == 25 + 20
}
