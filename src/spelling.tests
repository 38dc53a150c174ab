import ./helpers { merges_among, score }

test "institutions are compared without case or spacing, but with their accents" {
  expect score("Wei Chen,,École Alder,", "Wei Chen,, E\u{301}COLE \u{a0}alder,") == 45
  expect score("Wei Chen,,École Alder,", "Wei Chen,,{each("Ecole Alder", "École", "")},") is none
}

test "a typeset hyphen or apostrophe, or a Turkish capital, doesn't make another person" {
  (a, b) = each(
    ("Wei-Ming Chen", "Wei\u{2010}Ming Chen"),
    ("Jo O'Neil", "Jo O’Neil"),
    ("Ali Yılmaz", "ALİ YILMAZ"),
  )
  expect score("{a},,Alder,", "{b},,Alder,") == 25 + 20
}

test "an accent isn't an apostrophe" {
  expect merges_among(["Jo O'Neil", each("Jo O´Neil", "Jo O`Neil")]).is_empty()
}

// Each row has ways to type one thing.
const typings: List<List<Text>> = [
  ["a", "A", "a\u{200b}", "\u{ad}a", "a\u{feff}"],
  ["é", "É", "e\u{301}", "E\u{200b}\u{301}"],
  ["i", "I", "İ", "ı", "I\u{307}"],
  ["ss", "SS", "ß"],
  ["-", "\u{2010}", "\u{2011}", "–", "—"],
  ["'", "’", "‘", "ʼ"],
  [" ", "  ", "\u{a0}", "\u{2009}"],
]

test "how a record was typed never changes its score" (pieces: List<(u8, u8)>) {
  var plain = "", typed = ""
  for (row, way) in pieces.first_items(8) {
    ways = typings[row % typings.size]
    plain.add(ways[0])
    typed.add(ways[way % ways.size])
  }

  record = "Jo_n Ro_yce,Bo_b Le_wis,Al_der,"
  expect score(record.replace("_", plain), record.replace("_", typed)) == 25 + 20 + 20
}

test "namesakes aren't linked by N/A, a dash or et al." {
  expect score("Wei Chen,,N/A,1950", "Wei Chen,,N/A,2020") is none
  expect score("Wei Chen,-,Alder,1950", "Wei Chen,-,Tarn,2020") is none
  expect score("Wei Chen,Al Roy; et al.,Alder,1950", "Wei Chen,Bo Li; et al.,Tarn,2020") is none
}
