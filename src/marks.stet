// What the curator says about two papers.

pub table Verdict | people: Str {
  same            | "the same person"
  different       | "different people"
}

// The curator's word that two papers are by the same person, or by different people.
pub data Mark { a: Size, b: Size, verdict: Verdict } where a < b

// The marks once this one has been added as the latest, or taken away if it was there.
pub spec fn toggled(marks: [Mark], mark: Mark) -> [Mark] {
  if marks.has(mark) { marks.filter(other => other != mark) } else { marks + [mark] }
}

pub proof fn toggling_repeats_no_mark(marks: [Mark], mark: Mark) {
  require every other in marks { marks.count_of(other) == 1 }
  claim every other in toggled(marks, mark) { toggled(marks, mark).count_of(other) == 1 }
}

// Same-person marks alone would join the two papers that `apart` marks as different.
pub data Clash { apart: Mark }
