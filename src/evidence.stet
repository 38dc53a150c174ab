// What two papers have in common, and how many points that's worth.
import ./cell { Cell }
import ./names { Agreement }
import ./papers { Paper }

// Two papers are linked if they score this much. A name and a year together fall short of it.
pub const threshold = 40

const points_per_coauthor = 20
const points_for_institution = 20
const points_for_same_year = 10

pub data Evidence {
  name: Agreement,
  shared_coauthors: Size,
  is_same_institution: Bool,
  years_apart: papers.Year?,
}

pub fn between(a: Paper, b: Paper) -> Evidence {
  Evidence {
    name: names.agreement(a.author, b.author),
    shared_coauthors: a.coauthors.count((key, _) => b.coauthors.has(key)),
    is_same_institution: a.institution is some(x) and b.institution is some(y) and x.key == y.key,
    years_apart: if a.year is some(x) and b.year is some(y) { (x - y).abs() } else { none },
  }
}

// Returns the names that `between` counts, as the first paper has them.
pub fn shared_coauthors(a: Paper, b: Paper) -> List<Cell> {
  a.coauthors.filter((key, _) => b.coauthors.has(key)).values()
}

pub fn Evidence.name_points(self) -> Int {
  match @name {
    :same => 25
    :compatible => 15
    :conflicting => 0
  }
}

pub fn Evidence.coauthor_points(self) -> Int { @shared_coauthors * points_per_coauthor }

pub fn Evidence.institution_points(self) -> Int {
  if @is_same_institution { points_for_institution } else { 0 }
}

pub fn Evidence.year_points(self) -> Int {
  if @years_apart is some(years) { max(points_for_same_year - years, 0) } else { 0 }
}

pub fn Evidence.score(self) -> Int {
  @name_points() + @coauthor_points() + @institution_points() + @year_points()
}

// Returns the score of the link between two papers, or none if they aren't linked.
pub fn link_score(a: Paper, b: Paper) -> Int? {
  // Papers are linked just when their names don't conflict and they have the points.
  claim (result is not none)
    == (names.agreement(a.author, b.author) != :conflicting and points_by_table(a, b) >= 40)
  claim if result is some(score) { score == points_by_table(a, b) }

  // The evidence that's shown adds up to the score.
  claim if result is some(score) { score >= threshold and score == between(a, b).score() }

  // Different surnames are never linked, and sharing a name is never enough.
  claim if result is not none { a.author.surname == b.author.surname }
  claim if result is not none { coauthors_in_common(a, b) >= 1 or share_institution(a, b) }

  found = between(a, b)
  if found.name == :conflicting or found.score() < threshold { none } else { found.score() }
}

// The table in README.md. It uses none of the constants or helpers above, so that a slip in one of
// those can't change it too.
spec fn points_by_table(a: Paper, b: Paper) -> Int {
  for_name = if names.agreement(a.author, b.author) == :same { 25 } else { 15 }
  for_institution = if share_institution(a, b) { 20 } else { 0 }
  for_year = if a.year is some(x) and b.year is some(y) {
    max(10 - max(x - y, y - x), 0)
  } else {
    0
  }

  for_name + 20 * coauthors_in_common(a, b) + for_institution + for_year
}

spec fn coauthors_in_common(a: Paper, b: Paper) -> Int {
  a.coauthors.entry_list().count(entry => b.coauthors.has(entry.key))
}

spec fn share_institution(a: Paper, b: Paper) -> Bool {
  a.institution is some(x) and b.institution is some(y) and x.key == y.key
}
