// A slow, plain model of the merges, written from README.md. It scores sketches of papers by
// itself, and calls none of the program's code, so that a slip there can't change it too.
import ./history { Mark }
import ./links { Link }

// There are few choices for each field, so that chains and ties are common.
type Choice = Int where 0 <= it <= 3
type WideChoice = Int where 0 <= it <= 5

pub data Sketch { name: WideChoice, coauthors: [Bool; 5], institution: Choice, year: WideChoice }

const names = ["W. Chen", "Wei Chen", "Wen Chen", "W. Roy", "Wei Chen Jr.", "Wei Chen Sr. et al."]
const people = ["Al Roy", "Bo Li", "Cy Ng", "Di Fox", "Wen Chen"]
const institutions = ["Alder", "Alder", "Tarn", ""]
const years: [Int?; 6] = [2000, 2003, 2006, 2009, 2012, none]

// The points for each two of `names`, or 0 if they conflict.
const name_points = [
  [15, 15, 15, 0, 15, 15],
  [15, 25, 0, 0, 15, 15],
  [15, 0, 25, 0, 0, 0],
  [0, 0, 0, 15, 0, 0],
  [15, 15, 0, 0, 25, 0],
  [15, 15, 0, 0, 0, 25],
]

// A coauthor who could be the paper's own author is ignored.
fn Sketch.has_coauthor(self, at: Size) -> Bool {
  @coauthors[at] and not (people[at] == "Wen Chen" and names[@name] is "W. Chen" | "Wen Chen")
}

// From one to ten papers.
pub type Library { pub readonly sketches: List<Sketch> }

pub fn Library.new(drawn: [Sketch]) -> Library {
  first = Sketch { name: 0, coauthors: [true, false, false, false, false], institution: 0, year: 0 }
  Library { sketches: [first] + drawn.first_items(9) }
}

pub fn Library.size(self) -> Size { @sketches.size }

pub fn Library.csv(self) -> Text {
  var text = "name,coauthors,institution,year\n"
  for sketch in @sketches {
    text.add("{names[sketch.name]},")
    for at, person in people {
      if sketch.coauthors[at] { text.add("{person};") }
    }

    year = if years[sketch.year] is some(known) { "{known}" } else { "" }
    text.add(",{institutions[sketch.institution]},{year}\n")
  }

  text
}

fn score(a: Sketch, b: Sketch) -> Int? {
  var points = name_points[a.name][b.name]
  if points == 0 { return none }
  for at in 0..people.size {
    if a.has_coauthor(at) and b.has_coauthor(at) { points += 20 }
  }

  institution = institutions[a.institution]
  if institution != "" and institution == institutions[b.institution] { points += 20 }
  if years[a.year] is some(x) and years[b.year] is some(y) { points += max(10 - (x - y).abs(), 0) }
  if points >= 40 { points } else { none }
}

fn rank(link: Link) -> (Int, Int, Int) { (-link.score, link.b, link.a) }

fn Library.best_link(self, first: [Size], second: [Size]) -> Link? {
  var between = List<Link>()
  for x in first {
    for y in second {
      points = score(@sketches[x], @sketches[y]) else continue
      between.push(Link { a: min(x, y), b: max(x, y), score: points })
    }
  }

  between.min_by(link => rank(link))
}

// Two groups that could be merged, and the two papers that say so.
type Candidate { link: Link, first: Size, second: Size }

// Compares every two groups afresh, and returns the permitted merges with the best one first.
fn Library.candidates(self, marks: [Mark], groups: [List<Size>]) -> List<Candidate> {
  var found = List<Candidate>()
  for second in 0..groups.size {
    for first in 0..second {
      both = groups[first] + groups[second]
      if marks.any(mark => both.has(mark.a) and both.has(mark.b)) { continue }
      link = @best_link(groups[first], groups[second]) else continue
      found.push(Candidate { link, first, second })
    }
  }

  found.sorted_by(candidate => rank(candidate.link))
}

// The groups after a merge, and that merge's link and runner-up. The first step has no merge.
pub data Step { groups: List<List<Size>>, link: Link? = none, runner_up: Link? = none }

pub fn Library.steps(self, marks: [Mark]) -> List<Step> {
  var groups: List<List<Size>> = List.filled_by(@size(), paper => [paper])
  var steps: List<Step> = [Step { groups }]
  loop {
    ranking = @candidates(marks, groups)
    best = ranking.first() else return steps
    absorbed = groups.remove(best.second)
    groups[best.first] = (groups[best.first] + absorbed).sorted()
    steps.push(Step { groups, link: best.link, runner_up: ranking.get(1)?.link })
  }
}

pub fn Library.final_groups(self, marks: [Mark]) -> List<List<Size>> {
  @steps(marks).last()?.groups else panic("there's always a first step")
}

pub fn Step.group_of(self, paper: Size) -> List<Size> {
  @groups.first_where(group => group.has(paper)) else panic("every paper is in a group")
}

pub fn Library.blocked_link(self, step: Step, mark: Mark) -> Link? {
  @best_link(step.group_of(mark.a), step.group_of(mark.b))
}

// Up to four marks, on any of the papers.
pub fn Library.marks_from(self, pairs: [(u8, u8)]) -> List<Mark> {
  pairs.first_items(4).filter_map(((x, y)) => {
    (a, b) = (Int(x) % @size(), Int(y) % @size())
    if a == b { none } else { Mark { a: min(a, b), b: max(a, b) } }
  })
}
