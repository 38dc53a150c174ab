// A slow, plain model of the merges, written from README.md. It scores sketches of papers by
// itself, and calls none of the program's code, so that a slip there can't change it too.
import ./links { Link }
import ./marks { Mark, Verdict }
import ./rules { MergeLink }

// There are few choices for each field, so that chains and ties are common.
type Choice = Int where 0 <= it <= 3
type WideChoice = Int where 0 <= it <= 5

pub data Sketch { name: WideChoice, coauthors: [Bool; 5], institution: Choice, year: WideChoice }

const names = ["W. Chen", "Wei Chen", "Wen Chen", "W. Roy", "Wei Chen Jr.", "Wei Chen Sr. et al."]
const people = ["Al Roy", "Bo Li", "Cy Ng", "Di Fox", "Wen Chen"]
const institutions = ["Alder", "Alder", "Tarn", ""]
const years: [Int?; 6] = [2000, 2003, 2006, 2009, 2012, none]

// The points for each two of `names`, or 0 if they conflict.
const name_points = [
  [15, 15, 15, 0, 15, 15],
  [15, 25, 0, 0, 15, 15],
  [15, 0, 25, 0, 0, 0],
  [0, 0, 0, 15, 0, 0],
  [15, 15, 0, 0, 25, 0],
  [15, 15, 0, 0, 0, 25],
]

// A coauthor who could be the paper's own author is ignored.
fn Sketch.has_coauthor(self, at: Size) -> Bool {
  @coauthors[at] and not (people[at] == "Wen Chen" and names[@name] is "W. Chen" | "Wen Chen")
}

// From one to ten papers.
pub type Library { pub readonly sketches: List<Sketch> }

pub fn Library.new(drawn: [Sketch]) -> Library {
  first = Sketch { name: 0, coauthors: [true, false, false, false, false], institution: 0, year: 0 }
  Library { sketches: [first] + drawn.first_items(9) }
}

pub fn Library.size(self) -> Size { @sketches.size }

pub fn Library.csv(self) -> Text {
  var text = "name,coauthors,institution,year\n"
  for sketch in @sketches {
    text.add("{names[sketch.name]},")
    for at, person in people {
      if sketch.coauthors[at] { text.add("{person};") }
    }

    year = if years[sketch.year] is some(known) { "{known}" } else { "" }
    text.add(",{institutions[sketch.institution]},{year}\n")
  }

  text
}

fn score(a: Sketch, b: Sketch) -> Int? {
  var points = name_points[a.name][b.name]
  if points == 0 { return none }
  for at in 0..people.size {
    if a.has_coauthor(at) and b.has_coauthor(at) { points += 20 }
  }

  institution = institutions[a.institution]
  if institution != "" and institution == institutions[b.institution] { points += 20 }
  if years[a.year] is some(x) and years[b.year] is some(y) { points += max(10 - (x - y).abs(), 0) }
  if points >= 40 { points } else { none }
}

fn rank(link: Link) -> (Int, Int, Int) { (-link.score, link.b, link.a) }

fn Library.best_link(self, first: [Size], second: [Size]) -> Link? {
  var between = List<Link>()
  for x in first {
    for y in second {
      points = score(@sketches[x], @sketches[y]) else continue
      between.push(Link { a: min(x, y), b: max(x, y), score: points })
    }
  }

  between.min_by(link => rank(link))
}

// Two groups that could be merged, and the two papers that say so. The best has the oldest mark,
// and one with no mark comes after them all, by its rank.
type Candidate { link: MergeLink, first: Size, second: Size, mark_at: Size, rank: (Int, Int, Int) }

// Compares every two groups afresh, and returns the permitted merges with the best one first.
fn Library.candidates(self, marks: [Mark], groups: [List<Size>]) -> List<Candidate> {
  var found = List<Candidate>()
  for second in 0..groups.size {
    for first in 0..second {
      both = groups[first] + groups[second]
      if marks.any(mark => mark.verdict == :different and holds(both, mark)) { continue }
      oldest = marks.find_where(mark => {
        holds(both, mark) and not holds(groups[first], mark) and not holds(groups[second], mark)
      })

      if oldest is some(mark_at) {
        link = MergeLink { a: marks[mark_at].a, b: marks[mark_at].b, score: none }
        found.push(Candidate { link, first, second, mark_at, rank: (0, 0, 0) })
      } else if @best_link(groups[first], groups[second]) is some(best) {
        link = MergeLink { a: best.a, b: best.b, score: best.score }
        found.push(Candidate { link, first, second, mark_at: marks.size, rank: rank(best) })
      }
    }
  }

  found.sorted_by(candidate => (candidate.mark_at, candidate.rank))
}

fn holds(group: [Size], mark: Mark) -> Bool { group.has(mark.a) and group.has(mark.b) }

// The marks of different people whose papers are joined by same-person marks alone.
pub fn clashes(marks: [Mark]) -> List<Mark> {
  marks.filter(mark => mark.verdict == :different and same_person(marks, mark.a).has(mark.b))
}

fn same_person(marks: [Mark], paper: Size) -> Set<Size> {
  var reached = Set.of([paper])
  for _ in marks {
    for mark in marks {
      if mark.verdict == :same and (reached.has(mark.a) or reached.has(mark.b)) {
        reached.extend([mark.a, mark.b])
      }
    }
  }

  reached
}

// The groups after a merge, and that merge's link and runner-up. The first step has no merge.
pub data Step { groups: List<List<Size>>, link: MergeLink? = none, runner_up: MergeLink? = none }

pub fn Library.steps(self, marks: [Mark]) -> List<Step> {
  var groups: List<List<Size>> = List.filled_by(@size(), paper => [paper])
  var steps: List<Step> = [Step { groups }]
  loop {
    ranking = @candidates(marks, groups)
    best = ranking.first() else return steps
    absorbed = groups.remove(best.second)
    groups[best.first] = (groups[best.first] + absorbed).sorted()
    steps.push(Step { groups, link: best.link, runner_up: ranking.get(1)?.link })
  }
}

pub fn Library.final_groups(self, marks: [Mark]) -> List<List<Size>> {
  @steps(marks).last()?.groups else panic("there's always a first step")
}

pub fn Step.group_of(self, paper: Size) -> List<Size> {
  @groups.first_where(group => group.has(paper)) else panic("every paper is in a group")
}

pub fn Library.blocked_link(self, step: Step, mark: Mark) -> Link? {
  if mark.verdict == :same { return none }
  @best_link(step.group_of(mark.a), step.group_of(mark.b))
}

// Up to eight marks, on any of the papers. They may clash.
pub fn Library.any_marks_from(self, pairs: [(u8, u8, Verdict)]) -> List<Mark> {
  pairs.first_items(8).filter_map(((x, y, verdict)) => {
    (a, b) = (Int(x) % @size(), Int(y) % @size())
    if a == b { none } else { Mark { a: min(a, b), b: max(a, b), verdict } }
  })
}

// The same, less each one that the earlier ones refuse.
pub fn Library.marks_from(self, pairs: [(u8, u8, Verdict)]) -> List<Mark> {
  var marks = List<Mark>()
  for mark in @any_marks_from(pairs) {
    if clashes(marks + [mark]).is_empty() { marks.push(mark) }
  }

  marks
}
