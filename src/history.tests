import ./chain
import ./evidence
import ./papers { Paper }

fn sample_history(marks: [Mark]) -> History {
  History(Frozen.of(Links.among(papers.read(papers.sample))), marks)
}

fn History.final_profiles(self) -> List<List<Size>> { @profiles_at(@merges.size) }

fn one_group_each(count: Size) -> List<List<Size>> { List.filled_by(count, paper => [paper]) }

test "every paper starts in a profile of its own" {
  expect sample_history([]).profiles_at(0) == one_group_each(16)
}

test "the sample fuses Wei Chen and Wen Chen" {
  expect sample_history([]).final_profiles()
    == [[0, 1, 2, 4, 5, 6, 9, 10, 12, 13], [3, 8, 15], [7, 11], [14]]
}

test "a mark parts them, though its papers have no link of their own" {
  expect sample_history([Mark { a: 0, b: 1 }]).final_profiles()
    == [[0, 2, 5, 10, 13], [1, 4, 6, 9, 12], [3, 8, 15], [7, 11], [14]]
}

// There are few choices for each field, so that chains and ties are common.
type Choice = Int where 0 <= it <= 3
type Sketch { name: Choice, coauthors: Choice, institution: Choice, year: Choice }

fn papers_from(sketches: [Sketch]) -> List<Paper> {
  var text = "name,coauthors,institution,year\nW. Chen,Al Roy,Alder,2000\n"
  for sketch in sketches.first_items(9) {
    name = ["W. Chen", "Wei Chen", "Wen Chen", "W. Roy"][sketch.name]
    coauthors = ["Al Roy", "Bo Li", "Al Roy; Bo Li", ""][sketch.coauthors]
    institution = ["Alder", "Alder", "Tarn", ""][sketch.institution]
    text.add("{name},{coauthors},{institution},{2000 + 3 * sketch.year}\n")
  }

  papers.read(text)
}

fn marks_from(pairs: [(u8, u8)], paper_count: Size) -> List<Mark> {
  pairs.first_items(4).filter_map(((x, y)) => {
    (a, b) = (Int(x) % paper_count, Int(y) % paper_count)
    if a == b { none } else { Mark { a: min(a, b), b: max(a, b) } }
  })
}

// The plain model: two groups that could be merged, and the two papers that say so.
type Candidate { link: Link, first: Size, second: Size }

// Compares every two groups afresh, and returns the permitted merges with the best one first.
fn candidates(records: [Paper], marks: [Mark], groups: [List<Size>]) -> List<Candidate> {
  var found = List<Candidate>()
  for second in 0..groups.size {
    for first in 0..second {
      both = groups[first] + groups[second]
      if marks.any(mark => both.has(mark.a) and both.has(mark.b)) { continue }
      var between = List<Link>()
      for x in groups[first] {
        for y in groups[second] {
          score = evidence.link_score(records[x], records[y]) else continue
          between.push(Link { a: min(x, y), b: max(x, y), score })
        }
      }

      link = between.min_by(link => (-link.score, link.b, link.a)) else continue
      found.push(Candidate { link, first, second })
    }
  }

  found.sorted_by(candidate => (-candidate.link.score, candidate.link.b, candidate.link.a))
}

test "every step matches the plain model" (sketches: List<Sketch>, pairs: List<(u8, u8)>) {
  records = papers_from(sketches)
  marks = marks_from(pairs, records.size)
  history = History(Frozen.of(Links.among(records)), marks)
  var groups = one_group_each(records.size)
  for step, merge in history.merges {
    expect history.profiles_at(step) == groups
    ranking = candidates(records, marks, groups)
    best = ranking[0]
    expect merge.link == best.link
    expect history.runner_up(step + 1) == ranking.get(1)?.link
    absorbed = groups.remove(best.second)
    groups[best.first] = (groups[best.first] + absorbed).sorted()
  }

  expect history.final_profiles() == groups
  expect candidates(records, marks, groups).is_empty()
}

test "a chain's weakest link is the merge that joined its ends" (
  sketches: List<Sketch>,
  pairs: List<(u8, u8)>,
) {
  records = papers_from(sketches)
  history = History(Frozen.of(Links.among(records)), marks_from(pairs, records.size))
  for from in 0..records.size {
    for to in 0..records.size {
      if from != to { check_chain(history, from, to) }
    }
  }
}

fn check_chain(history: History, from: Size, to: Size) {
  hops = chain.between(history, from, to)
  joined = history.joining_step(from, to)
  for step in 0..=history.merges.size {
    is_together = history.profiles_at(step).any(profile => profile.has(from) and profile.has(to))
    expect is_together == (joined is some(first) and first <= step)
  }

  expect hops.map(hop => hop.step).max() == joined
  step = joined else return
  var reached = from
  for hop in hops {
    link = history.merges[hop.step - 1].link
    expect (link.a, link.b) == (min(reached, hop.paper), max(reached, hop.paper))
    expect link.score >= history.merges[step - 1].link.score
    reached = hop.paper
  }

  expect reached == to
}
