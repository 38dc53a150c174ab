import ./chain
import ./helpers { history_of }
import ./marks { Verdict }
import ./model { Library, Sketch }
import ./papers
import ./questions

fn History.final_profiles(self) -> List<List<Size>> { @profiles_at(@merges.size) }

fn one_group_each(count: Size) -> List<List<Size>> { List.filled_by(count, paper => [paper]) }

test "every paper starts in a profile of its own" {
  expect history_of(papers.sample).profiles_at(0) == one_group_each(16)
}

test "the sample fuses Wei Chen and Wen Chen" {
  expect history_of(papers.sample).final_profiles()
    == [[0, 1, 2, 4, 5, 6, 9, 10, 12, 13], [3, 8, 15], [7, 11], [14]]
}

test "a mark parts them, though its papers have no link of their own" {
  expect history_of(papers.sample, [Mark { a: 0, b: 1, verdict: :different }]).final_profiles()
    == [[0, 2, 5, 10, 13], [1, 4, 6, 9, 12], [3, 8, 15], [7, 11], [14]]
}

test "every step matches the plain model" (sketches: List<Sketch>, pairs: List<(u8, u8, Verdict)>) {
  library = Library(sketches)
  marks = library.marks_from(pairs)
  history = history_of(library.csv(), marks)
  steps = library.steps(marks)
  expect history.merges.size == steps.size - 1
  for step, expected in steps {
    expect history.profiles_at(step) == expected.groups
    if step > 0 { expect history.merges[step - 1].link == expected.link }
    passed_over = questions.passed_over(history, step)
    expect passed_over.runner_up == expected.runner_up
    expect passed_over.blocked_links == marks.map(mark => library.blocked_link(expected, mark))
  }
}

test "marks are refused just when same-person marks alone join a pair that's marked as different" (
  sketches: List<Sketch>,
  pairs: List<(u8, u8, Verdict)>,
) {
  library = Library(sketches)
  marks = library.any_marks_from(pairs)
  history = history_of(library.csv(), marks) catch Clash(clash) {
    expect model.clashes(marks).has(clash.apart)
    return
  }

  expect model.clashes(marks).is_empty()
  for mark in marks {
    expect history.final_profiles().any(profile => profile.has(mark.a) and profile.has(mark.b))
      == (mark.verdict == :same)
  }
}

test "a chain's weakest link is the merge that joined its ends" (
  sketches: List<Sketch>,
  pairs: List<(u8, u8, Verdict)>,
) {
  library = Library(sketches)
  history = history_of(library.csv(), library.marks_from(pairs))
  for from in 0..library.size() {
    for to in 0..library.size() {
      if from != to { check_chain(history, from, to) }
    }
  }
}

fn check_chain(history: History, from: Size, to: Size) {
  hops = chain.between(history, from, to)
  joined = questions.joining_step(history, from, to)
  for step in 0..=history.merges.size {
    is_together = history.profiles_at(step).any(profile => profile.has(from) and profile.has(to))
    expect is_together == (joined is some(first) and first <= step)
  }

  expect hops.map(hop => hop.step).max() == joined
  step = joined else return
  var reached = from
  for hop in hops {
    link = history.merges[hop.step - 1].link
    expect (link.a, link.b) == (min(reached, hop.paper), max(reached, hop.paper))
    if link.score is some(score) {
      expect history.merges[step - 1].link.score is some(weakest) and score >= weakest
    }

    reached = hop.paper
  }

  expect reached == to
}
