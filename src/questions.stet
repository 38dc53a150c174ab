// What the screen asks of a history: what came second, what joined two papers, and what the marks
// ruled out.
import ./barriers { Barriers }
import ./grouping { runs_between }
import ./history { History }
import ./links { Link }
import ./marks { Mark }
import ./rules {
  MergeLink, are_together, is_at_least, is_marked_in, is_rival, is_scored_in, marked, profile_after,
  scored, spans,
}

// Returns the link behind the best other merge that was permitted when this step's was made.
pub fn runner_up(history: History, step: Size) -> MergeLink? {
  require 1 <= step <= history.merges.size
  spec earlier = history.merges[..step - 1]
  spec winner = history.merges[step - 1].link
  claim if result is some(second) {
    (is_marked_in(history.marks, second) or is_scored_in(history.links.ranked, second))
      and is_rival(history.marks, earlier, winner, second)
  }

  claim every at, mark in history.marks {
    if mark.verdict == :same and is_rival(history.marks, earlier, winner, marked(mark)) {
      result is some(second) and is_marked_in(history.marks[..at + 1], second)
    }
  }

  claim every link in history.links.ranked {
    if is_rival(history.marks, earlier, winner, scored(link)) {
      result is some(second) and is_at_least(second, link.score)
    }
  }

  profile_of = history.assignment_at(step - 1)
  barriers = Barriers.of(history.marks, profile_of)
  chosen = history.merges[step - 1].link
  for mark in history.marks {
    if mark.verdict == :same and rivals(barriers, profile_of, chosen, marked(mark)) {
      return marked(mark)
    }
  }

  scored(
    try history.links.ranked.first_where(link => rivals(barriers, profile_of, chosen, scored(link)))
  )
}

fn rivals(barriers: Barriers, profile_of: [Size], winner: MergeLink, link: MergeLink) -> Bool {
  barriers.permits(profile_of, link) and not runs_between(profile_of, link, winner.a, winner.b)
}

// Returns the step whose merge put two different papers in one profile, or none if none does.
pub fn joining_step(history: History, a: Size, b: Size) -> Size? {
  require a != b
  claim if result is some(step) { 1 <= step <= history.merges.size }
  claim every step in 0..=history.merges.size {
    are_together(history.merges[..step], a, b) == (result is some(joined) and joined <= step)
  }

  var profile_a = a, profile_b = b
  for at, merge in history.merges {
    invariant profile_a == profile_after(history.merges[..at], a)
    invariant profile_b == profile_after(history.merges[..at], b)

    if profile_a == merge.absorbed { profile_a = merge.kept }
    if profile_b == merge.absorbed { profile_b = merge.kept }
    if profile_a == profile_b { return at + 1 }
  }

  none
}

// Returns for each mark the strongest link that it rules out at this step, if there is one.
pub fn blocked_links(history: History, step: Size) -> List<Link?> {
  require step <= history.merges.size
  claim result.size == history.marks.size
  claim every at, mark in history.marks {
    if result[at] is some(blocked) {
      mark.verdict == :different
        and history.links.ranked.has(blocked)
        and spans(history.merges[..step], scored(blocked), mark.a, mark.b)
    }
  }

  claim every at, mark in history.marks {
    every link in history.links.ranked {
      if mark.verdict == :different
          and spans(history.merges[..step], scored(link), mark.a, mark.b) {
        result[at] is some(blocked) and link.score <= blocked.score
      }
    }
  }

  // This runs at every step, so more marks mustn't mean more passes over the links.
  profile_of = history.assignment_at(step)
  is_marked = marked_profiles(history.marks, profile_of)

  // The first link between two profiles is their strongest.
  var strongest = Map<(Size, Size), Link>()
  for at, link in history.links.ranked {
    invariant every done in 0..at {
      seen = history.links.ranked[done]
      ends = profile_pair(profile_of, seen.a, seen.b)
      if ends.0 != ends.1 and is_marked[ends.0] and is_marked[ends.1] {
        strongest.get(ends) is some(found) and seen.score <= found.score
      }
    }

    invariant every ends, found in strongest {
      history.links.ranked.has(found) and ends == profile_pair(profile_of, found.a, found.b)
    }

    invariant every _, found in strongest {
      every later in at..history.links.ranked.size {
        history.links.ranked[later].score <= found.score
      }
    }

    pair = profile_pair(profile_of, link.a, link.b)
    if pair.0 != pair.1 and is_marked[pair.0] and is_marked[pair.1] and not strongest.has(pair) {
      strongest[pair] = link
    }
  }

  history.marks.map(mark => match mark.verdict {
    :same => none
    :different => strongest.get(profile_pair(profile_of, mark.a, mark.b))
  })
}

// Returns for each profile whether it holds a marked paper.
fn marked_profiles(marks: [Mark], profile_of: [Size]) -> List<Bool> {
  claim flags_marked(result, marks, profile_of)

  var is_marked = List.filled(profile_of.size, false)
  for mark in marks {
    is_marked[profile_of[mark.a]] = true
    is_marked[profile_of[mark.b]] = true
  }

  is_marked
}

spec fn flags_marked(is_marked: [Bool], marks: [Mark], profile_of: [Size]) -> Bool {
  is_marked.size == profile_of.size and every mark in marks {
    mark.b < profile_of.size
      and is_marked.get(profile_of[mark.a]) == true
      and is_marked.get(profile_of[mark.b]) == true
  }
}

// The profiles of two papers, the earlier one first.
fn profile_pair(profile_of: [Size], a: Size, b: Size) -> (Size, Size) {
  (min(profile_of[a], profile_of[b]), max(profile_of[a], profile_of[b]))
}
