// What the screen asks of a history: which merge joined two papers, and what a step passed over.
import ./barriers { Barriers, are_barriers_of }
import ./grouping { runs_between }
import ./history { History }
import ./links { Link }
import ./rules {
  MergeLink, are_together, is_assignment, is_at_least, is_marked_in, is_rival, is_scored_in, marked,
  profile_after, scored, spans,
}

// Returns the step whose merge put two different papers in one profile, or none if none does.
pub fn joining_step(history: History, a: Size, b: Size) -> Size? {
  require a != b
  claim if result is some(step) { 1 <= step <= history.merges.size }
  claim every step in 0..=history.merges.size {
    are_together(history.merges[..step], a, b) == (result is some(joined) and joined <= step)
  }

  var profile_a = a, profile_b = b
  for at, merge in history.merges {
    invariant profile_a == profile_after(history.merges[..at], a)
    invariant profile_b == profile_after(history.merges[..at], b)

    if profile_a == merge.absorbed { profile_a = merge.kept }
    if profile_b == merge.absorbed { profile_b = merge.kept }
    if profile_a == profile_b { return at + 1 }
  }

  none
}

// The links that weren't merged at one step.
pub data PassedOver {
  runner_up: MergeLink?,       // which is none at step 0
  blocked_links: List<Link?>,  // one for each mark
}

pub fn passed_over(history: History, step: Size) -> PassedOver {
  require step <= history.merges.size
  claim if step == 0 {
    result.runner_up is none
  } else {
    is_runner_up(history, step, result.runner_up)
  }

  claim are_blocked_links(history, step, result.blocked_links)

  // The claims on the scene call this, and would otherwise have to assume that it returns.
  claim never panics
  claim terminates

  // The barriers take long to build from many marks, so both answers share them.
  var profile_of = history.assignment_at(max(step - 1, 0))
  var barriers = Barriers.of(history.marks, profile_of)
  var second: MergeLink? = none
  if step > 0 {
    second = runner_up(history, step, profile_of, barriers)
    merge = history.merges[step - 1]
    barriers.merge(merge.kept, merge.absorbed)
    profile_of = history.assignment_at(step)
  }

  PassedOver {
    runner_up: second,
    blocked_links: blocked_links(history, step, profile_of, barriers),
  }
}

// These are the profiles and the barriers at this step.
spec fn are_at(history: History, step: Size, profile_of: [Size], barriers: Barriers) -> Bool {
  step <= history.merges.size
    and profile_of.size == history.links.paper_count
    and is_assignment(history.merges[..step], profile_of)
    and are_barriers_of(barriers, history.marks, profile_of)
}

// `answer` is the link behind the best other merge that was permitted when this step's was made.
spec fn is_runner_up(history: History, step: Size, answer: MergeLink?) -> Bool {
  (marks, links) = (history.marks, history.links.ranked)
  (earlier, winner) = (history.merges[..step - 1], history.merges[step - 1].link)
  (if answer is some(second) {
    (is_marked_in(marks, second) or is_scored_in(links, second))
      and is_rival(marks, earlier, winner, second)
  })
    and (every at, mark in marks {
      if mark.verdict == :same and is_rival(marks, earlier, winner, marked(mark)) {
        answer is some(second) and is_marked_in(marks[..at + 1], second)
      }
    })
    and every link in links {
      if is_rival(marks, earlier, winner, scored(link)) {
        answer is some(second) and is_at_least(second, link.score)
      }
    }
}

fn runner_up(history: History, step: Size, profile_of: [Size], barriers: Barriers) -> MergeLink? {
  proved require 1 <= step <= history.merges.size
    and are_at(history, step - 1, profile_of, barriers)
  claim is_runner_up(history, step, result)

  (links, winner) = (history.links.ranked, history.merges[step - 1].link)
  for mark in history.marks {
    if mark.verdict == :same and rivals(barriers, profile_of, winner, marked(mark)) {
      return marked(mark)
    }
  }

  scored(try links.first_where(link => rivals(barriers, profile_of, winner, scored(link))))
}

fn rivals(barriers: Barriers, profile_of: [Size], winner: MergeLink, link: MergeLink) -> Bool {
  barriers.permits(profile_of, link) and not runs_between(profile_of, link, winner.a, winner.b)
}

// `answers` has for each mark the strongest link that it rules out at this step, if there is one.
spec fn are_blocked_links(history: History, step: Size, answers: [Link?]) -> Bool {
  (marks, links, merges) = (history.marks, history.links.ranked, history.merges[..step])
  answers.size == marks.size
    and (every at, mark in marks {
      if answers[at] is some(blocked) {
        mark.verdict == :different
          and links.has(blocked)
          and spans(merges, scored(blocked), mark.a, mark.b)
      }
    })
    and every at, mark in marks {
      every link in links {
        if mark.verdict == :different and spans(merges, scored(link), mark.a, mark.b) {
          answers[at] is some(blocked) and link.score <= blocked.score
        }
      }
    }
}

fn blocked_links(
  history: History,
  step: Size,
  profile_of: [Size],
  barriers: Barriers,
) -> List<Link?> {
  proved require are_at(history, step, profile_of, barriers)
  claim are_blocked_links(history, step, result)

  // This runs at every step, so more marks mustn't mean more passes over the links.
  strongest = barriers.strongest_links(profile_of, history.links.value)
  history.marks.map(mark => match mark.verdict {
    :same => none
    :different => strongest.get((profile_of[mark.a], profile_of[mark.b]))
  })
}
