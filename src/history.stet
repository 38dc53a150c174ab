// The merges that group papers into profiles, in the order that they're made.
//
// Step 0 has each paper in a profile of its own, and step n comes after the first n merges. A
// profile is known by its first paper.
import ./barriers { Barriers, are_barriers_of }
import ./grouping { Grouping, each_alone, runs_between }
import ./links { Link, Links }
import ./marks { Clash, Mark }
import ./rules {
  Merge, MergeLink, are_together, is_assignment, is_at_least, is_best, is_clash, is_marked_in,
  is_permitted, is_rival, is_scored_in, keeps_apart, keeps_together, marked, profile_after, scored,
  spans,
}

pub type History {
  pub readonly links: Frozen<Links>,
  pub readonly marks: List<Mark>,
  pub readonly merges: List<Merge>,
}
  claim every mark in @marks { mark.b < @links.paper_count }
  claim every merge in @merges { merge.kept < merge.absorbed < @links.paper_count }

  // Entries marked as different people are never together.
  claim every step in 0..=@merges.size { keeps_apart(@marks, @merges[..step]) }

  // Entries marked as the same person end up together.
  claim keeps_together(@marks, @merges)

  // The highest-ranking permitted merge always goes first, until none is left.
  claim every step, merge in @merges { is_best(@links.ranked, @marks, @merges[..step], merge) }
  claim every link in @links.ranked { not is_permitted(@marks, @merges, scored(link)) }

// Makes every merge that the marks call for or permit. Fails with a Clash if they can't all hold.
pub fn History.new(take links: Frozen<Links>, take marks: List<Mark>) -> History {
  require marks.all(mark => mark.b < links.paper_count)
  claim if succeeds { result.links == links and result.marks == marks }
  claim if fails Clash { apart } { is_clash(marks, apart) }

  var grouping = Grouping.by_marks(links.paper_count, marks)

  // Profiles only grow, so a link that's refused once stays refused, and one pass is enough.
  for at, link in links.ranked {
    // Every paper keeps a profile. Without this, the proof takes a long search.
    invariant grouping.profile_of.size == links.paper_count
    invariant every step in 0..=grouping.merges.size { keeps_apart(marks, grouping.merges[..step]) }
    invariant every done in 0..at {
      not is_permitted(marks, grouping.merges, scored(links.ranked[done]))
    }

    invariant are_barriers_of(grouping.barriers, marks, grouping.profile_of)

    if grouping.permits(scored(link)) { grouping.merge(scored(link)) }
  }

  History { links, marks, merges: grouping.merges }
}

// Returns each paper's profile at this step.
pub fn History.assignment_at(self, step: Size) -> List<Size> {
  require step <= @merges.size
  claim result.size == @links.paper_count
  claim is_assignment(@merges[..step], result)

  // Going backward, the profile that was kept already knows where it ends up.
  var ends_in = each_alone(@links.paper_count)
  for at in reverse 0..step {
    invariant every paper in 0..ends_in.size {
      now = profile_after(@merges[..at], paper)
      0 <= now < ends_in.size and ends_in[now] == profile_after(@merges[..step], paper)
    }

    merge = @merges[at]
    ends_in[merge.absorbed] = ends_in[merge.kept]
  }

  ends_in
}

// A profile is known by one of its own papers.
pub proof fn profile_is_a_member(history: History, step: Size) {
  require step <= history.merges.size
  claim every paper: Size {
    are_together(history.merges[..step], paper, profile_after(history.merges[..step], paper))
  }

  if step > 0 { profile_is_a_member(history, step - 1) }
}

// Returns the papers in each profile at this step, in the order of the file.
pub fn History.profiles_at(self, step: Size) -> List<List<Size>> {
  require step <= @merges.size

  // Each paper is listed exactly once.
  claim every paper in 0..@links.paper_count {
    result.sum(profile => profile.count(member => member == paper)) == 1
  }

  claim every paper in 0..@links.paper_count { result.any(profile => profile.has(paper)) }

  // A profile holds just the papers that the merges have put together.
  claim every profile in result {
    not profile.is_empty() and every a in profile {
      a < @links.paper_count and every b in 0..@links.paper_count {
        profile.has(b) == are_together(@merges[..step], a, b)
      }
    }
  }

  // No profile that's handed out holds two papers that are marked as different.
  claim every profile in result {
    every mark in @marks {
      if mark.verdict == :different { not (profile.has(mark.a) and profile.has(mark.b)) }
    }
  }

  var profiles = List.filled(@links.paper_count, List<Size>())
  profile_of = @assignment_at(step)
  for paper, profile in profile_of {
    invariant every index, members in profiles {
      every member in members { member < paper and profile_of[member] == index }
    }

    invariant every done in 0..paper { profiles[profile_of[done]].has(done) }
    invariant every counted in 0..profile_of.size {
      profiles.sum(members => members.count(member => member == counted))
        == if counted < paper { 1 } else { 0 }
    }

    profiles[profile].push(paper)
  }

  profiles.retain(members => not members.is_empty())
  profiles
}

// Returns the link behind the best other merge that was permitted when this step's was made.
pub fn History.runner_up(self, step: Size) -> MergeLink? {
  require 1 <= step <= @merges.size
  spec earlier = @merges[..step - 1]
  spec winner = @merges[step - 1].link
  claim if result is some(second) {
    (is_marked_in(@marks, second) or is_scored_in(@links.ranked, second))
      and is_rival(@marks, earlier, winner, second)
  }

  claim every at, mark in @marks {
    if mark.verdict == :same and is_rival(@marks, earlier, winner, marked(mark)) {
      result is some(second) and is_marked_in(@marks[..at + 1], second)
    }
  }

  claim every link in @links.ranked {
    if is_rival(@marks, earlier, winner, scored(link)) {
      result is some(second) and is_at_least(second, link.score)
    }
  }

  profile_of = @assignment_at(step - 1)
  barriers = Barriers.of(@marks, profile_of)
  chosen = @merges[step - 1].link
  for mark in @marks {
    if mark.verdict == :same and rivals(barriers, profile_of, chosen, marked(mark)) {
      return marked(mark)
    }
  }

  scored(try @links.ranked.first_where(link => rivals(barriers, profile_of, chosen, scored(link))))
}

fn rivals(barriers: Barriers, profile_of: [Size], winner: MergeLink, link: MergeLink) -> Bool {
  barriers.permits(profile_of, link) and not runs_between(profile_of, link, winner.a, winner.b)
}

// Returns the step whose merge put two different papers in one profile, or none if none does.
pub fn History.joining_step(self, a: Size, b: Size) -> Size? {
  require a != b
  claim if result is some(step) { 1 <= step <= @merges.size }
  claim every step in 0..=@merges.size {
    are_together(@merges[..step], a, b) == (result is some(joined) and joined <= step)
  }

  var profile_a = a, profile_b = b
  for at, merge in @merges {
    invariant profile_a == profile_after(@merges[..at], a)
    invariant profile_b == profile_after(@merges[..at], b)

    if profile_a == merge.absorbed { profile_a = merge.kept }
    if profile_b == merge.absorbed { profile_b = merge.kept }
    if profile_a == profile_b { return at + 1 }
  }

  none
}

// Returns for each mark the strongest link that it rules out at this step, if there is one.
pub fn History.blocked_links(self, step: Size) -> List<Link?> {
  require step <= @merges.size
  claim result.size == @marks.size
  claim every at, mark in @marks {
    if result[at] is some(blocked) {
      mark.verdict == :different
        and @links.ranked.has(blocked)
        and spans(@merges[..step], scored(blocked), mark.a, mark.b)
    }
  }

  claim every at, mark in @marks {
    every link in @links.ranked {
      if mark.verdict == :different and spans(@merges[..step], scored(link), mark.a, mark.b) {
        result[at] is some(blocked) and link.score <= blocked.score
      }
    }
  }

  // This runs at every step, so more marks mustn't mean more passes over the links.
  profile_of = @assignment_at(step)
  is_marked = marked_profiles(@marks, profile_of)

  // The first link between two profiles is their strongest.
  var strongest = Map<(Size, Size), Link>()
  for at, link in @links.ranked {
    invariant every done in 0..at {
      seen = @links.ranked[done]
      ends = profile_pair(profile_of, seen.a, seen.b)
      if ends.0 != ends.1 and is_marked[ends.0] and is_marked[ends.1] {
        strongest.get(ends) is some(found) and seen.score <= found.score
      }
    }

    invariant every ends, found in strongest {
      @links.ranked.has(found) and ends == profile_pair(profile_of, found.a, found.b)
    }

    invariant every _, found in strongest {
      every later in at..@links.ranked.size { @links.ranked[later].score <= found.score }
    }

    pair = profile_pair(profile_of, link.a, link.b)
    if pair.0 != pair.1 and is_marked[pair.0] and is_marked[pair.1] and not strongest.has(pair) {
      strongest[pair] = link
    }
  }

  @marks.map(mark => match mark.verdict {
    :same => none
    :different => strongest.get(profile_pair(profile_of, mark.a, mark.b))
  })
}

// Returns for each profile whether it holds a marked paper.
fn marked_profiles(marks: [Mark], profile_of: [Size]) -> List<Bool> {
  claim flags_marked(result, marks, profile_of)

  var is_marked = List.filled(profile_of.size, false)
  for mark in marks {
    is_marked[profile_of[mark.a]] = true
    is_marked[profile_of[mark.b]] = true
  }

  is_marked
}

spec fn flags_marked(is_marked: [Bool], marks: [Mark], profile_of: [Size]) -> Bool {
  is_marked.size == profile_of.size and every mark in marks {
    mark.b < profile_of.size
      and is_marked.get(profile_of[mark.a]) == true
      and is_marked.get(profile_of[mark.b]) == true
  }
}

// The profiles of two papers, the earlier one first.
fn profile_pair(profile_of: [Size], a: Size, b: Size) -> (Size, Size) {
  (min(profile_of[a], profile_of[b]), max(profile_of[a], profile_of[b]))
}
