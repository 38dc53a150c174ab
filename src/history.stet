// The merges that group papers into profiles, in the order that they're made.
//
// Step 0 has each paper in a profile of its own, and step n comes after the first n merges. A
// profile is known by its first paper.
import ./barriers { are_barriers_of }
import ./grouping { Grouping, each_alone }
import ./links { Links }
import ./marks { Clash, Mark, toggled }
import ./rules {
  Merge, are_together, is_assignment, is_best, is_clash, is_permitted, keeps_apart, keeps_together,
  profile_after, scored,
}

pub type History {
  pub readonly links: Frozen<Links>,
  pub readonly marks: List<Mark>,
  pub readonly merges: List<Merge>,
}
  claim every mark in @marks { mark.b < @links.paper_count }
  claim every merge in @merges { merge.kept < merge.absorbed < @links.paper_count }

  // Entries marked as different people are never together.
  claim every step in 0..=@merges.size { keeps_apart(@marks, @merges[..step]) }

  // Entries marked as the same person end up together.
  claim keeps_together(@marks, @merges)

  // The highest-ranking permitted merge always goes first, until none is left.
  claim every step, merge in @merges { is_best(@links.ranked, @marks, @merges[..step], merge) }
  claim every link in @links.ranked { not is_permitted(@marks, @merges, scored(link)) }

// Makes every merge that the marks call for or permit. Fails with a Clash if they can't all hold.
pub fn History.new(take links: Frozen<Links>, take marks: List<Mark>) -> History {
  require marks.all(mark => mark.b < links.paper_count)
  claim if succeeds { result.links == links and result.marks == marks }
  claim if fails Clash { apart } { is_clash(marks, apart) }

  var grouping = Grouping.by_marks(links.paper_count, marks)

  // Profiles only grow, so a link that's refused once stays refused, and one pass is enough.
  for at, link in links.ranked {
    // Every paper keeps a profile. Without this, the proof takes a long search.
    invariant grouping.profile_of.size == links.paper_count
    invariant every step in 0..=grouping.merges.size { keeps_apart(marks, grouping.merges[..step]) }
    invariant every done in 0..at {
      not is_permitted(marks, grouping.merges, scored(links.ranked[done]))
    }

    invariant are_barriers_of(grouping.barriers, marks, grouping.profile_of)

    if grouping.permits(scored(link)) { grouping.merge(scored(link)) }
  }

  History { links, marks, merges: grouping.merges }
}

// Makes the merges again, with this mark added as the latest, or taken away if it's there.
pub fn History.with_toggled(self, mark: Mark) -> History {
  spec wanted = toggled(@marks, mark)
  claim if succeeds { result.links == @links and result.marks == wanted }
  claim if fails Clash { apart } { is_clash(wanted, apart) and not @marks.has(mark) }

  var marks = @marks.filter(other => other != mark)
  if not @marks.has(mark) { marks.push(mark) }
  prove marks == wanted

  // The present merges follow the marks that are left, so taking one away can't make a clash.
  prove if @marks.has(mark) { keeps_together(marks, @merges) }
  History(@links, marks)
}

// Returns the last step up to which both have the same merges, or none if no merge differs.
pub fn History.step_before_change(self, earlier: History) -> Size? {
  if @merges == earlier.merges { return none }
  var step = 0
  while step < @merges.size and earlier.merges.get(step) == @merges[step] { step += 1 }
  step
}

// Returns each paper's profile at this step.
pub fn History.assignment_at(self, step: Size) -> List<Size> {
  require step <= @merges.size
  claim result.size == @links.paper_count
  claim is_assignment(@merges[..step], result)

  // Going backward, the profile that was kept already knows where it ends up.
  var ends_in = each_alone(@links.paper_count)
  for at in reverse 0..step {
    invariant every paper in 0..ends_in.size {
      now = profile_after(@merges[..at], paper)
      0 <= now < ends_in.size and ends_in[now] == profile_after(@merges[..step], paper)
    }

    merge = @merges[at]
    ends_in[merge.absorbed] = ends_in[merge.kept]
  }

  ends_in
}

// A profile is known by one of its own papers.
pub proof fn profile_is_a_member(history: History, step: Size) {
  require step <= history.merges.size
  claim every paper: Size {
    are_together(history.merges[..step], paper, profile_after(history.merges[..step], paper))
  }

  if step > 0 { profile_is_a_member(history, step - 1) }
}

// Returns the papers in each profile at this step, in the order of the file.
pub fn History.profiles_at(self, step: Size) -> List<List<Size>> {
  require step <= @merges.size

  // Each paper is listed exactly once.
  claim every paper in 0..@links.paper_count {
    result.sum(profile => profile.count(member => member == paper)) == 1
  }

  claim every paper in 0..@links.paper_count { result.any(profile => profile.has(paper)) }

  // A profile holds just the papers that the merges have put together.
  claim every profile in result {
    not profile.is_empty() and every a in profile {
      a < @links.paper_count and every b in 0..@links.paper_count {
        profile.has(b) == are_together(@merges[..step], a, b)
      }
    }
  }

  // No profile that's handed out holds two papers that are marked as different.
  claim every profile in result {
    every mark in @marks {
      if mark.verdict == :different { not (profile.has(mark.a) and profile.has(mark.b)) }
    }
  }

  var profiles = List.filled(@links.paper_count, List<Size>())
  profile_of = @assignment_at(step)
  for paper, profile in profile_of {
    invariant every index, members in profiles {
      every member in members { member < paper and profile_of[member] == index }
    }

    invariant every done in 0..paper { profiles[profile_of[done]].has(done) }
    invariant every counted in 0..profile_of.size {
      profiles.sum(members => members.count(member => member == counted))
        == if counted < paper { 1 } else { 0 }
    }

    profiles[profile].push(paper)
  }

  profiles.retain(members => not members.is_empty())
  profiles
}
