// Profiles while they're being merged.
import ./barriers { Barriers, are_barriers_of }
import ./marks { Clash, Mark }
import ./rules {
  Merge, MergeLink, are_together, is_assignment, is_best, is_clash, keeps_apart, keeps_together,
  marked,
}

// The merges that have been made so far, the profiles that they've led to, and which of those the
// marks keep apart.
pub type Grouping {
  pub readonly merges: List<Merge>,
  pub readonly profile_of: List<Size>,
  pub readonly barriers: Barriers,
  members: List<List<Size>>,
}
  claim is_assignment(@merges, @profile_of) and lists_members(@members, @profile_of)
  claim every merge in @merges { merge.kept < merge.absorbed < @profile_of.size }

// Merges along the same-person marks, oldest first.
pub fn Grouping.by_marks(paper_count: Size, marks: [Mark]) -> Grouping {
  proved require every mark in marks { mark.b < paper_count }
  claim if fails Clash { apart } { is_clash(marks, apart) }
  claim if succeeds {
    result.profile_of.size == paper_count and keeps_together(marks, result.merges)
  }

  claim if succeeds { are_barriers_of(result.barriers, marks, result.profile_of) }
  claim if succeeds {
    every step in 0..=result.merges.size { keeps_apart(marks, result.merges[..step]) }
  }

  claim if succeeds {
    every step, merge in result.merges {
      merge.link.score is none and is_best([], marks, result.merges[..step], merge)
    }
  }

  members: List<List<Size>> = List.filled_by(paper_count, paper => [paper])
  profile_of = each_alone(paper_count)
  var grouping = Grouping {
    merges: [],
    barriers: Barriers.of(marks, profile_of),
    profile_of,
    members,
  }

  for at, mark in marks {
    invariant grouping.profile_of.size == paper_count
      and keeps_together(marks[..at], grouping.merges)
    invariant every step in 0..=grouping.merges.size { keeps_apart(marks, grouping.merges[..step]) }
    invariant every step, merge in grouping.merges {
      merge.link.score is none and is_best([], marks, grouping.merges[..step], merge)
    }

    invariant are_barriers_of(grouping.barriers, marks, grouping.profile_of)

    // The marks leave no choice about any of these merges.
    invariant every others: List<Merge> {
      if keeps_together(marks, others) {
        every paper, profile in grouping.profile_of { are_together(others, paper, profile) }
      }
    }

    if mark.verdict == :different or grouping.profile_of[mark.a] == grouping.profile_of[mark.b] {
      continue
    }

    link = marked(mark)
    if not grouping.permits(link) {
      apart = marks.first_where(other => blocks(other, grouping.profile_of, link))
      fail Clash { apart: apart else panic("every barrier comes from a mark") }
    }

    grouping.merge(link)
  }

  grouping
}

pub fn Grouping.permits(self, link: MergeLink) -> Bool { @barriers.permits(@profile_of, link) }

pub fn Grouping.merge(edit self, link: MergeLink) {
  proved require link.a < @profile_of.size and link.b < @profile_of.size
  proved require @permits(link)

  (a, b) = (@profile_of[link.a], @profile_of[link.b])
  merge = Merge { link, kept: min(a, b), absorbed: max(a, b) }
  apply(merge, edit @profile_of, edit @members)
  @barriers.merge(merge.kept, merge.absorbed)
  @merges.push(merge)
}

// `members` has just the papers of each profile.
spec fn lists_members(members: [List<Size>], profile_of: [Size]) -> Bool {
  members.size == profile_of.size
    and (every paper, profile in profile_of {
      profile < members.size and members[profile].has(paper)
    })
    and every profile, papers in members {
      every paper in papers { paper < profile_of.size and profile_of[paper] == profile }
    }
}

// Visits only the papers that move, so that a merge costs no more in a large file than a small one.
fn apply(merge: Merge, edit profile_of: List<Size>, edit members: List<List<Size>>) {
  proved require merge.kept < merge.absorbed < members.size, lists_members(members, profile_of)
  claim lists_members(members, profile_of)
  claim profile_of.size == (old profile_of).size
  claim every paper, before in old profile_of {
    profile_of[paper] == if before == merge.absorbed { merge.kept } else { before }
  }

  moved = replace(edit members[merge.absorbed], [])
  for paper in moved { profile_of[paper] = merge.kept }
  members[merge.kept].extend(moved)
}

pub fn each_alone(paper_count: Size) -> List<Size> { List.filled_by(paper_count, paper => paper) }

fn blocks(mark: Mark, profile_of: [Size], link: MergeLink) -> Bool {
  mark.verdict == :different and runs_between(profile_of, link, mark.a, mark.b)
}

// Whether the link runs between the profile of paper `a` and that of paper `b`.
pub fn runs_between(profile_of: [Size], link: MergeLink, a: Size, b: Size) -> Bool {
  ends = (profile_of[link.a], profile_of[link.b])
  ends == (profile_of[a], profile_of[b]) or ends == (profile_of[b], profile_of[a])
}

// Returns a mark of different people whose papers same-person marks alone would join, if any.
pub fn find_clash(paper_count: Size, marks: [Mark]) -> Mark? {
  require marks.all(mark => mark.b < paper_count)
  claim if result is some(apart) { is_clash(marks, apart) }

  _ = Grouping.by_marks(paper_count, marks) catch Clash { apart } { return apart }
  none
}
