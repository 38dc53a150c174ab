// What a merge is, and the rules that merges follow, in the terms that the claims use. The spec
// functions are slow and plain, and are never built, so keep them apart from the code they check.
import ./links { Link }
import ./marks { Mark }

// What a merge rests on. It has no score if it's the curator's mark.
pub data MergeLink { a: Size, b: Size, score: Int? }

pub fn scored(link: Link) -> MergeLink { MergeLink { a: link.a, b: link.b, score: link.score } }

pub fn marked(mark: Mark) -> MergeLink { MergeLink { a: mark.a, b: mark.b, score: none } }

// `link` joins the profile `absorbed` to the profile `kept`.
pub data Merge { link: MergeLink, kept: Size, absorbed: Size }

// The profile that a paper is in after these merges.
pub spec fn profile_after(merges: [Merge], paper: Int) -> Int {
  claim if paper >= 0 { result >= 0 }
  claim if every merge in merges { merge.kept < merge.absorbed } { result <= paper }

  last = merges.last() else return paper
  before = profile_after(merges[..merges.size - 1], paper)
  if before == last.absorbed { last.kept } else { before }
}

pub spec fn are_together(merges: [Merge], a: Int, b: Int) -> Bool {
  profile_after(merges, a) == profile_after(merges, b)
}

// `profile_of` gives each paper's profile after these merges.
pub spec fn is_assignment(merges: [Merge], profile_of: [Size]) -> Bool {
  every paper, profile in profile_of {
    profile < profile_of.size and profile == profile_after(merges, paper)
  }
}

pub spec fn keeps_apart(marks: [Mark], merges: [Merge]) -> Bool {
  every mark in marks {
    if mark.verdict == :different { not are_together(merges, mark.a, mark.b) }
  }
}

pub spec fn keeps_together(marks: [Mark], merges: [Merge]) -> Bool {
  every mark in marks {
    if mark.verdict == :same { are_together(merges, mark.a, mark.b) }
  }
}

// `apart` marks two papers as different, yet any merges that follow the same-person marks join
// them.
pub spec fn is_clash(marks: [Mark], apart: Mark) -> Bool {
  marks.has(apart) and apart.verdict == :different and every merges: List<Merge> {
    if keeps_together(marks, merges) { are_together(merges, apart.a, apart.b) }
  }
}

// The link runs between the profile of paper `a` and that of paper `b`.
pub spec fn spans(merges: [Merge], link: MergeLink, a: Int, b: Int) -> Bool {
  are_together(merges, link.a, a) and are_together(merges, link.b, b)
    or are_together(merges, link.a, b) and are_together(merges, link.b, a)
}

pub spec fn is_permitted(marks: [Mark], merges: [Merge], link: MergeLink) -> Bool {
  not are_together(merges, link.a, link.b) and every mark in marks {
    if mark.verdict == :different { not spans(merges, link, mark.a, mark.b) }
  }
}

pub spec fn is_scored_in(links: [Link], link: MergeLink) -> Bool {
  link.score is some(score) and links.has(Link { a: link.a, b: link.b, score })
}

pub spec fn is_marked_in(marks: [Mark], link: MergeLink) -> Bool {
  any mark in marks { mark.verdict == :same and link == marked(mark) }
}

// A mark outranks every score.
pub spec fn is_at_least(link: MergeLink, points: Int) -> Bool {
  if link.score is some(score) { score >= points }
}

pub spec fn is_best(links: [Link], marks: [Mark], earlier: [Merge], merge: Merge) -> Bool {
  (a, b) = (profile_after(earlier, merge.link.a), profile_after(earlier, merge.link.b))
  (is_marked_in(marks, merge.link) or is_scored_in(links, merge.link))
    and merge.kept == min(a, b)
    and merge.absorbed == max(a, b)
    and is_permitted(marks, earlier, merge.link)
    and (every at, mark in marks {
      if mark.verdict == :same and not are_together(earlier, mark.a, mark.b) {
        is_marked_in(marks[..at + 1], merge.link)
      }
    })
    and every link in links {
      if is_permitted(marks, earlier, scored(link)) { is_at_least(merge.link, link.score) }
    }
}

// Another link between the winner's two profiles is the same merge, and so no rival.
pub spec fn is_rival(marks: [Mark], earlier: [Merge], winner: MergeLink, link: MergeLink) -> Bool {
  is_permitted(marks, earlier, link) and not spans(earlier, link, winner.a, winner.b)
}
