// Which profiles the marks keep apart. Marks pile up from run to run, so a link is checked against
// these barriers, which takes the same time however many there are, and never against each mark.
import ./links { Link, Links }
import ./marks { Mark }
import ./rules { MergeLink }

pub type Barriers {
  apart_from: Map<Size, Set<Size>>,

  // A profile that has a barrier is flagged, so that most of millions of links need no lookup.
  flags: List<Bool>,
}
  claim every a: Size {
    every b: Size {
      if is_listed(@apart_from, a, b) {
        a != b and is_listed(@apart_from, b, a) and @flags.get(a) == true
      }
    }
  }

fn is_listed(apart_from: Map<Size, Set<Size>>, a: Size, b: Size) -> Bool {
  apart_from.get(a) is some(others) and others.has(b)
}

pub fn Barriers.of(marks: [Mark], profile_of: [Size]) -> Barriers {
  proved require every profile in profile_of { profile < profile_of.size }
  proved require every mark in marks {
    mark.b < profile_of.size
      and if mark.verdict == :different { profile_of[mark.a] != profile_of[mark.b] }
  }

  claim are_barriers_of(result, marks, profile_of)

  var barriers = Barriers { apart_from: Map(), flags: List.filled(profile_of.size, false) }
  for at, mark in marks {
    invariant are_barriers_of(barriers, marks[..at], profile_of)

    if mark.verdict == :different { barriers.add(profile_of[mark.a], profile_of[mark.b]) }
  }

  barriers
}

// Two profiles have a barrier between them just if a mark of different people has a paper in each.
pub spec fn are_barriers_of(barriers: Barriers, marks: [Mark], profile_of: [Size]) -> Bool {
  (every mark in marks {
    mark.b < profile_of.size
      and if mark.verdict == :different {
        barriers.has_between(profile_of[mark.a], profile_of[mark.b])
      }
  })
    and every a: Size {
      every b: Size {
        if barriers.has_between(a, b) {
          any mark in marks {
            mark.verdict == :different
              and (profile_of[mark.a] == a and profile_of[mark.b] == b
                or profile_of[mark.a] == b and profile_of[mark.b] == a)
          }
        }
      }
    }
}

// Whether these two profiles have to stay apart.
pub fn Barriers.has_between(self, a: Size, b: Size) -> Bool {
  claim result == is_listed(@apart_from, a, b)

  @may_have_between(a, b) and is_listed(@apart_from, a, b)
}

fn Barriers.may_have_between(self, a: Size, b: Size) -> Bool {
  a != b and @is_flagged(a) and @is_flagged(b)
}

fn Barriers.is_flagged(self, profile: Size) -> Bool { @flags.get(profile) == true }

// Whether the link's papers are in two profiles that may be merged.
pub fn Barriers.permits(self, profile_of: [Size], link: MergeLink) -> Bool {
  (a, b) = (profile_of[link.a], profile_of[link.b])
  a != b and not @has_between(a, b)
}

// Returns the strongest link across each barrier that has any, by its two profiles in either order.
pub fn Barriers.strongest_links(self, profile_of: [Size], links: Links) -> Map<(Size, Size), Link> {
  var strongest = Map<(Size, Size), Link>()
  for at, link in links.ranked {
    invariant every seen in links.ranked[..at] {
      (x, y) = (profile_of[seen.a], profile_of[seen.b])
      if @has_between(x, y) {
        strongest.get((x, y)) is some(found) and seen.score <= found.score
      }
    }

    invariant every ends, found in strongest {
      (x, y) = (profile_of[found.a], profile_of[found.b])
      links.ranked.has(found)
        and (ends == (x, y) or ends == (y, x))
        and strongest.get((ends.1, ends.0)) == found
    }

    invariant every _, found in strongest {
      every later in at..links.ranked.size { links.ranked[later].score <= found.score }
    }

    // The first is the strongest. Millions more may follow it, so they're given just one lookup.
    (a, b) = (profile_of[link.a], profile_of[link.b])
    if @may_have_between(a, b) and not strongest.has((a, b)) and @has_between(a, b) {
      strongest[(a, b)] = link
      strongest[(b, a)] = link
    }
  }

  strongest
}

fn Barriers.add(edit self, a: Size, b: Size) {
  proved require a != b, a < @flags.size, b < @flags.size
  claim every x: Size {
    every y: Size {
      @has_between(x, y) == ((old self).has_between(x, y) or x == a and y == b or x == b and y == a)
    }
  }

  if not @apart_from.get_or_insert(a, Set()).add(b) { return }
  @apart_from.get_or_insert(b, Set()).add(a)
  @flags[a] = true
  @flags[b] = true
}

// Hands the barriers of a profile that's absorbed to the one that's kept.
pub fn Barriers.merge(edit self, kept: Size, absorbed: Size) {
  proved require kept < absorbed and not @has_between(kept, absorbed)
  claim every x: Size {
    every y: Size {
      @has_between(x, y)
        == (x != absorbed
          and y != absorbed
          and ((old self).has_between(x, y)
            or x == kept and (old self).has_between(absorbed, y)
            or y == kept and (old self).has_between(x, absorbed)))
    }
  }

  if not @is_flagged(absorbed) { return }
  moved = @apart_from.swap_remove(absorbed) else return
  spec before = @apart_from
  for other in moved {
    invariant every x: Size {
      every y: Size {
        is_done = moved.has(x) and not _rest.has(x)
        is_listed(@apart_from, x, y)
          == if is_done {
            y == kept or y != absorbed and is_listed(before, x, y)
          } else {
            is_listed(before, x, y)
          }
      }
    }

    edit theirs = @apart_from.get_or_insert(other, Set())
    _ = theirs.swap_remove(absorbed)
    theirs.add(kept)
  }

  @apart_from.get_or_insert(kept, Set()).add_all(moved)
  @flags[kept] = true
}
