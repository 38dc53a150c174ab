// Which profiles the marks keep apart. Marks pile up from run to run, so a link is checked against
// these barriers, which takes the same time however many there are, and never against each mark.
import ./marks { Mark }
import ./rules { MergeLink }

pub type Barriers { apart_from: Map<Size, Set<Size>> }
  claim every a: Size {
    every b: Size {
      if is_listed(@apart_from, a, b) { a != b and is_listed(@apart_from, b, a) }
    }
  }

fn is_listed(apart_from: Map<Size, Set<Size>>, a: Size, b: Size) -> Bool {
  apart_from.get(a) is some(others) and others.has(b)
}

pub fn Barriers.of(marks: [Mark], profile_of: [Size]) -> Barriers {
  proved require every mark in marks {
    mark.b < profile_of.size
      and if mark.verdict == :different { profile_of[mark.a] != profile_of[mark.b] }
  }

  claim are_barriers_of(result, marks, profile_of)

  var barriers = Barriers { apart_from: Map() }
  for at, mark in marks {
    invariant are_barriers_of(barriers, marks[..at], profile_of)

    if mark.verdict == :different { barriers.add(profile_of[mark.a], profile_of[mark.b]) }
  }

  barriers
}

// Two profiles have a barrier between them just if a mark of different people has a paper in each.
pub spec fn are_barriers_of(barriers: Barriers, marks: [Mark], profile_of: [Size]) -> Bool {
  (every mark in marks {
    mark.b < profile_of.size
      and if mark.verdict == :different {
        barriers.has_between(profile_of[mark.a], profile_of[mark.b])
      }
  })
    and every a: Size {
      every b: Size {
        if barriers.has_between(a, b) {
          any mark in marks {
            mark.verdict == :different
              and (profile_of[mark.a] == a and profile_of[mark.b] == b
                or profile_of[mark.a] == b and profile_of[mark.b] == a)
          }
        }
      }
    }
}

// Whether these two profiles have to stay apart.
pub fn Barriers.has_between(self, a: Size, b: Size) -> Bool { is_listed(@apart_from, a, b) }

// Whether the link's papers are in two profiles that may be merged.
pub fn Barriers.permits(self, profile_of: [Size], link: MergeLink) -> Bool {
  (a, b) = (profile_of[link.a], profile_of[link.b])
  a != b and not @has_between(a, b)
}

fn Barriers.add(edit self, a: Size, b: Size) {
  proved require a != b
  claim every x: Size {
    every y: Size {
      @has_between(x, y) == ((old self).has_between(x, y) or x == a and y == b or x == b and y == a)
    }
  }

  @apart_from.get_or_insert(a, Set()).add(b)
  @apart_from.get_or_insert(b, Set()).add(a)
}

// Hands the barriers of a profile that's absorbed to the one that's kept.
pub fn Barriers.merge(edit self, kept: Size, absorbed: Size) {
  proved require kept != absorbed and not @has_between(kept, absorbed)
  claim every x: Size {
    every y: Size {
      @has_between(x, y)
        == (x != absorbed
          and y != absorbed
          and ((old self).has_between(x, y)
            or x == kept and (old self).has_between(absorbed, y)
            or y == kept and (old self).has_between(x, absorbed)))
    }
  }

  moved = @apart_from.swap_remove(absorbed) else return
  spec before = @apart_from
  for other in moved {
    invariant every x: Size {
      every y: Size {
        is_done = moved.has(x) and not _rest.has(x)
        is_listed(@apart_from, x, y)
          == if is_done {
            y == kept or y != absorbed and is_listed(before, x, y)
          } else {
            is_listed(before, x, y)
          }
      }
    }

    edit theirs = @apart_from.get_or_insert(other, Set())
    _ = theirs.swap_remove(absorbed)
    theirs.add(kept)
  }

  @apart_from.get_or_insert(kept, Set()).add_all(moved)
}
