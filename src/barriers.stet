// Which profiles have to stay apart. A question takes the same time however many marks there are.

pub type Barriers { apart_from: Map<Size, Set<Size>> }
  claim every a: Size {
    every b: Size {
      if is_listed(@apart_from, a, b) { a != b and is_listed(@apart_from, b, a) }
    }
  }

fn is_listed(apart_from: Map<Size, Set<Size>>, a: Size, b: Size) -> Bool {
  apart_from.get(a) is some(others) and others.has(b)
}

pub fn Barriers.new() -> Barriers { Barriers { apart_from: Map() } }

// Whether these two profiles have to stay apart.
pub fn Barriers.part(self, a: Size, b: Size) -> Bool { is_listed(@apart_from, a, b) }

pub fn Barriers.add(edit self, a: Size, b: Size) {
  proved require a != b
  claim every x: Size {
    every y: Size {
      @part(x, y) == ((old self).part(x, y) or x == a and y == b or x == b and y == a)
    }
  }

  @apart_from.get_or_insert(a, Set()).add(b)
  @apart_from.get_or_insert(b, Set()).add(a)
}

// Hands the barriers of a profile that's absorbed to the one that's kept.
pub fn Barriers.merge(edit self, kept: Size, absorbed: Size) {
  proved require kept != absorbed and not @part(kept, absorbed)
  claim every x: Size {
    every y: Size {
      @part(x, y)
        == (x != absorbed
          and y != absorbed
          and ((old self).part(x, y)
            or x == kept and (old self).part(absorbed, y)
            or y == kept and (old self).part(x, absorbed)))
    }
  }

  moved = @apart_from.swap_remove(absorbed) else return
  spec before = @apart_from
  for other in moved {
    invariant every x: Size {
      every y: Size {
        is_done = moved.has(x) and not _rest.has(x)
        is_listed(@apart_from, x, y)
          == if is_done {
            y == kept or y != absorbed and is_listed(before, x, y)
          } else {
            is_listed(before, x, y)
          }
      }
    }

    edit theirs = @apart_from.get_or_insert(other, Set())
    _ = theirs.swap_remove(absorbed)
    theirs.add(kept)
  }

  @apart_from.get_or_insert(kept, Set()).add_all(moved)
}
