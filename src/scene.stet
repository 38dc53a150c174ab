// What there is to see at one step. It's worked out when the step changes, and not for each frame.
import ./history { History }
import ./questions
import ./rules { Merge, are_together }

// Where a paper comes in its profile.
pub type Place = alone | first | middle | last

// Which of the two profiles that this step merged a paper came from.
pub type Side = kept | absorbed | neither

pub data Row { paper: Size, place: Place, side: Side }

pub data Scene {
  step: Size,
  profile_count: Size,
  rows: List<Row>,  // a profile at a time
  merge: Merge?,    // the one that this step made, which is none at step 0
  passed_over: questions.PassedOver,
}

pub fn Scene.at(history: History, step: Size) -> Scene {
  require step <= history.merges.size
  claim result.step == step and result.passed_over == questions.passed_over(history, step)
  claim if step == 0 { result.merge is none } else { result.merge == history.merges[step - 1] }

  // Each paper has exactly one row.
  claim every paper in 0..history.links.paper_count {
    result.rows.count(row => row.paper == paper) == 1
  }

  // No bracket goes around papers that the merges haven't put together.
  claim every first, top in result.rows {
    every last, bottom in result.rows {
      if is_bracketed(result.rows, first, last) {
        are_together(history.merges[..step], top.paper, bottom.paper)
      }
    }
  }

  merge: Merge? = if step == 0 { none } else { history.merges[step - 1] }
  profile_before = history.assignment_at(max(step - 1, 0))
  profiles = history.profiles_at(step)
  rows = rows_of(profiles, profile_before, merge)
  passed_over = questions.passed_over(history, step)
  Scene { step, profile_count: profiles.size, rows, merge, passed_over }
}

// No profile ends between these two rows.
pub spec fn is_bracketed(rows: [Row], first: Size, last: Size) -> Bool {
  first <= last < rows.size and every at in first..last { rows[at].place is :first | :middle }
}

fn rows_of(profiles: [List<Size>], profile_before: [Size], merge: Merge?) -> List<Row> {
  claim every paper in 0..profile_before.size {
    result.count(row => row.paper == paper)
      == profiles.sum(profile => profile.count(member => member == paper))
  }

  claim every first, top in result {
    every last, bottom in result {
      if is_bracketed(result, first, last) {
        profiles.any(profile => profile.has(top.paper) and profile.has(bottom.paper))
      }
    }
  }

  var rows = List<Row>()
  for done, profile in profiles {
    invariant every paper in 0..profile_before.size {
      rows.count(row => row.paper == paper)
        == profiles[..done].sum(members => members.count(member => member == paper))
    }

    invariant if rows.last() is some(row) { row.place is :alone | :last }

    rows.append(profile_rows(profile, profile_before, merge))
  }

  rows
}

fn profile_rows(profile: [Size], profile_before: [Size], merge: Merge?) -> List<Row> {
  claim result.size == profile.size
  claim every at, row in result {
    row.paper == profile[at] and row.place == place_of(at, profile.size)
  }

  claim every paper in 0..profile_before.size {
    result.count(row => row.paper == paper) == profile.count(member => member == paper)
  }

  var rows = List<Row>()
  for at, paper in profile {
    side = side_of(profile_before[paper], merge)
    rows.push(Row { paper, place: place_of(at, profile.size), side })
  }

  rows
}

pub fn Scene.row_of(self, paper: Size) -> Size {
  @rows.find_where(row => row.paper == paper) else panic("every paper has a row")
}

fn place_of(at: Size, size: Size) -> Place {
  if size == 1 {
    :alone
  } else if at == 0 {
    :first
  } else if at == size - 1 {
    :last
  } else {
    :middle
  }
}

fn side_of(profile: Size, merge: Merge?) -> Side {
  if merge?.kept == profile {
    :kept
  } else if merge?.absorbed == profile {
    :absorbed
  } else {
    :neither
  }
}
