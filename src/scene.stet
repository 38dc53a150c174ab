// What there is to see at one step. It's worked out when the step changes, and not for each frame.
import ./history { History, Merge }
import ./links { Link }

// Where a paper comes in its profile.
pub type Place = alone | first | middle | last

// Which of the two profiles that this step merged a paper came from.
pub type Side = kept | absorbed | neither

pub data Row { paper: Size, place: Place, side: Side }

pub data Scene {
  step: Size,
  profile_count: Size,
  rows: List<Row>,  // a profile at a time
  merge: Merge?,    // the one that this step made, which is none at step 0
  runner_up: Link?,
  blocked_links: List<Link?>,  // one for each mark
}

pub fn Scene.at(history: History, step: Size) -> Scene {
  merge: Merge? = if step == 0 { none } else { history.merges[step - 1] }
  profile_before = history.assignment_at(max(step - 1, 0))
  profiles = history.profiles_at(step)
  var rows = List<Row>()
  for profile in profiles {
    for at, paper in profile {
      side = side_of(profile_before[paper], merge)
      rows.push(Row { paper, place: place_of(at, profile.size), side })
    }
  }

  runner_up = if step == 0 { none } else { history.runner_up(step) }
  blocked_links = history.blocked_links(step)
  Scene { step, profile_count: profiles.size, rows, merge, runner_up, blocked_links }
}

pub fn Scene.row_of(self, paper: Size) -> Size {
  @rows.find_where(row => row.paper == paper) else panic("every paper has a row")
}

fn place_of(at: Size, size: Size) -> Place {
  if size == 1 {
    :alone
  } else if at == 0 {
    :first
  } else if at == size - 1 {
    :last
  } else {
    :middle
  }
}

fn side_of(profile: Size, merge: Merge?) -> Side {
  if merge?.kept == profile {
    :kept
  } else if merge?.absorbed == profile {
    :absorbed
  } else {
    :neither
  }
}
