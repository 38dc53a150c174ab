import ./helpers { history_of }
import ./marks { Verdict }
import ./model { Library, Sketch }

fn places_in(group: [Size]) -> List<Place> {
  if group.size == 1 { return [:alone] }
  var places = List.filled(group.size, Place.middle)
  places[0] = :first
  places[group.size - 1] = :last
  places
}

test "the rows list each profile in a bracket, and tell the merge's two sides apart" (
  sketches: List<Sketch>,
  pairs: List<(u8, u8, Verdict)>,
) {
  library = Library(sketches)
  marks = library.marks_from(pairs)
  history = history_of(library.csv(), marks)
  steps = library.steps(marks)
  for step, expected in steps {
    shown = Scene.at(history, step)
    expect shown.profile_count == expected.groups.size
    expect shown.rows.map(row => row.paper) == expected.groups.flat_map(group => group)
    expect shown.rows.map(row => row.place) == expected.groups.flat_map(group => places_in(group))

    // The two sides are the groups that this step did away with.
    gone = steps[max(step - 1, 0)].groups.filter(group => not expected.groups.has(group))
    sides = [Side.kept, :absorbed].map(
      side => shown.rows.filter(row => row.side == side).map(row => row.paper)
    )
    expect sides.filter(side => not side.is_empty()) == gone
  }
}
