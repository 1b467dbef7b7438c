import ./design { first_herd }

fn was(spot: Spot) -> Placed { Placed { spot, can: first_herd[spot] } }

// The spots that each step holds, from the latest step back.
fn spots_undone(take steps: Steps) -> List<List<Int>> {
  var undone = List<List<Int>>()
  while steps.take_last() is some(step) { undone.push(step.map(it => Int(it.spot))) }
  undone
}

test "an edit is one step, which holds the can from before its first change" {
  var steps = Steps()
  for spot in 0..3 { steps.add_change(was(spot)) }
  steps.end_edit()
  steps.add_change(was(3))
  expect spots_undone(steps) == [[3], [0]]
}

test "a swap ends an edit, and is a step of its own if it changed anything" {
  var steps = Steps()
  steps.add_change(was(0))
  steps.add_swap([was(1), was(2)])
  steps.add_change(was(3))
  steps.add_swap([])
  steps.add_change(was(4))
  expect spots_undone(steps) == [[4], [3], [1, 2], [0]]
}

test "an Undo ends an edit" {
  var steps = Steps()
  steps.add_change(was(0))
  expect steps.take_last() == [was(0)] and not steps.can_undo()
  steps.add_change(was(1))
  expect spots_undone(steps) == [[1]]
}
