// A loop that crosses itself once, with the later strand this far behind the earlier one.
fn loop_with(depth: F64) -> List<Vector> {
  List.filled_by(link_count + 1, i => {
    t = (F64(i) - 41.0) / 30.0
    vector(150.0 * (t * t * t - t), -150.0 * t * t, depth * t / 2.0)
  })
}

fn looped(depth: F64) -> Path {
  Path.through(loop_with(depth)) else panic("it's too crowded")
}

test "a path can't start with two strands in the same place" {
  expect Path.through(loop_with(0.0)) is none
}

test "one strand may come up to another" {
  var path = looped(60.0)
  expect path.move_to(loop_with(23.0)).is_empty()
  expect (path.places()[71] - vector(0.0, -150.0, 11.5)).length() < 0.05
}

test "one strand may not jump to the other side of another, though both shapes are fine" {
  var path = looped(60.0)
  expect Path.through(loop_with(-60.0)) is not none
  at_fault = path.move_to(loop_with(-60.0))
  expect at_fault.has((11, 71))
    and not at_fault.any(((first, second)) => first == 41 or second == 41)
  expect path == looped(60.0)
}

test "the whole path may move further than its own thickness at once" {
  var path = looped(30.0)
  expect path.move_to(loop_with(30.0).map(place => place + vector(70.0, 0.0, 90.0))).is_empty()
}
