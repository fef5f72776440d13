const toward_the_wall = Direction { x: 0, y: 0, z: unit }

fn across(z: Int) -> Link {
  Link { from: Point { x: -500, y: 0, z }, to: Point { x: 500, y: 0, z } }
}

fn upright(z: Int) -> Link {
  Link { from: Point { x: 0, y: -500, z }, to: Point { x: 0, y: 500, z } }
}

fn is_allowed(near: (Int, Int), far: (Int, Int), up: Direction = toward_the_wall) -> Bool {
  first = Sweep { before: across(near.0), after: across(near.1) }
  second = Sweep { before: upright(far.0), after: upright(far.1) }
  is_clear(first, second, 100, up)
}

test "links may come close, and may travel a long way together" {
  expect is_allowed((0, 0), (900, 116))
  expect is_allowed((0, 5000), (120, 5120))
}

test "links may not come within the gap" { expect not is_allowed((0, 0), (900, 99)) }

test "no guess lets one link jump through another" (up: Direction) {
  expect not is_allowed((0, 0), (900, -900), up)
}

test "a direction that's too long would exaggerate the distance, and is refused" {
  expect not is_allowed((0, 0), (9000, 9000), Direction { x: unit, y: 0, z: unit })
}
