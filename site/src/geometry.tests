fn corner(xyz: (i8, i8, i8)) -> Vector { vector(F64(xyz.0), F64(xyz.1), F64(xyz.2)) }

test "no two points are nearer than the nearest approach" (ends: [(i8, i8, i8); 4]) {
  (a, b, c, d) = (corner(ends[0]), corner(ends[1]), corner(ends[2]), corner(ends[3]))
  nearest = approach(a, b, c, d).between.length()
  for i in 0..=10 {
    for j in 0..=10 {
      expect nearest <= (c.mix(d, F64(j) / 10.0) - a.mix(b, F64(i) / 10.0)).length() + 1e-6
    }
  }
}

test "a normal turns with the bend, unless it's the bend's own axis" {
  (right, down, deep) = (vector(1.0, 0.0), vector(0.0, 1.0), vector(0.0, 0.0, 1.0))
  expect carried(down, right, down) == -right
  expect carried(deep, right, down) == deep
}
