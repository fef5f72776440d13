import ../cord { reach }

test "the glass stays on the stage, has the reversed coils in its middle, and goes when they're near" {
  var pulled = Cord()
  stage = each(spot(940.0, 700.0), spot(390.0, 480.0))
  expect glass_for(pulled, Camera { stage, center: spot(0.0, 0.0), zoom: 0.2 }) is none

  pulled.carry_to(spot(reach, 0.0))
  pulled.run(900)
  [from, to] = pulled.winding.spiral.kinks() else panic("a pull leaves two kinks")
  glass = glass_for(pulled, Camera(pulled, stage)) else panic("the view is far back")
  expect (glass.camera.to_stage(place_of(pulled.rod.path, (from + to) / 2)) - glass.center).length()
    < 1e-6
  expect glass.radius <= glass.center.x <= stage.x - glass.radius
  expect glass.radius <= glass.center.y <= stage.y - glass.radius
  expect glass_for(pulled, Camera { stage, center: spot(0.0, 0.0), zoom: 0.8 }) is none
}

test "a pixel in the glass gives the kink whose ring it's in, and no pixel outside gives any" {
  set_time_limit(60s)
  var pulled = Cord()
  pulled.carry_to(spot(reach, 0.0))
  pulled.run(900)

  // The rings nearly touch, then part, and then the second is cut off by the rim and goes past it.
  for _ in 0..each(0, 6, 9, 12) { pulled.twirl(:left) }
  pulled.run(1200)
  stage = each(spot(940.0, 700.0), spot(390.0, 480.0), spot(200.0, 152.0))
  glass = glass_for(pulled, Camera(pulled, stage)) else panic("the view is far back")
  radius = ring_radius(glass.camera)
  for kink in pulled.winding.spiral.kinks() {
    ring = glass.camera.to_stage(place_of(pulled.rod.path, kink))
    for i in 0..12 {
      outward = spot((F64(i) * tau / 12.0).cos(), (F64(i) * tau / 12.0).sin())
      inside = ring + outward * (0.6 * radius)
      is_shown = (inside - glass.center).length() <= glass.radius
      expect glass.kink_at(pulled, inside) == if is_shown { kink } else { none }
      expect glass.kink_at(pulled, ring + outward * (radius + 10.0)) != kink
      expect glass.kink_at(pulled, glass.center + outward * (glass.radius + 1.0)) is none
    }
  }
}

test "a label that would be cut off slides round its ring, and any other stays put" {
  camera = Camera { stage: spot(320.0, 200.0), center: spot(0.0, 0.0), zoom: 0.2 }
  for y in 0..=200 by 4 {
    for i in 0..24 {
      ring = spot(160.0, F64(y))
      side = spot((F64(i) * tau / 24.0).cos(), (F64(i) * tau / 24.0).sin())
      place = label_place(ring, camera, side)
      step = place - ring
      expect 10.0 <= place.y <= 190.0
      expect (spot(step.x / 28.0, step.y / 20.0).length() - 1.0).abs() < 1e-6
      if 30 <= y <= 170 { expect (step - side.times(spot(28.0, 20.0))).length() < 1e-6 }
    }
  }
}
