fn shows(camera: Camera, place: Spot) -> Bool {
  pixel = camera.to_stage(place)
  0.0 <= pixel.x <= camera.stage.x and 0.0 <= pixel.y <= camera.stage.y
}

test "a hanging receiver stays in sight, and so does the phone" {
  var cord = Cord()
  var camera = Camera(cord, each(spot(980.0, 620.0), spot(390.0, 520.0)))
  cord.let_hang()
  for _ in 0..240 {
    cord.run(4)
    camera.follow(cord, 1.0 / 60.0, false)
    expect shows(camera, cord.receiver()) and shows(camera, spot(-76.0, -276.0))
  }
}

test "the view doesn't close in during a drag, but does afterward" {
  wide = Camera { stage: spot(1000.0, 600.0), center: spot(500.0, 0.0), zoom: 0.5 }
  var camera = copy wide
  camera.follow(Cord(), 1.0, true)
  expect camera == wide
  camera.follow(Cord(), 1.0, false)
  expect camera.zoom > 0.7
}

test "a pixel and the place that it shows go back and forth" {
  camera = Camera { stage: spot(1000.0, 600.0), center: spot(500.0, 0.0), zoom: 0.5 }
  expect camera.to_world(spot(600.0, 100.0)) == spot(700.0, -400.0)
  expect camera.to_stage(spot(700.0, -400.0)) == spot(600.0, 100.0)
}
