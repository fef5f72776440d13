fn run(edit rod: Rod, load: Load, seconds: F64) {
  for _ in 0..(seconds / tick_seconds).to_int_clamped() { rod.tick(load) }
}

test "a held receiver goes to the hand, upright, and the cord sags between the two" {
  var rod = Rod()
  run(edit rod, Load { hand: vector(300.0, -112.0) }, 3.0)
  places = rod.path.places()
  expect (places[handle] - vector(300.0, -112.0)).length() < 3.0
  expect tilt(places[plug], places[handle]).abs() < 0.2
  expect places[41].y > 380.0 and (places[41].x - 150.0).abs() < 15.0
}

test "a receiver that's let go ends up under the phone, upside down" {
  var rod = Rod()
  run(edit rod, Load {}, 6.0)
  places = rod.path.places()
  expect places[handle].x.abs() < 10.0 and places[plug].y > 900.0
  expect (tilt(places[plug], places[handle]) - pi).abs() < 0.1
}

test "a finger pulls the cord aside, but not behind the receiver" {
  var rod = Rod()
  run(edit rod, Load { hand: vector(300.0, -112.0), finger: (41, vector(700.0, -100.0)) }, 2.0)
  places = rod.path.places()

  // The finger is only so strong, but it gets the cord well past the receiver.
  expect places[41].x > 450.0
  receiver = bodies.receiver(places[plug], places[handle])
  expect places[..plug - 3].all(place => receiver.way_out(place, 0.0) is none)
}
