import ../cord { reach }

test "the loupe stays on the stage, has the reversed coils in its middle, and goes when they're near" {
  var pulled = Cord()
  stage = each(spot(940.0, 700.0), spot(390.0, 480.0))
  expect loupe_for(pulled, Camera { stage, center: spot(0.0, 0.0), zoom: 0.2 }) is none

  pulled.carry_to(spot(reach, 0.0))
  pulled.run(900)
  [from, to] = pulled.winding.spiral.kinks() else panic("a pull leaves two kinks")
  loupe = loupe_for(pulled, Camera(pulled, stage)) else panic("the view is far back")
  expect (loupe.camera.to_stage(place_of(pulled.rod.path, (from + to) / 2)) - loupe.center).length()
    < 1e-6
  expect loupe.radius <= loupe.center.x <= stage.x - loupe.radius
  expect loupe.radius <= loupe.center.y <= stage.y - loupe.radius
  expect loupe_for(pulled, Camera { stage, center: spot(0.0, 0.0), zoom: 0.8 }) is none
}
