test "a twirl to the right swings the cups toward the player, and on to the right" {
  var twirled = Cord()
  start = facing_of(twirled)
  twirled.twirl(:right)
  while in_turns(twirled.winding.turned) < 0.17 { twirled.tick() }
  expect start.across < -0.8 and facing_of(twirled).outward > 0.99
  while in_turns(twirled.winding.turned) < 0.42 { twirled.tick() }
  expect facing_of(twirled).across > 0.99
}
