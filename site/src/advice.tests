// A player who fidgets at random, and then does just what the advice says.
import random

import ./call { Call, Pastime }
import ./cord { Cord, at_ease, reach, together }
import ./geometry { spot }
import ./spiral { Handedness }
import ./tangles

type Move =
  | twirl(Handedness)
  | twirl_toward_zero
  | pull
  | together
  | chase
  | hang
  | pick_up
  | new_cord
  | swing(laps: Int)
  | lift_over_phone(laps: Int)

// What a line of advice asks for, in the order that it asks.
fn moves_for(advice: Str) -> List<Move> {
  match advice {
    "Drag the receiver far away, until the cord is nearly straight." => [:pull]
    "It won’t kink while it’s twisted to the right. Twirl left." => [:twirl(:left)]
    "Hold it there, and give it a twirl to the left." => [:twirl(:left)]
    "It won’t kink again until it’s had some slack. Bring the ends together." => [:together]
    "Drag a ringed kink along the cord, and right off one end." => [:chase]
    "Twirl a few turns in, and then let it hang." => [:twirl(:right)]
    "Now let it hang." => [:hang]
    "Watch the receiver spin the twist away." => []
    "Pick the receiver up." => [:pick_up]
    "Bring the ends together, and twirl right until Braids reaches +3." => [
      :together, :twirl(:right),
    ]
    "Pull it straight, and keep twirling left. Each coil takes two turns." => [:pull, :twirl(:left)]
    "Let it hang, and chase every kink off the end." => [:hang, :chase]
    "Get the turns back to 0, with the receiver in your hand." => [:pick_up, :twirl_toward_zero]
    "A new cord is cheating. Spoil this one first." => [:pull, :twirl(:left)]
    "The cord can’t take any more twist. Let it hang for a while." => [:hang]
    "You’ve reversed the whole cord! To start it back, pull it straight and twirl right." => [
      :pull, :twirl(:right),
    ]
    "The cord is wound round the phone. Drag it back, or take a new cord." => [:new_cord]
    "The cord is wound round the receiver. Let it hang to free it." => [:hang]
    else => panic("the player doesn't know what to make of: {advice}")
  }
}

type Player { call: Call = Call(), cord: Cord = Cord() }

// A button that's grayed out does nothing.
fn Player.make(edit self, move: Move) {
  match move {
    :twirl(handedness) => if @cord.winding.can_twirl(handedness) { @cord.twirl(handedness) }
    :twirl_toward_zero => if @cord.winding.grip is :held(turns) and turns != 0 {
      @make(:twirl(if turns > 0 { :left } else { :right }))
    }
    :pull => @cord.carry_to(spot(reach, 0.0))
    :together => @cord.carry_to(together)
    :chase => if not @cord.winding.spiral.kinks().is_empty() { @cord.chase_a_kink() }
    :hang => @cord.let_hang()
    :pick_up => if not @cord.is_held() { @cord.carry_to(at_ease) }
    :new_cord => {
      @cord = Cord()
      @call.forget_cord()
    }
    :swing(laps) => tangles.swing(edit @cord, laps)
    :lift_over_phone(laps) => tangles.lift_over_phone(edit @cord, laps)
  }
}

fn Player.wait(edit self, frames: Int) {
  for _ in 0..frames {
    @cord.run(4)
    @call.watch(@cord, 1.0 / 60.0)
  }
}

fn Player.fidget(edit self, edit dice: random.Rng) {
  move: Move = [Move.twirl(:left), :twirl(:right), :pull, :together, :chase, :hang][dice.below(6)]
  for _ in 0..=dice.below(16) { @make(move) }
  @wait(dice.below(240))
}

// The player reads the advice once in this many frames, and gives up after a minute and a half.
fn Player.follow_advice(edit self, pastime: Pastime, frames: Int) {
  for _ in 0..90 * 60 / frames {
    if @call.done.has(pastime) { return }
    for move in moves_for(@call.advice(@cord)) { @make(move) }
    @wait(frames)
  }

  panic("{pastime.name} isn't done, and the advice is: {@call.advice(@cord)}")
}

test "whatever a player has done in between, following the advice gets each pastime done" {
  set_time_limit(120s)
  var player = Player {}, dice = random.new(each(0..12))
  for pastime in Pastime.all {
    for _ in 0..dice.below(4) { player.fidget(edit dice) }
    player.follow_advice(pastime, 20 + dice.below(70))
  }

  expect player.call.next() is none
}

// Before each pastime, a copy of the player strays, and has to find the way back.
fn expect_a_way_back(stray: fn(edit Player)) {
  var player = Player {}
  for pastime in Pastime.all {
    var strayed = copy player
    stray(edit strayed)
    strayed.follow_advice(pastime, 30)
    player.follow_advice(pastime, 30)
  }

  expect player.call.next() is none
}

test "following the advice gets each pastime done, from any pose of a cord that's twirled to its limit" {
  set_time_limit(120s)
  handedness = each(Handedness.left, :right)
  pose: List<Move> = each([:together], [:pull], [:pull, :chase], [:pull, :hang])
  expect_a_way_back((edit player) => {
    player.make(:pick_up)
    while player.cord.winding.can_twirl(handedness) { player.make(:twirl(handedness)) }
    for move in pose {
      player.make(move)
      player.wait(300)
    }
  })
}

test "following the advice gets each pastime done, however the cord has been whirled about" {
  set_time_limit(120s)
  laps = each(-3, -2, 2, 3)
  whirl = each(Move.swing(laps), :lift_over_phone(laps))
  expect_a_way_back((edit player) => player.make(whirl))
}
