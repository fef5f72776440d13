// Each puzzle is solved on the page, by mouse and by touch.
import test_tabs { BrowserTab, becomes_true, css, wait }

import ./camera { Camera }
import ./cord { Cord }
import ./finger
import ./geometry { Spot }
import ./paint/marks
import ./picture { canvas, stage_of }
import ./puzzle { Puzzle }
import ./visit { is_dragging, is_fixed_at, kinks, open, shares, solved_in, strip, tenths, timer }

with test_tabs

// The twin is a cord that has the same done to it as the page's, and so tells where that one is.
type Player {
  tab: BrowserTab,
  is_touch: Bool,
  twin: Cord,
  camera: Camera,
  is_dragging: Bool = false,
}

fn either_player(puzzle: Puzzle) -> Player {
  (address, is_touch) = ("/?puzzle={puzzle.number()}", each(false, true))
  tab = open(address, is_touch: is_touch)
  if is_touch { tab.resize(390, 800) }
  var player = Player {
    tab,
    is_touch,
    twin: puzzle.cord(),
    camera: Camera(puzzle.cord(), stage_of(tab)),
  }

  player.press("Start again")
  player
}

fn Player.press(self, button: Str) {
  if @is_touch { @tab.tap(button) } else { @tab.click(button) }
}

fn Player.pause(edit self, time: Duration) {
  wait(time)
  for _ in 0..time.ms() / 100 {
    @twin.run(24)
    @camera.follow(@twin, 0.1, @is_dragging)
  }
}

fn Player.take_kink(edit self, index: Int) {
  place = finger.place_of(@twin.rod.path, @twin.winding.spiral.kinks()[index])
  @press_at(@camera.to_stage(place))
  @twin.touch(place, 5.0)
}

fn Player.press_at(edit self, pixel: Spot) {
  if @is_touch {
    @tab.finger_down(canvas, pixel.x, pixel.y)
  } else {
    picture.point(@tab, pixel)
    @tab.pointer_down()
  }

  @is_dragging = true
}

fn Player.move_to(edit self, place: Spot) {
  pixel = @camera.to_stage(place)
  if @is_touch { @tab.finger_move(canvas, pixel.x, pixel.y) } else { picture.point(@tab, pixel) }
  @twin.move_finger(place)
}

// Follows the cord, a few coils at a time.
fn Player.lead(edit self, from: Int, to: Int) {
  steps = (to - from).abs().ceil_div(4)
  for step in 1..=steps {
    @move_to(finger.place_of(@twin.rod.path, 12 * (from + (to - from) * step / steps)))
    @pause(200ms)
  }
}

fn Player.let_go(edit self) {
  if @is_touch { @tab.finger_up() } else { @tab.pointer_up() }
  @twin.lift_finger()
  @is_dragging = false
}

fn is_solved(tab: BrowserTab) -> Bool { solved_in(tab) is not none }
fn bubble(tab: BrowserTab) -> Text { tab.texts(css(".bubble"))[0] }

test "1 is solved by chasing and braiding, which stops the timer and leads on to 2" {
  set_time_limit(180s)
  player = either_player(:hidden_braid)
  tab = player.tab
  always(
    () => is_fixed_at(tab, "−6"),
    () => {
      expect strip(tab) == ["2 kinks", "3 coils reversed"] and tab.is_visible("No twirls left")
      for button in ["Twirl left", "Twirl right", "Let it hang"] { expect tab.is_disabled(button) }
      for key in ["a", "d", "h"] { tab.press(key) }
      tab.scroll_by(canvas, 0.0, 120.0)
      player.press("Chase a kink")
      wait(10s)
      expect strip(tab) == ["No kinks"] and (tenths(shares(tab)[1]) + 26).abs() <= 1
      expect not is_solved(tab) and bubble(tab) == "…"

      player.press("Ends together")
      wait(5s)
      expect solved_in(tab) == "Solved in 0:11" and timer(tab) == "On hold 0:11"
      expect bubble(tab) == "“Where did that come from?”"
      wait(5s)
      expect timer(tab) == "On hold 0:11" and bubble(tab) == "…"
    },
  )

  player.press("Next puzzle")
  expect tab.address() == "/?puzzle=2" and is_fixed_at(tab, "−4") and not is_solved(tab)
}

test "2 is solved with all four twirls, after a try that wasted one" {
  set_time_limit(180s)
  player = either_player(:office_phone)
  tab = player.tab
  opening: List<Text> = ["4 kinks", "5 coils reversed"]
  expect is_fixed_at(tab, "−4") and strip(tab) == opening and tab.is_visible("4 twirls left")
  player.press("Twirl left")
  for _ in 0..4 { tab.press("d") }
  wait(3s)
  expect is_fixed_at(tab, "−2") and tab.is_visible("No twirls left")
  player.press("Start again")
  expect is_fixed_at(tab, "−4") and strip(tab) == opening and tab.is_visible("4 twirls left")
  expect timer(tab) == "On hold 0:00"

  for _ in 0..2 {
    player.press("Chase a kink")
    wait(10s)
  }

  for twirl in 0..4 {
    wait(1s)
    expect not is_solved(tab)
    if twirl < 2 or player.is_touch {
      player.press("Twirl right")
    } else if twirl == 2 {
      tab.press("d")
    } else {
      tab.scroll_by(canvas, 0.0, 120.0)
    }
  }

  wait(3s)
  expect is_fixed_at(tab, "0") and tab.is_visible("No twirls left") and is_solved(tab)
}

test "3 is solved by reversing more coils, with no turns at all" {
  set_time_limit(180s)
  var player = either_player(:from_nothing)
  tab = player.tab
  always(
    () => is_fixed_at(tab, "0"),
    () => {
      player.pause(2s)
      player.take_kink(0)
      player.lead(1, 4)
      player.let_go()
      player.press("Ends together")
      expect becomes_true(8s, () => is_solved(tab))
    },
  )

  expect tenths(shares(tab)[1]) >= 30
}

// In puzzle 3, drags the ring in the glass on to the receiver, and keeps the pointer down.
fn dragging_from_the_glass() -> Player {
  var player = either_player(:from_nothing)
  player.press("Pull straight")
  player.twin.carry_to(picture.pulled_twin(player.tab).hand_target)
  player.pause(4s)
  glass = marks.glass_for(player.twin, player.camera) else panic("the view is far back")
  player.press_at(glass.camera.to_stage(finger.place_of(player.twin.rod.path, 12)))
  player.move_to(player.twin.receiver())
  player
}

// The frames are a tenth of a second apart.
fn expect_solved_in_a_second(tab: BrowserTab) {
  wait(800ms)
  expect not is_solved(tab)
  wait(300ms)
  expect is_solved(tab)
}

test "3 is solved with a kink that was dropped on the receiver, and has stalled" {
  set_time_limit(180s)
  var player = dragging_from_the_glass()
  tab = player.tab
  player.let_go()
  wait(3s)
  expect strip(tab) == ["1 kink", "6 coils reversed"] and shares(tab)[0] == "+12.0"
  expect not is_solved(tab)
  player.press("Ends together")
  expect becomes_true(8s, () => tenths(shares(tab)[1]) >= 30)
  expect_solved_in_a_second(tab)
  expect is_fixed_at(tab, "0")
}

test "3 isn't solved while the pointer holds a kink that has stalled" {
  set_time_limit(180s)
  var player = dragging_from_the_glass()
  tab = player.tab
  wait(3s)
  tab.press("e")
  wait(8s)
  expect tenths(shares(tab)[1]) >= 30 and not is_solved(tab)
  player.let_go()
  expect_solved_in_a_second(tab)
}

test "4 isn't solved until the kink is let go, and then stays solved" {
  set_time_limit(180s)
  var player = either_player(:round_them_up)
  tab = player.tab
  always(
    () => is_fixed_at(tab, "−12"),
    () => {
      player.pause(2s)
      expect strip(tab)[0] == "6 kinks"
      player.take_kink(1)
      player.lead(16, 66)
      wait(3s)
      expect strip(tab) == ["2 kinks", "6 coils reversed"] and not is_solved(tab)
      player.let_go()
      wait(2s)
      result = solved_in(tab) else panic("it isn't solved")
      player.press("Chase a kink")
      wait(10s)
      expect strip(tab) == ["No kinks"] and solved_in(tab) == result
    },
  )
}

test "in 4, Undo passes over a press that shifts nothing, and leaves the result and the best time" {
  set_time_limit(180s)
  var player = either_player(:round_them_up)
  tab = player.tab
  player.pause(2s)
  player.take_kink(1)
  player.lead(16, 48)
  player.let_go()
  player.pause(3s)
  moved = kinks(tab)
  expect strip(tab)[0] == "4 kinks"
  player.take_kink(2)
  player.pause(200ms)
  expect is_dragging(tab)
  player.let_go()
  expect kinks(tab) == moved

  player.press("Undo")
  player.twin.undo()
  player.pause(5s)
  expect strip(tab) == ["6 kinks", "6 coils reversed"]
  expect kinks(tab) == [14, 16, 39, 41, 64, 66].map(coils => 12 * coils)

  player.take_kink(1)
  player.lead(16, 66)
  player.let_go()
  wait(2s)
  (result, time) = (solved_in(tab) else panic("it isn't solved"), timer(tab))
  player.press("Undo")
  wait(5s)
  expect strip(tab)[0] == "6 kinks" and solved_in(tab) == result and timer(tab) == time
  player.press("Puzzles")
  expect tab.texts(css(".best")) == [result.replace("Solved in", "Best")]
}

test "5 stalls until it's let hang, and isn't solved until it's picked up" {
  set_time_limit(180s)
  player = either_player(:too_tight)
  tab = player.tab
  player.press("Chase a kink")
  wait(5s)
  expect is_fixed_at(tab, "−24") and strip(tab) == ["1 kink", "6 coils reversed"]
  expect not is_solved(tab)
  player.press("Let it hang")
  wait(20s)
  expect strip(tab) == ["No kinks"] and shares(tab)[0] == "0.0" and not is_solved(tab)
  player.press("Pick it up")
  wait(3s)
  expect is_fixed_at(tab, "0") and is_solved(tab)
}

test "6 is solved by dragging one stretch to each end" {
  set_time_limit(180s)
  var player = either_player(:gold_tips)
  tab = player.tab
  always(
    () => is_fixed_at(tab, "−20"),
    () => {
      for (from, to) in [(25, 3), (55, 77)] {
        player.pause(3s)
        expect not is_solved(tab)
        player.take_kink(1)
        player.lead(from, to)
        player.let_go()
      }

      wait(2s)
    },
  )

  expect strip(tab)[0] == "2 kinks" and is_solved(tab)
}

test "6 is solved a second after a chase stalls with gold at both ends" {
  set_time_limit(180s)
  var player = either_player(:gold_tips)
  tab = player.tab
  player.pause(3s)
  player.take_kink(2)
  player.lead(55, 78)
  player.let_go()
  expect 77 * 12 <= kinks(tab)[2] <= 78 * 12
  player.press("Chase a kink")
  expect becomes_true(5s, () => strip(tab) == ["2 kinks", "4 coils reversed"])
  expect_solved_in_a_second(tab)
  expect is_fixed_at(tab, "−20") and strip(tab) == ["2 kinks", "4 coils reversed"]
}

test "7 is solved by two pulls, with five twirls between them" {
  set_time_limit(180s)
  player = either_player(:twins)
  tab = player.tab
  player.press("Pull straight")
  wait(4s)
  player.press("Ends together")
  wait(3s)
  for _ in 0..5 { player.press("Twirl left") }
  wait(3s)
  expect strip(tab)[0] == "2 kinks" and not is_solved(tab)
  player.press("Pull straight")
  wait(4s)
  expect is_fixed_at(tab, "−5") and strip(tab)[0] == "4 kinks" and is_solved(tab)
}

test "8 is solved by leading its kink down a hanging cord, and has no next puzzle" {
  set_time_limit(300s)
  var player = either_player(:inside_out)
  tab = player.tab
  player.press("Let it hang")
  player.twin.let_hang()
  player.pause(5s)
  player.take_kink(0)
  player.move_to(player.twin.receiver())
  expect becomes_true(55s, () => tab.is_visible("No kinks"))
  player.let_go()
  wait(12s)
  expect not is_solved(tab)
  player.press("Pick it up")
  wait(3s)
  expect is_fixed_at(tab, "−160") and strip(tab) == ["No kinks", "80 coils reversed"]
  expect is_solved(tab) and not tab.is_visible("Next puzzle")
}

test "a tap on a kink that falls between two frames still breaks the second" {
  set_time_limit(180s)
  var player = either_player(:round_them_up)
  tab = player.tab
  player.pause(2s)
  player.take_kink(1)
  player.lead(16, 66)
  player.pause(1s)
  for _ in 0..3 {
    player.let_go()
    player.pause(700ms)
    player.take_kink(0)
  }

  expect not is_solved(tab)
  player.let_go()
  wait(1200ms)
  expect is_solved(tab)
}

test "a drop and a catch that fall between two frames still break the second" {
  set_time_limit(180s)
  tab = open("/?puzzle=5")
  for key in ["c", "h"] { tab.press(key) }
  wait(20s)
  tab.press("h")
  for _ in 0..4 {
    wait(700ms)
    for _ in 0..2 { tab.press("h") }
  }

  expect is_fixed_at(tab, "0") and not is_solved(tab)
  wait(1200ms)
  expect is_solved(tab)
}
