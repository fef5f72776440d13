// The hand that holds the receiver, and the finger that plays with the cord.
import browser

import ../cord { Cord }
import ../finger
import ../geometry { Spot }
import ./pen { Pen, bar }
import ./receiver

const skin = "#c98d62"
const nail = "#e7bd9e"
const crease = "#7c4a2e"

// The thumb and the arm go behind the receiver and the cord.
pub fn paint_arm(pen: Pen, cord: Cord) {
  if not cord.is_held() { return }
  pen.save()
  receiver.place_pen(pen, cord)
  limb(pen, (58.0, -12.0), (40.0, -48.0), 20.0)
  pen.translate(66, 4)
  pen.rotate(wrist_bend(cord))
  paint_forearm(pen)
  pen.restore()
}

// The wrist bends back as the receiver leans, so that the arm goes on coming from the right.
fn wrist_bend(cord: Cord) -> F64 { (0.45 - 0.75 * cord.tilt()).clamp(-0.6, 0.6) }

// The back of the hand, and four fingers across the handle.
pub fn paint_grasp(pen: Pen, cord: Cord) {
  if not cord.is_held() { return }
  pen.save()
  receiver.place_pen(pen, cord)
  limb(pen, (62.0, -3.0), (62.0, 6.0), 56.0)
  for (y, tip) in [(26.0, 4.0), (10.0, -5.0), (-7.0, -8.0), (-24.0, -4.0)] {
    limb(pen, (52.0, y * 0.9), (tip, y), 16.0)
    bar(pen, (tip, y), (tip + 4.0, y), 8.5, nail)
  }

  // These hide the outlines where the fingers and the wrist join the hand.
  bar(pen, (62.0, -3.0), (62.0, 6.0), 54.0, skin)
  pen.translate(66, 4)
  pen.rotate(wrist_bend(cord))
  bar(pen, (0.0, 0.0), (26.0, 0.0), 44.0, skin)
  pen.restore()
}

// It runs along the x axis from the middle of the hand, and fades away up its sleeve.
fn paint_forearm(pen: Pen) {
  limb(pen, (10.0, 0.0), (54.0, 0.0), 44.0)
  sleeve = pen.create_linear_gradient(120, 0, 260, 0)
  sleeve.add_color_stop(0, "rgb(226 214 186)")
  sleeve.add_color_stop(1, "rgb(226 214 186 / 0)")
  pen.fill_style = sleeve
  pen.begin_path()
  pen.move_to(74, -27)
  pen.bezier_curve_to(100, -44, 190, -42, 260, -46)
  pen.line_to(260, 46)
  pen.bezier_curve_to(190, 46, 100, 48, 74, 27)
  pen.fill()

  pen.begin_path()
  pen.round_rect(50, -29, 32, 58, 7)
  pen.fill_style = "#f1e6cb"
  pen.fill()
  for rib in -3..=3 {
    bar(pen, (54.0, F64(rib) * 7.5), (78.0, F64(rib) * 7.5), 1.5, "#c4b48e")
  }
}

fn limb(pen: Pen, from: (F64, F64), to: (F64, F64), width: F64) {
  bar(pen, from, to, width + 3.0, crease)
  bar(pen, from, to, width, skin)
}

fn fingertip(cord: Cord) -> Spot? {
  if cord.finger is :dragging_cord(node, _) { return cord.rod.path.place(node).xy() }
  finger.place_of(cord.rod.path, try cord.finger.kink())
}

// The finger comes in from the lower right, and stops short so that the kink can still be seen.
pub fn paint_finger(pen: Pen, cord: Cord) {
  tip = fingertip(cord) else return
  pen.save()
  pen.translate(tip.x, tip.y)
  pen.rotate(0.6)
  pen.translate(112, 16)
  paint_forearm(pen)
  limb(pen, (0.0, -18.0), (-26.0, -36.0), 18.0)
  limb(pen, (-6.0, 0.0), (-6.0, 6.0), 54.0)
  for (y, knuckle) in [(27.0, -26.0), (14.0, -36.0), (-1.0, -42.0)] {
    limb(pen, (-10.0, y * 0.8), (knuckle, y), 15.0)
  }

  limb(pen, (-20.0, -16.0), (-92.0, -16.0), 16.0)
  bar(pen, (-92.0, -16.0), (-88.0, -16.0), 8.5, nail)
  bar(pen, (-6.0, 0.0), (-6.0, 6.0), 52.0, skin)
  bar(pen, (0.0, 0.0), (26.0, 0.0), 44.0, skin)
  pen.restore()
}
