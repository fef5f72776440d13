// The receiver, which is painted in the round so that it can be seen to spin.
import browser
import math { pi, tau }

import ../bodies { plug_to_handle }
import ../cord { Cord, in_turns }
import ../rod
import ./pen { Pen, bar, outline, red, shadow, sheen }

// How far each cup is from the middle of the handle.
const cup_offset = 74.0

// A cup's outline, as its radius at each distance from the receiver's axis.
const cup_profile = List.filled_by(17, i => {
  angle = F64(i) * pi / 32.0
  (34.0 - 58.0 * angle.cos(), 36.0 * angle.sin().pow(0.7))
})

// Where the cups point: across the picture, and out of it toward the player.
data Facing { across: F64, outward: F64 }

// At a whole number of turns, they point at the phone and a little toward the player.
fn facing_of(cord: Cord) -> Facing {
  angle = tau * in_turns(cord.winding.turned) + 0.5
  Facing { across: -angle.cos(), outward: angle.sin() }
}

// Puts the origin in the middle of the handle, with the plug straight below it.
pub fn place_pen(pen: Pen, cord: Cord) {
  handle = cord.rod.path.place(rod.handle)
  pen.translate(handle.x, handle.y)
  pen.rotate(cord.tilt())
}

pub fn paint_shadow(pen: Pen, cord: Cord) {
  facing = facing_of(cord)
  pen.save()
  pen.translate(14, 18)
  place_pen(pen, cord)
  pen.begin_path()
  pen.round_rect(-16.0 - 14.0 * facing.across, -cup_offset, 32, 2.0 * cup_offset, 16)
  trace_cup(pen, facing, -cup_offset)
  trace_cup(pen, facing, cup_offset)
  pen.fill_style = shadow
  pen.fill()
  pen.restore()
}

pub fn paint(pen: Pen, cord: Cord) {
  facing = facing_of(cord)
  pen.save()
  place_pen(pen, cord)
  bar(pen, (0.0, cup_offset), (0.0, plug_to_handle + 2.0), 15.0, red.edge)
  if facing.outward > 0.0 { paint_handle(pen, facing) }
  paint_cup(pen, facing, -cup_offset)
  paint_cup(pen, facing, cup_offset)
  if facing.outward <= 0.0 { paint_handle(pen, facing) }
  pen.restore()
}

fn paint_handle(pen: Pen, facing: Facing) {
  (end, bow) = (-6.0 * facing.across, -22.0 * facing.across)
  pen.begin_path()
  pen.move_to(end, -cup_offset)
  pen.bezier_curve_to(bow, -40, bow, 40, end, cup_offset)
  pen.line_cap = :butt
  outline(pen, 36.0, red.edge)
  pen.line_cap = :round
  pen.line_width = 32
  pen.stroke_style = sheen(pen, (bow - 18.0, 0.0), (bow + 26.0, 0.0))
  pen.stroke()
}

// A cup is a stack of discs. Its shape is theirs, together with the slice that joins their rims.
// All of them are traced clockwise, so that they fill as one.
fn trace_cup(pen: Pen, facing: Facing, y: F64) {
  for (distance, radius) in cup_profile {
    (x, half_width) = (distance * facing.across, radius * facing.outward.abs())
    pen.move_to(x + half_width, y)
    pen.ellipse(x, y, half_width, radius, 0, 0, tau)
  }

  side = 1.0.copysign(facing.across)
  pen.move_to(cup_profile[0].0 * facing.across, y)
  for (distance, radius) in cup_profile { pen.line_to(distance * facing.across, y - side * radius) }
  for (distance, radius) in reverse cup_profile {
    pen.line_to(distance * facing.across, y + side * radius)
  }

  pen.close_path()
}

fn paint_cup(pen: Pen, facing: Facing, y: F64) {
  pen.begin_path()
  trace_cup(pen, facing, y)
  outline(pen, 4.0, red.edge)
  pen.fill_style = sheen(pen, (-16.0, y - 34.0), (18.0, y + 40.0))
  pen.fill()

  // This is the seam where the cap screws on.
  side = if facing.across * facing.outward > 0.0 { pi } else { 0.0 }
  pen.begin_path()
  pen.ellipse(
    21.0 * facing.across,
    y,
    36.0 * facing.outward.abs(),
    36,
    0,
    side - pi / 2.0,
    side + pi / 2.0,
  )
  outline(pen, 1.5, red.shade)
  if facing.outward > 0.0 { paint_cap(pen, 34.0 * facing.across, y, facing.outward) }
}

// The face of a cup, with its holes. It's seen at a slant, and so is narrowed.
fn paint_cap(pen: Pen, x: F64, y: F64, narrowing: F64) {
  for (radius, color) in [(36.0, red.light), (28.0, red.shade)] {
    pen.begin_path()
    pen.ellipse(x, y, radius * narrowing, radius, 0, 0, tau)
    pen.fill_style = color
    pen.fill()
  }

  pen.fill_style = red.edge
  for (count, ring) in if y < 0.0 { [(1, 0.0), (6, 10.0)] } else { [(6, 9.0), (12, 19.0)] } {
    for hole in 0..count {
      angle = tau * F64(hole) / F64(count)
      pen.begin_path()
      pen.ellipse(
        x + ring * angle.cos() * narrowing,
        y + ring * angle.sin(),
        2.4 * narrowing,
        2.4,
        0,
        0,
        tau,
      )
      pen.fill()
    }
  }
}
