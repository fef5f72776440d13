// What's painted over the scene to explain it. These are sized in pixels, whatever the zoom.
import browser
import math { tau }

import ../camera { Camera, fingertip_pixels }
import ../cord { Cord }
import ../finger { place_of }
import ../geometry { Spot, spot }
import ../kinking
import ../spiral { piece_count }
import ./pen { Pen, bar, disc, outline }

const cream = "#f6ecd4"
const ring_line = 2.0

// The direction straight out from the cord at this bead, on its upper or its right side.
fn outward(cord: Cord, bead: Int) -> Spot {
  along = place_of(cord.rod.path, min(bead + 24, piece_count))
    - place_of(cord.rod.path, max(bead - 24, 0))
  side = along.normalize_or_zero().perpendicular()
  if side.x - side.y >= 0.0 { side } else { -side }
}

fn ring_radius(camera: Camera) -> F64 { 5.0 + 15.0 * camera.zoom }

spec fn shows_bead(pixel: Spot, cord: Cord, camera: Camera, bead: Int) -> Bool {
  identical(pixel, camera.to_stage(place_of(cord.rod.path, bead)))
}

// This pixel shows a place where a left-handed stretch meets a right-handed one.
spec fn shows_a_kink(pixel: Spot, cord: Cord, camera: Camera) -> Bool {
  any bead in 0..=piece_count {
    cord.winding.spiral.changes_handedness_at(bead) and shows_bead(pixel, cord, camera, bead)
  }
}

pub fn paint_rings(pen: Pen, cord: Cord, camera: Camera) {
  claim before paint_ring(_, center, _) { shows_a_kink(center, cord, camera) }
  claim every bead in 0..=piece_count {
    if cord.winding.spiral.changes_handedness_at(bead) {
      any paint_ring(_, center, _) returned _ { shows_bead(center, cord, camera, bead) }
    }
  }

  for kink in cord.winding.spiral.kinks() {
    paint_ring(pen, camera.to_stage(place_of(cord.rod.path, kink)), ring_radius(camera))
  }
}

fn paint_ring(pen: Pen, center: Spot, radius: F64) {
  pen.begin_path()
  pen.arc(center.x, center.y, radius, 0, tau)
  outline(pen, ring_line, cream)
}

// Names each kink, on alternate sides so that a pair's labels don't collide.
pub fn paint_labels(pen: Pen, cord: Cord, camera: Camera) {
  claim before paint_label(_, ring, _, _) { shows_a_kink(ring, cord, camera) }
  claim every bead in 0..=piece_count {
    if cord.winding.spiral.changes_handedness_at(bead) {
      any paint_label(_, ring, _, _) returned _ { shows_bead(ring, cord, camera, bead) }
    }
  }

  for i, kink in cord.winding.spiral.kinks() {
    side = outward(cord, kink) * if i % 2 == 0 { -1.0 } else { 1.0 }
    paint_label(pen, camera.to_stage(place_of(cord.rod.path, kink)), camera, side)
  }
}

// With its outline, a label reaches this far above and below its middle.
const label_reach = 10.0

// A label is just outside the ring that has this center, in the direction of `side`. If the top or
// the foot of the stage would cut it off there, it slides round the ring.
fn label_place(ring: Spot, camera: Camera, side: Spot) -> Spot {
  away = spot(ring_radius(camera) + 20.0, ring_radius(camera) + 12.0)
  wanted = ring + side.times(away)
  y = min(max(wanted.y, label_reach), camera.stage.y - label_reach)
  down = (y - ring.y) / away.y

  // A ring that's well off the stage takes its label with it.
  if y == wanted.y or down.abs() > 1.0 { return wanted }
  spot(ring.x + away.x * (1.0 - down * down).sqrt().copysign(side.x), y)
}

fn paint_label(pen: Pen, ring: Spot, camera: Camera, side: Spot) {
  at = label_place(ring, camera, side)
  pen.font = "italic bold 14px Georgia, serif"
  pen.text_align = :center
  pen.text_baseline = :middle
  pen.line_width = 4
  pen.stroke_style = "#10353d"
  pen.stroke_text("kink", at.x, at.y)
  pen.fill_style = cream
  pen.fill_text("kink", at.x, at.y)
}

// A magnifying glass, which shows a kink when the view has pulled too far back to make it out.
pub data Glass { center: Spot, radius: F64, subject: Spot, camera: Camera }

pub fn glass_for(cord: Cord, camera: Camera) -> Glass? {
  radius = min(100.0, 0.17 * min(camera.stage.x, camera.stage.y))
  zoom = radius / 88.0
  if zoom < 2.0 * camera.zoom { return none }

  kink = cord.finger.kink() else try cord.winding.spiral.kinks().first()
  stretch = kinking.reversed_beside(cord.winding, kink)
  bead = if stretch.size() <= 48 { (stretch.from + stretch.to) / 2 } else { kink }
  place = place_of(cord.rod.path, bead)

  margin = spot(radius + 10.0, radius + 10.0)
  subject = camera.to_stage(place)
  center = (subject + outward(cord, bead) * (radius + 64.0)).max(margin).min(camera.stage - margin)
  closer = Camera { ..camera, zoom, center: place - (center - camera.stage / 2.0) / zoom }
  Glass { center, radius, subject, camera: closer }
}

// The kink whose ring in the glass is at this pixel. Where rings overlap, it's the nearest.
pub fn magnified_kink(cord: Cord, camera: Camera, pixel: Spot) -> Int? {
  glass_for(cord, camera)?.kink_at(cord, pixel)
}

fn Glass.kink_at(self, cord: Cord, pixel: Spot) -> Int? {
  claim if result is some(kink) { @has_ring_at(cord, kink, pixel) }
  claim if result is some(kink) { cord.winding.spiral.changes_handedness_at(kink) }
  claim every bead in 0..=piece_count {
    if cord.winding.spiral.changes_handedness_at(bead) and @has_ring_at(cord, bead, pixel) {
      result is some(kink)
        and not (@distance_to_ring(cord, bead, pixel) < @distance_to_ring(cord, kink, pixel))
    }
  }

  kinks = cord.winding.spiral.kinks()
  var nearest: Int? = none
  for at, kink in kinks {
    invariant if nearest is some(best) { kinks.has(best) and @has_ring_at(cord, best, pixel) }
    invariant every other in kinks[..at] {
      if @has_ring_at(cord, other, pixel) {
        nearest is some(best)
          and not (@distance_to_ring(cord, other, pixel) < @distance_to_ring(cord, best, pixel))
      }
    }

    if not @has_ring_at(cord, kink, pixel) { continue }
    if nearest is some(best)
        and not (@distance_to_ring(cord, kink, pixel) < @distance_to_ring(cord, best, pixel)) {
      continue
    }

    nearest = kink
  }

  nearest
}

fn Glass.ring(self, cord: Cord, kink: Int) -> Spot {
  claim shows_bead(result, cord, @camera, kink)

  @camera.to_stage(place_of(cord.rod.path, kink))
}

fn Glass.distance_to_ring(self, cord: Cord, kink: Int, pixel: Spot) -> F64 {
  (@ring(cord, kink) - pixel).length()
}

// A ring that's smaller than a fingertip can be pressed from just outside, so long as it shows.
fn Glass.has_ring_at(self, cord: Cord, kink: Int, pixel: Spot) -> Bool {
  (ring, radius) = (@ring(cord, kink), ring_radius(@camera))
  (pixel - @center).length() <= @radius
    and (ring - @center).length() < @radius + radius
    and @distance_to_ring(cord, kink, pixel) <= max(radius + ring_line, fingertip_pixels)
}

// Paints the empty glass, and clips the pen to it.
pub fn Glass.open(self, pen: Pen) {
  near = @subject + (@center - @subject).normalize_or_zero() * 14.0
  bar(pen, (near.x, near.y), (@center.x, @center.y), 1.0, "rgb(246 236 212 / 0.5)")
  disc(pen, @center.x, @center.y, @radius + 3.0, cream)
  disc(pen, @center.x, @center.y, @radius, "#0f3139")
  pen.clip()
}
