// Paints one frame, from the wall outward.
import browser

import ../camera { Camera }
import ../cord { Cord }
import ../geometry { spot }
import ../wire
import ./coils
import ./pen { Pen }
import ./receiver
import ./room

// `sharpness` is how many of the canvas's pixels there are to one of the page's.
pub fn paint(pen: Pen, cord: Cord, camera: Camera, sharpness: F64) {
  (origin, scale) = (camera.to_stage(spot(0.0, 0.0)) * sharpness, camera.zoom * sharpness)
  pen.set_transform(scale, 0, 0, scale, origin.x, origin.y)
  pen.line_join = :round
  beads = wire.beads(cord)

  room.paint_wall(pen, camera)
  coils.paint_shadow(pen, beads)
  receiver.paint_shadow(pen, cord)
  room.paint_phone(pen)
  coils.paint(pen, beads, cord.winding.spiral)
  receiver.paint(pen, cord)
}
