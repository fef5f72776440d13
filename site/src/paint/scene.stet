// Paints one frame, from the wall outward.
import browser

import ../camera { Camera }
import ../cord { Cord }
import ../geometry { spot }
import ../wire
import ./coils
import ./hands
import ./marks
import ./pen { Pen }
import ./receiver
import ./room

// `sharpness` is how many of the canvas's pixels there are to one of the page's.
pub fn paint(pen: Pen, cord: Cord, camera: Camera, sharpness: F64) {
  pen.set_transform(sharpness, 0, 0, sharpness, 0, 0)
  pen.line_join = :round
  beads = wire.beads(cord)

  through(pen, camera, () => {
    room.paint_wall(pen, camera)
    coils.paint_shadow(pen, beads)
    receiver.paint_shadow(pen, cord)
    room.paint_phone(pen)
    hands.paint_arm(pen, cord)
    coils.paint(pen, beads, cord.winding.spiral)
    receiver.paint(pen, cord)
    hands.paint_grasp(pen, cord)
    hands.paint_finger(pen, cord)
  })

  marks.paint_rings(pen, cord, camera)
  marks.paint_labels(pen, cord, camera)
  if marks.glass_for(cord, camera) is some(glass) {
    pen.save()
    glass.open(pen)
    through(pen, glass.camera, () => coils.paint(pen, beads, cord.winding.spiral))
    marks.paint_rings(pen, cord, glass.camera)
    pen.restore()
  }
}

// Paints in the scene's own units, as this camera sees them.
fn through(pen: Pen, camera: Camera, painting: fn()) {
  origin = camera.to_stage(spot(0.0, 0.0))
  pen.save()
  pen.transform(camera.zoom, 0, 0, camera.zoom, origin.x, origin.y)
  painting()
  pen.restore()
}
