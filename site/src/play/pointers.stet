// The pointers that are down, and what each is dragging.
part of play

// A pointer that's down, and where it is on the stage. The view can move under a pointer that's
// still, so this is turned into a place afresh for each frame.
data Drag { id: Int, pixel: Spot, offset: Spot = spot(0.0, 0.0), ring: Ring? = none }

// A ring in the magnifying glass: where it was pressed, and the bead that its kink was then at.
data Ring { pressed: Spot, bead: Int }

// On a touch screen, one finger can carry the receiver while another plays with the cord.
var receiver_drag: Drag? = none
var finger_drag: Drag? = none

// Where a mouse is resting on the stage.
var hovering: Spot? = none

pub live is_dragging = @receiver_drag is not none or @finger_drag is not none

pub live can_grab = @hovering is some(pixel) and grab.at(@cord, @camera, pixel) is not none

pub fn press(id: Int, pixel: Spot) {
  claim keeps_turns(old @cord.winding, @cord.winding)

  // A ring in the glass takes the kink that it shows, and leaves the receiver alone.
  claim if old @finger_drag is none
      and magnified_kink(old @cord, old @camera, pixel) is some(kink) {
    @cord.finger.kink() == kink and identical(@receiver_drag, old @receiver_drag)
  }

  place = @camera.to_world(pixel)
  match grab.at(@cord, @camera, pixel) else return {
    :ring_in_glass(kink) => {
      if @finger_drag is not none { return }
      @finger_drag = Drag { id, pixel, ring: Ring { pressed: pixel, bead: kink } }
      change_cord((edit cord) => cord.take_kink(kink))
    }
    :receiver => {
      if @receiver_drag is not none { return }
      @receiver_drag = Drag { id, pixel, offset: @cord.receiver() - place }
      change_cord((edit cord) => cord.carry_to(cord.receiver()))
    }
    :cord => {
      if @finger_drag is not none { return }
      @finger_drag = Drag { id, pixel }
      change_cord((edit cord) => cord.touch(place, @camera.reach_of_tip()))
    }
  }
}

pub fn move(id: Int, pixel: Spot) {
  claim keeps_turns(old @cord.winding, @cord.winding)

  @hovering = pixel
  if edit @receiver_drag is some(drag) and drag.id == id { drag.pixel = pixel }
  if edit @finger_drag is some(drag) and drag.id == id { drag.pixel = pixel }
}

// A pointer's last move may have come since the last frame. Letting go doesn't drop the receiver.
pub fn release(id: Int) {
  claim keeps_turns(old @cord.winding, @cord.winding)

  if @receiver_drag is some(drag) and drag.id == id {
    lead_receiver(drag)
    end_receiver_drag()
  }

  if @finger_drag is some(drag) and drag.id == id {
    lead_finger(drag)
    end_finger_drag()
  }
}

fn lead_receiver(drag: Drag) {
  place = @camera.to_world(drag.pixel) + drag.offset
  change_cord((edit cord) => cord.carry_to(place))
}

fn lead_finger(drag: Drag) {
  tip = @camera.to_world(drag.pixel)
  if drag.ring is some(ring) {
    (pressed, reach_of_tip) = (@camera.to_world(ring.pressed), @camera.reach_of_tip())
    change_cord((edit cord) => steer_kink(edit cord, ring.bead, pressed, tip, reach_of_tip))
  } else {
    change_cord((edit cord) => cord.move_finger(tip))
  }
}

// Every drag ends by one of these two. The hand goes on to where it was last sent.
fn end_receiver_drag() { @receiver_drag = none }

// A finger that Chase a kink sent isn't part of a drag, and goes on.
fn end_finger_drag() {
  if @finger_drag is none { return }
  @finger_drag = none
  change_cord((edit cord) => cord.lift_finger())
}
