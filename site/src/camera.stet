// The view pulls back to keep the phone, the cord and the receiver in sight.
import ./cord { Cord }
import ./geometry { Spot, spot }

const closest_zoom = 1.6

// A fingertip reaches this far, however far the view has pulled back.
pub const fingertip_pixels = 18.0

// The stage's size is in pixels, and `center` is the place that shows in the middle of it.
pub data Camera { stage: Spot, center: Spot, zoom: F64 }

data Bounds { low: Spot, high: Spot }

fn Bounds.including(self, place: Spot, margin: F64) -> Bounds {
  Bounds {
    low: @low.min(place - spot(margin, margin)),
    high: @high.max(place + spot(margin, margin)),
  }
}

// The phone, the call's words beside it, and room for the cord to move without the view following.
const always_shown = Bounds { low: spot(-170.0, -340.0), high: spot(470.0, 400.0) }

fn bounds_of(cord: Cord) -> Bounds {
  var bounds = always_shown.including(cord.receiver(), 175.0)
  for place in cord.rod.path.places() { bounds = bounds.including(place.xy(), 60.0) }
  bounds
}

fn fitted(bounds: Bounds, stage: Spot) -> Camera {
  size = bounds.high - bounds.low
  zoom = min(min(stage.x / size.x, stage.y / size.y), closest_zoom)
  Camera { stage, center: bounds.low.mix(bounds.high, 0.5), zoom }
}

pub fn Camera.new(cord: Cord, stage: Spot) -> Camera { fitted(bounds_of(cord), stage) }

pub fn Camera.to_stage(self, place: Spot) -> Spot { (place - @center) * @zoom + @stage / 2.0 }
pub fn Camera.to_world(self, pixel: Spot) -> Spot { (pixel - @stage / 2.0) / @zoom + @center }

// How far a fingertip reaches, in the scene's own units.
pub fn Camera.reach_of_tip(self) -> F64 { 12.0 + fingertip_pixels / @zoom }

// While something is being dragged the view only widens, since closing in would move the scene
// under the pointer.
pub fn Camera.follow(edit self, cord: Cord, seconds: F64, is_dragging: Bool) {
  var bounds = bounds_of(cord)
  if is_dragging {
    bounds = bounds.including(@to_world(spot(0.0, 0.0)), 0.0).including(@to_world(@stage), 0.0)
  }

  wanted = fitted(bounds, @stage)
  rate = if is_dragging { 12.0 } else if wanted.zoom < @zoom { 8.0 } else { 3.0 }
  share = min(seconds * rate, 1.0)
  @center = @center.mix(wanted.center, share)
  @zoom = 1.0 / ((1.0 - share) / @zoom + share / wanted.zoom)
}
