// The sizes of the phone and the receiver. The cord leaves the phone at the origin.
import ./geometry { Spot, Vector, share_nearest, vector }

// All the points within `radius` of a line. Seen from the front, that is: a body reaches out from
// the wall to the player, so the cord can't slip round the back of it and lose its turns that way.
pub data Body { from: Vector, to: Vector, radius: F64 }

pub const phone = Body { from: vector(0.0, -200.0), to: vector(0.0, -80.0), radius: 76.0 }

// The distance from the cord's plug to the middle of the receiver, where the hand holds it.
pub const plug_to_handle = 112.0

pub fn receiver(plug: Vector, handle: Vector) -> Body {
  Body { from: plug.mix(handle, 0.3), to: plug.mix(handle, 1.7), radius: 34.0 }
}

// How far outside the body this point is. It's negative inside.
pub fn Body.gap(self, point: Spot) -> F64 {
  flat = Vector.of(point, 0.0)
  (flat - @from.mix(@to, share_nearest(@from, @to, flat))).xy().length() - @radius
}

// The shortest step that takes a ball of this radius out of the body, if it's in it.
pub fn Body.way_out(self, center: Vector, radius: F64) -> Vector? {
  flat = vector(center.x, center.y)
  away = flat - @from.mix(@to, share_nearest(@from, @to, flat))
  reach = @radius + radius
  if away.length_squared() >= reach * reach { return none }
  away.normalize_or_zero() * (reach - away.length())
}
