// Exact pans and power-of-two zooms.
import bytes { Bytes }
import json { Json }
import ./coordinate { OutOfRange }
import ./meaning { is_nearest_multiple, two_to }
import ./position { Position }

// Takes a point p to (p - center) * 2^zoom. Any run of pans and zooms comes to just one of these,
// so transforms that do the same thing are equal.
//
// As a camera, it takes the world to the screen: `center` is the point in the middle of the screen,
// and one unit of the world is 2^zoom units of the screen.
pub data Transform<n> { center: Position<n>, zoom: Int }

pub Transform<n> is Json, Bytes

// For claims: exactly where the transform takes a point, on one axis.
pub spec fn Transform.image<n>(self, point: Position<n>, axis: Int) -> Int {
  require 0 <= axis < n

  point.exact_scaled(axis, @zoom) - @center.exact_scaled(axis, @zoom)
}

pub fn Transform.identity<n>() -> Transform<n> { Transform { center: Position.origin(), zoom: 0 } }

// Moves every point by the offset.
pub fn Transform.panning<n>(offset: Position<n>) -> Transform<n> {
  Transform { center: offset.negated(), zoom: 0 }
}

// Multiplies distances by 2^power, and leaves the point `about` where it is.
pub fn Transform.zooming<n>(power: Int, about: Position<n>) -> Transform<n> fails OutOfRange {
  Transform { center: about.minus(about.scaled(opposite(power))), zoom: power }
}

pub fn Transform.apply<n>(self, point: Position<n>) -> Position<n> fails OutOfRange {
  claim if succeeds {
    every i in 0..n { result.exact(i) == @image(point, i) }
  }

  offset = point.minus(@center)
  proof position.sum_scales(point, @center, offset, 0, @zoom)
  offset.scaled(@zoom)
}

// Returns the point that `apply` takes to this one, such as the place under the pointer.
pub fn Transform.unapply<n>(self, image: Position<n>) -> Position<n> fails OutOfRange {
  claim if succeeds {
    every i in 0..n {
      result.exact(i) == @center.exact(i) + image.exact_scaled(i, -@zoom)
    }
  }

  @center.plus(image.scaled(opposite(@zoom)))
}

// Returns the transform that applies self first, and then `next`.
pub fn Transform.then<n>(self, next: Transform<n>) -> Transform<n> fails OutOfRange {
  zoom = @zoom.checked_add(next.zoom) else fail OutOfRange {}
  Transform { center: @unapply(next.center), zoom }
}

pub fn Transform.inverse<n>(self) -> Transform<n> fails OutOfRange {
  Transform { center: @center.negated().scaled(@zoom), zoom: opposite(@zoom) }
}

// For claims: this is a camera moved to its nearest point on a grid through the world's origin,
// whose points are 2^power apart on the screen.
pub spec fn Transform.is_snapped_from<n>(self, camera: Transform<n>, power: Int) -> Bool {
  @zoom == camera.zoom and every i in 0..n {
    is_nearest_multiple(@center.exact(i), camera.center.exact(i), two_to(power - camera.zoom))
  }
}

// Moves a camera to the nearest point of a grid through the world's origin, whose points are
// 2^power apart on the screen.
internal fn Transform.snapped<n>(self, power: Int) -> Transform<n> {
  claim result.is_snapped_from(self, power)

  in_world = i128(power) - @zoom
  Transform { center: Position.by_axis(i => @center.axes[i].snapped(in_world)), zoom: @zoom }
}

fn opposite(power: Int) -> Int fails OutOfRange {
  if power == Int.min_value() { fail OutOfRange {} }
  -power
}
