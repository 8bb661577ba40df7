// Routes on a sphere: distances, bearings, waypoints and crossings for great-circle legs, which are
// the shortest routes, and rhumb legs, which hold one compass heading.

pub module

must only panic explicitly

import ./geometry/measures
import ./geometry/position
import ./geometry/radius { Radius }
import ./geometry/view

pub type Latitude = measures.Latitude
pub type Longitude = measures.Longitude
pub type Bearing = measures.Bearing
pub type Length = measures.Length
pub type OutOfRange = measures.OutOfRange
pub type Position = position.Position

const earth_mean_radius_meters = 6_371_008.8

pub type Sphere { size: Radius }

pub fn Sphere.new(radius: Length) -> Sphere fails OutOfRange { Sphere { size: Radius(radius) } }

// A sphere of Earth's mean radius. The real Earth is flattened, so its lengths differ from this
// one's by up to about 0.6%.
pub fn Sphere.earth() -> Sphere {
  Sphere(Length.from_meters(earth_mean_radius_meters)) catch _ { panic("Earth has a valid radius") }
}

pub fn Sphere.radius(self) -> Length { @size.length }

// The length of the shortest route. Opposite points have one too, which is half the circumference.
pub fn Sphere.distance(self, from: Position, to: Position) -> Length {
  @size.length_of(view.arc_between(from, to))
}
