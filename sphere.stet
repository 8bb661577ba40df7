// Routes on a sphere: distances, bearings, waypoints and crossings for great-circle legs, which are
// the shortest routes, and rhumb legs, which hold one compass heading.

pub module

must only panic explicitly

import ./geometry/measures
import ./geometry/position

pub type Latitude = measures.Latitude
pub type Longitude = measures.Longitude
pub type Bearing = measures.Bearing
pub type Length = measures.Length
pub type OutOfRange = measures.OutOfRange
pub type Position = position.Position
