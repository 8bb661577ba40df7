import math { pi }
import random
import sphere { Length, Position, Sphere }
import ./model { rounding, unit_sphere }
import ./places

test "a radius is over 0, and small enough for every length to be finite" {
  expect Sphere(Length.from_meters(each(0.0, 1e308))) fails :radius(_)
  huge = Sphere(Length.from_meters(1e307))
  expect huge.radius().meters == 1e307
  expect huge.distance(Position(0.0, 0.0), Position(0.0, 180.0)).meters == pi * 1e307
}

test "the equator is about ten thousand kilometers from a pole" {
  distance = Sphere.earth().distance(Position(0.0, 12.0), Position(90.0, 0.0))
  expect distance.kilometers().is_near(10_007.557, 0.001)
}

test "opposite points are half a circumference apart" {
  place = each(Position(90.0, 0.0), Position(0.0, 0.0), Position(40.4, -3.7))
  expect unit_sphere().distance(place, model.opposite(place)).meters == pi
}

test "a tiny step across the 180th meridian keeps its digits" {
  step = 2.0.powi(-40)
  distance = unit_sphere().distance(Position(60.0, 180.0 - step), Position(60.0, step - 180.0))
  expect (distance.meters / step.to_radians()).is_near(1.0, 1e-15)
}

test "distances agree with the angle between vectors" (seed: u32) {
  var rng = random.new(seed)
  for _ in 0..100 {
    (a, b) = places.any_pair(edit rng)
    expect unit_sphere().distance(a, b).meters.is_near(model.angle(a, b), rounding)
    expect unit_sphere().distance(a, a).meters == 0.0
  }
}
