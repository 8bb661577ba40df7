test "right angles are exact" {
  expect sin_cos(90.0) == (1.0, 0.0) and sin_cos(-90.0) == (-1.0, 0.0)
  expect sin_cos(each(180.0, -180.0)) == (0.0, -1.0)
  expect atan2(1.0, 0.0) == 90.0 and atan2(0.0, -1.0) == 180.0
}

test "every quadrant agrees with radians" {
  for whole in -360..=360 {
    degrees = F64(whole) + 0.25
    expect sin(degrees).is_near(degrees.to_radians().sin(), 1e-15)
    expect cos(degrees).is_near(degrees.to_radians().cos(), 1e-15)
  }
}
