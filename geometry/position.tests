test "a place is the same however it was written" {
  expect Position(90.0, 45.0) == Position(90.0, -120.0)
  expect Position(10.0, -180.0) == Position(10.0, 180.0)
  expect Position(10.0, 350.0) == Position(10.0, -10.0)
}

test "only the poles lose their longitude" {
  expect Position(-90.0, 45.0).is_pole() and "{Position(-90.0, 45.0)}" == "90°S 0°E"
  expect not Position(89.9, 45.0).is_pole() and "{Position(89.9, 45.0)}" == "89.9°N 45°E"
}

test "a bad coordinate is named, even at a pole" {
  expect Position(151.2, -33.9) fails OutOfRange.latitude(_)
  expect Position(90.0, F64.nan()) fails OutOfRange.longitude(_)
}
