test "a latitude runs from pole to pole" {
  expect Latitude(90.0).degrees == 90.0 and Latitude(-90.0).degrees == -90.0
  expect Latitude(each(90.00000000000001, -91.0, F64.nan(), F64.infinity())) fails :latitude(_)
}

test "a longitude is wrapped, and one that's in range keeps every digit" {
  (given, wrapped) = each(
    (-0.1, -0.1),
    (-1e-300, -1e-300),
    (180.0, 180.0),
    (-180.0, 180.0),
    (350.0, -10.0),
    (-190.0, 170.0),
    (900.0, 180.0),
    (1e20, -80.0),
  )

  expect Longitude(given).degrees == wrapped
}

test "a bearing is wrapped, and is never 360" {
  (given, wrapped) = each((-90.0, 270.0), (360.0, 0.0), (-1e-20, 0.0), (12.3, 12.3))
  expect Bearing(given).degrees == wrapped
}

test "numbers that aren't finite are refused" {
  number = each(F64.nan(), F64.infinity(), -F64.infinity())
  expect Longitude(number) fails :longitude(_)
  expect Bearing(number) fails :bearing(_)
  expect Length.from_meters(number) fails :length(_)
}

test "a length converts between units, and can't be negative or overflow" {
  expect Length.from_nautical_miles(1000.0).kilometers() == 1852.0
  expect Length.from_kilometers(926.0).nautical_miles() == 500.0
  expect Length.from_meters(-1.0) fails :length(_)
  expect Length.from_kilometers(F64.max_value()) fails :length(_)
}

test "measures print with their units" {
  expect "{Latitude(-33.5)} {Longitude(200.0)}" == "33.5°S 160°W"
  expect "{Bearing(-0.0)} {Length.from_meters(2.5)}" == "0° 2.5 m"
  expect "{OutOfRange.latitude(91.0)}" == "a latitude must be from -90 to 90 degrees, not 91"
}

// A caller's atan2 or division would tell the two zeros apart, though `==` doesn't.
test "no measure holds a negative zero" {
  number = each(
    Latitude(-0.0).degrees,
    Longitude(each(-0.0, -360.0)).degrees,
    Bearing(each(-0.0, -360.0)).degrees,
    Length.from_meters(-0.0).meters,
  )

  expect number.bits() == 0
}
