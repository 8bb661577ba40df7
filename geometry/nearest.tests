// Few legs round this way, and which ones do changes with the formulas, so this builds the case.
test "an end is chosen if rounding hid its dip" {
  start = Candidate { fraction: 0.0, arc: 40.0, is_dip: each(false, true) }
  end = Candidate { fraction: 1.0, arc: 10.0, is_dip: false }
  expect nearest_of([start, end]) == (end, [])
}
