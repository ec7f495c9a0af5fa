fn column_for(value: Mark) -> Size? {
  (Axis.of([600, 800, 1200]) else panic("three marks make an axis")).find(value)
}

test column_for {
  499  => none
  500  => 0
  699  => 0
  700  => 1
  999  => 1
  1000 => 2
  1399 => 2
  1400 => none
}

test "an axis sorts its marks, drops repeats, and needs two" {
  expect Axis.of([90, 45, 90, 60])?.marks == some([45, 60, 90])
  expect Axis.of([45, 45]) is none
  expect Axis.of([]) is none
  expect Axis.of(List.filled_by(61, i => Mark(i))) is none
  expect Axis.of(List.filled_by(60, i => Mark(i))) is not none
}
