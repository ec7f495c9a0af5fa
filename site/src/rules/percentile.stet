pub type Percentile = Int where 1 <= it <= 99

// The smallest of the values that at least `percent` in a hundred of them don't exceed.
pub spec fn is_percentile(value: Int, values: [Int], percent: Percentile) -> Bool {
  values.has(value)
    and 100 * values.count(it => it <= value) >= percent * values.size
    and 100 * values.count(it => it < value) < percent * values.size
}

// Nothing is interpolated, so a target is always the speed of one of its readings.
pub fn percentile(values: [Int], percent: Percentile) -> Int? {
  claim (result is none) == values.is_empty()
  claim if result is some(value) { is_percentile(value, values, percent) }

  if values.is_empty() { return none }
  in_order = values.sorted()
  rank = (percent * values.size + 99) / 100
  in_order[rank - 1]
}

test percentile {
  [], 50                              => none
  [7], 1                              => 7
  [7], 99                             => 7
  [40, 10, 30, 20], 50                => 20
  [40, 10, 30, 20], 51                => 30
  [5, 5, 5, 9], 75                    => 5
  [10, 9, 8, 7, 6, 5, 4, 3, 2, 1], 90 => 9
}
