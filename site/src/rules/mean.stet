// To the nearest whole number, with halves up.
pub spec fn is_mean(value: Int, total: Int, count: Int) -> Bool {
  (2 * value - 1) * count <= 2 * total < (2 * value + 1) * count
}

pub fn mean<T>(items: [T], value_of: fn(T) -> Int) -> Int {
  require items.size > 0
  proved require items.all(it => value_of(it) >= 0)
  claim is_mean(result, items.sum(value_of), items.size)
  claim items.any(it => value_of(it) <= result) and items.any(it => value_of(it) >= result)

  (2 * items.sum(value_of) + items.size) / (2 * items.size)
}
