// Finds the readings around a time.
import ./units { Time }

// The seconds from `start` to `end`, inclusive. It may reach beyond the first Time or the last.
pub data Window { start: Int, end: Int }

pub fn Window.either_side(time: Time, seconds: Size) -> Window {
  Window { start: time - seconds, end: time + seconds }
}

pub spec fn is_in_order<T>(items: [T], time_of: fn(T) -> Int) -> Bool {
  every later in 0..items.size {
    every earlier in 0..later { time_of(items[earlier]) < time_of(items[later]) }
  }
}

// The position of the first item in the window, and of the first that comes after it. It walks
// outward from `at`, which has to be in the window, since in a long log that beats a binary search.
pub fn Window.range_in<T>(self, items: [T], at: Size, time_of: fn(T) -> Int) -> (Size, Size) {
  proved require is_in_order(items, time_of)
  proved require at < items.size and @start <= time_of(items[at]) <= @end
  claim result.0 <= at < result.1 <= items.size
  claim every i, item in items {
    (result.0 <= i < result.1) == (@start <= time_of(item) <= @end)
  }

  var from = at, to = at + 1
  while from > 0 and time_of(items[from - 1]) >= @start { from -= 1 }
  while to < items.size and time_of(items[to]) <= @end { to += 1 }
  (from, to)
}

pub fn Window.part_of<T>(self, items: [T], at: Size, time_of: fn(T) -> Int) -> [T] {
  proved require is_in_order(items, time_of)
  proved require at < items.size and @start <= time_of(items[at]) <= @end
  claim result == items.filter(it => @start <= time_of(it) <= @end)

  (from, to) = @range_in(items, at, time_of)
  items[from..to]
}
