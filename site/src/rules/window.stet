// Finds the readings around a time.
import ./units { Time }

pub type Reach = Int where 0 <= it <= 180

// From some seconds before a reading until some after it, inclusive.
pub data Window { before: Reach, after: Reach }

pub fn Window.either_side(seconds: Reach) -> Window { Window { before: seconds, after: seconds } }

pub fn Window.start(self, time: Time) -> Int { time - @before }

pub fn Window.end(self, time: Time) -> Int { time + @after }

pub spec fn is_in_order<T>(items: [T], time_of: fn(T) -> Time) -> Bool {
  every later in 0..items.size {
    every earlier in 0..later { time_of(items[earlier]) < time_of(items[later]) }
  }
}

// The position of the first item in the window around the one `at`, and of the first beyond it.
// It walks outward, since in a long log that beats a binary search.
pub fn Window.range_in<T>(self, items: [T], at: Size, time_of: fn(T) -> Time) -> (Size, Size) {
  proved require at < items.size and is_in_order(items, time_of)
  claim result.0 <= at < result.1 <= items.size
  claim every i, item in items {
    (result.0 <= i < result.1) == (-@before <= time_of(item) - time_of(items[at]) <= @after)
  }

  now = time_of(items[at])
  (start, end) = (@start(now), @end(now))
  var from = at, to = at + 1
  while from > 0 and time_of(items[from - 1]) >= start { from -= 1 }
  while to < items.size and time_of(items[to]) <= end { to += 1 }
  (from, to)
}

pub fn Window.part_of<T>(self, items: [T], at: Size, time_of: fn(T) -> Time) -> [T] {
  proved require at < items.size and is_in_order(items, time_of)
  claim result == items.filter(it => -@before <= time_of(it) - time_of(items[at]) <= @after)

  (from, to) = @range_in(items, at, time_of)
  proof filter_is_range(self, items, from, to, time_of(items[at]), time_of)
  items[from..to]
}

proof fn filter_is_range<T: Exact>(
  window: Window,
  items: [T],
  from: Size,
  to: Size,
  now: Time,
  time_of: fn(T) -> Time,
) {
  require from <= to <= items.size
  require every i, item in items {
    (from <= i < to) == (-window.before <= time_of(item) - now <= window.after)
  }

  claim items.filter(it => -window.before <= time_of(it) - now <= window.after) == items[from..to]
}
