// Describes the readings behind a cell.
import ./mean { mean }
import ./percentile { percentile }
import ./polar { speeds_of }
import ./sieve { Spell }
import ./wind { Sample, Tack }

// After a longer break, or on the other tack, a cell's readings make a new spell.
const longest_break = 60

// The wind and the angle are means, which show where in its cell the evidence really lies.
pub data Summary {
  count: Size,
  spell: Spell,
  wind: Int,
  angle: Int,
  slowest: Int,
  median: Int,
  fastest: Int,
}

// The samples have to be in order of time.
pub fn summarize(samples: [Sample]) -> Summary? {
  speeds = speeds_of(samples)
  Summary {
    count: samples.size,
    spell: Spell { from: (try samples.first()).time, to: (try samples.last()).time },
    wind: mean(samples, it => it.true_speed),
    angle: mean(samples, it => it.true_angle.abs()),
    slowest: try speeds.min(),
    median: try percentile(speeds, 50),
    fastest: try speeds.max(),
  }
}

pub data SpellSummary { tack: Tack, summary: Summary }

// Five hundred readings from one spell say less than the same number from ten.
pub fn spells_in(samples: [Sample]) -> List<SpellSummary> {
  var spells = List<SpellSummary>(), start = 0
  for end in 1..=samples.size {
    last = samples[end - 1]
    goes_on = samples.get(end) is some(next)
      and next.time - last.time <= longest_break
      and next.tack() == last.tack()
    if not goes_on {
      summary = summarize(samples[start..end]) else panic("a spell has a reading")
      spells.push(SpellSummary { tack: last.tack(), summary })
      start = end
    }
  }

  spells
}

// Counts values in bars of equal width, the first of which starts at `start`.
pub data Bars { start: Int, width: Int, count: Size } where width > 0

// At most about `most` bars, on round numbers, that cover `lowest` to `highest`.
pub fn Bars.covering(lowest: Int, highest: Int, most: Int = 24) -> Bars {
  width = [2, 5, 10, 20, 50, 100, 200].first_where(it => it * most >= highest - lowest) else 500
  start = (lowest.floor_div(width) - 1) * width
  Bars { start, width, count: (highest - start) / width + 2 }
}

pub fn Bars.end(self) -> Int { @start + @width * @count }

pub fn Bars.tally(self, values: [Int]) -> List<Int> {
  var counts = List.filled(@count, 0)
  for value in values { counts[(value - @start) / @width] += 1 }
  counts
}

test "the bars leave an empty one at each end" {
  bars = Bars.covering(580, 649)
  expect bars == Bars { start: 575, width: 5, count: 16 }
  expect bars.tally([580, 584, 585, 649]) == [0, 2, 1, 0, 0, 0, 0, 0, 0, 0, 0, 0, 0, 0, 1, 0]
}

test "the bars count every value" (values: List<u16>) {
  numbers = values.map(it => Int(it))
  expect Bars.covering(numbers.min() else 0, numbers.max() else 0).tally(numbers).sum()
    == values.size
}
