import ./course { BeatAngle, RunAngle }
import ./helpers { judged_in }
import ./sieve { Verdict }
import ./units { Angle }

fn small_grid() -> Grid {
  Grid {
    winds: Axis.of([800, 1000]) else panic("two marks make an axis"),
    angles: Axis.of([600, 900, 1500]) else panic("three marks make an axis"),
  }
}

fn beat_from(angles: [Angle], least_readings: u8) -> Mark? {
  sailed_angles(angles.map(it => judged_in(800, it)), small_grid(), Method { least_readings })
    .get(800, :beat)
}

test beat_from {
  [], 1                     => none
  [199, 551], 1             => none
  [200], 1                  => 200
  [550], 1                  => 550
  [424], 1                  => 420
  [-425], 1                 => 430
  [400, -410, 440, -450], 4 => 410
  [299, 400, 410], 3        => none
  [300, 400, 499], 3        => 400
  [300, 400, 500], 3        => none
  [540, 560, 569], 3        => 540
}

type Pick = Int where 0 <= it < 4
type Least = Int where 1 <= it <= 3
type Off = Int where 0 <= it <= 550

// It's `off` from 15° if it `is_upwind`, and otherwise from a dead run.
data Shot { wind: Pick, is_upwind: Bool, off: Off, is_port: Bool, fate: Pick, fault: Verdict }

fn Shot.angle(self) -> Int {
  if @is_upwind { 150 + @off } else { 1799 - @off }
}

fn Shot.verdict(self) -> Verdict { [Verdict.kept, :kept, :off_table, @fault][@fate] }

test "the angles move as a plain model's do" (
  shots: List<Shot>,
  least: Least,
  beat: BeatAngle?,
  run: RunAngle?,
) {
  var grid = small_grid()
  if beat is some(angle) { grid.own.beats[800] = angle }
  if run is some(angle) { grid.own.runs[800] = angle }
  var expected = copy grid.own
  for (wind, first, last) in [(800, 0, 1), (1000, 2, 2)] {
    steady = shots
      .filter(it => first <= it.wind <= last and it.verdict() is :kept | :off_table)
      .map(it => it.angle())
    for (low, high) in [(200, 550), (1300, 1800)] {
      in_range = steady.filter(it => low <= it <= high).sorted()
      if in_range.is_empty() { continue }
      median = in_range[(in_range.size - 1) / 2]
      angle = median - median % 10 + if median % 10 >= 5 { 10 } else { 0 }
      count = steady.count(it => {
        it >= min(450, angle - 100)
          and [angle, 600, 900, 1500].min_by(mark => ((mark - it).abs(), -mark)) == some(angle)
      })

      if count < least { continue }
      if low == 200 { expected.beats[wind] = angle } else { expected.runs[wind] = angle }
    }
  }

  all = shots.map(
    it => judged_in(
      [700, 899, 900, 1100][it.wind],
      it.angle() * if it.is_port { -1 } else { 1 },
      verdict: it.verdict(),
    )
  )
  expect sailed_angles(all, grid, Method { least_readings: least }) == expected
}
