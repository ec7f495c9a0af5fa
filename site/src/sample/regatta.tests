// The simulation knows the truth, so it shows whether the pipeline finds that.
import ../rules/bins { Bins }
import ../rules/helpers { judge_all }
import ../rules/grid { Grid }
import ../rules/polar { Method, Polar }
import ../rules/sieve { Limits }
import ../rules/track { Track }
import ../rules/vane { CloseHauled }
import ../rules/wind { Calibration }

fn regatta() -> List<Instant> { Day.all.flat_map(day => simulate_day(day)) }

fn track_of(instants: [Instant]) -> Track { Track(instants.map(it => it.reading)) }

test "even the loosest limits keep nothing but real sailing" {
  loosest = Limits {
    settle_seconds: 15,
    turn_degrees: 30,
    wind_swing: 1000,
    speed_swing: 1000,
    angle_swing: 1000,
  }

  instants = regatta()
  all = judge_all(track_of(instants), limits: loosest)
  expect all.size == instants.size and all.count(it => it.verdict == :kept) > all.size / 2
  for i, judged in all {
    if judged.verdict == :kept { expect instants[i].doing == :sailing }
  }
}

test "the twist in the vane is found to half a degree" {
  offset = CloseHauled(judge_all(track_of(regatta()))).even_offset(Calibration {})
  expect offset is some(tenths) and (F64(tenths) / 10.0 + vane_error).abs() <= 0.5
}

// A cell's readings needn't lie at its middle, so it's compared with the truth where they do lie.
// The crew's trim wanders by 2% for minutes at a time, and the test allows twice that.
test "each target is within 4% of the boat's real speed in the wind of its readings" {
  all = judge_all(track_of(regatta()), calibration: Calibration { vane: -30 })
  bins = Bins(all, Grid.usual())
  var measured = 0
  for cell in Polar(bins, Grid.usual(), [], Method { percentile: 50 }).cells() {
    speed = cell.target.speed() else continue
    samples = bins.at(cell.place)
    var real = samples.map(it => real_speed(F64(it.true_speed) / 100.0, F64(it.true_angle) / 10.0))
    real.sort_with((a, b) => a < b)
    expect (F64(speed) / 100.0 / real[real.size / 2] - 1.0).abs() < 0.04
    measured += 1
  }

  expect measured >= 55
}
