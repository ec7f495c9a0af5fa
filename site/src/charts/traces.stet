// The geometry of the timeline. Readings are spaced evenly, so a night ashore takes no room.
import ../rules/sieve { Judged, Verdict, longest_silence }
import ../rules/units { bearing_of, signed_turn }
import ../rules/wind { Sample }

// Every path is drawn in a box of this size, which the page stretches to fit.
pub const width = 1000
pub const height = 100

const most_slices = 500

// The readings that share one upright sliver of the timeline.
pub data Slice { from: Size, to: Size, left: F64, right: F64 }

pub fn slices(count: Size) -> List<Slice> {
  total = min(count, most_slices)
  List.filled_by(total, i => Slice {
    from: i * count / total,
    to: (i + 1) * count / total,
    left: (F64(i * width) / F64(total)).round_to(2),
    right: (F64((i + 1) * width) / F64(total)).round_to(2),
  })
}

pub table Quantity | label: Str            | step: Int {
  boat_speed       | "Boat speed"          | 100
  apparent_speed   | "Apparent wind speed" | 100
  true_speed       | "True wind speed"     | 100
  true_angle       | "True wind angle"     | 100
  wind_direction   | "True wind direction" | 50
}

// A direction is measured from the first one, so that a northerly doesn't leap from 359° to 0°.
fn Quantity.value_in(self, sample: Sample, first: Sample) -> Int {
  match self {
    :boat_speed => sample.boat_speed
    :apparent_speed => sample.apparent_speed
    :true_speed => sample.true_speed
    :true_angle => sample.true_angle
    :wind_direction =>
      first.wind_direction() + signed_turn(first.wind_direction(), sample.wind_direction())
  }
}

pub fn Quantity.axis_label(self, value: Int) -> Text {
  match self {
    :true_angle =>
      "{value.abs() / 10}°{if value < 0 { " P" } else if value > 0 { " S" } else { "" }}"
    :wind_direction => "{(bearing_of(i32(value)) / 10).zero_pad(3)}°"
    else => "{value / 100} kn"
  }
}

pub data Trace { lowest: Int, highest: Int, path: Text }

// The line visits each slice's lowest and highest value, so no spike is lost at any zoom.
pub fn Trace.new(all: [Sample], quantity: Quantity) -> Trace {
  values = all.map(it => quantity.value_in(it, all[0]))
  lowest = (values.min() else 0).floor_div(quantity.step) * quantity.step
  highest = ((values.max() else 0).floor_div(quantity.step) + 1) * quantity.step
  var path = ""
  for slice in slices(all.size) {
    inside = values[slice.from..slice.to]
    x = ((slice.left + slice.right) / 2.0).round_to(2)
    for value in [inside.min() else lowest, inside.max() else lowest] {
      y = (F64(height * (highest - value)) / F64(highest - lowest)).round_to(1)
      path.add("{if path.is_empty() { "M" } else { "L" }}{x} {y}")
    }
  }

  Trace { lowest, highest, path }
}

// A path for each verdict, in the order of `Verdict.all`. Each slice is stacked by their shares.
pub fn verdict_bands(all: [Judged]) -> List<Text> {
  var paths: List<Text> = List.filled(Verdict.all.size, "")
  for slice in slices(all.size) {
    var counts = List.filled(Verdict.all.size, 0), stacked = 0
    for judged in all[slice.from..slice.to] { counts[Int(judged.verdict)] += 1 }
    for i, count in counts {
      if count == 0 { continue }
      bottom = height - height * stacked / (slice.to - slice.from)
      stacked += count
      top = height - height * stacked / (slice.to - slice.from)
      paths[i].add("M{slice.left} {top}H{slice.right}V{bottom}H{slice.left}z")
    }
  }

  paths
}

// Covers the slices in which nothing was kept.
pub fn discarded_shade(all: [Judged]) -> Text {
  slices(all.size)
    .filter(slice => all[slice.from..slice.to].all(it => it.verdict != :kept))
    .map(slice => "M{slice.left} 0H{slice.right}V{height}H{slice.left}z")
    .join("")
}

// An upright line wherever the log falls silent.
pub fn gap_lines(all: [Judged]) -> Text {
  var path = ""
  for slice in slices(all.size) {
    for i in max(slice.from, 1)..slice.to {
      if all[i].sample.time - all[i - 1].sample.time > longest_silence {
        path.add("M{slice.left} 0V{height}")
        break
      }
    }
  }

  path
}
