// The stretch of the log that the timeline shows, and the reading that's picked out in it.
import widgets/range_slider { Range }
import ./intake
import ./pipeline
import ../rules/sieve { Judged, Spell }
import ../rules/units { Time }
import ../rules/wind { Sample }

const fewest_shown = 10

// Positions among all the readings, with both ends included.
var range = Range { low: 0, high: 0 }
var pointer: Int? = none

live last = max(pipeline.track.readings.size - 1, 0)
live start_time = pipeline.track.readings.first()?.time

pub live first = min(@range.low, @last)
live end = min(@range.high + 1, pipeline.judged.size)
pub live shown: List<Judged> = pipeline.judged[@first..@end]
pub live damped: List<Sample> = pipeline.damped.samples[@first..@end]
pub live undamped: List<Sample> = pipeline.passage.samples[@first..@end]
pub live is_whole = @shown.size == pipeline.judged.size

// The position in `shown` of the reading that's picked out.
pub live cursor = match @pointer {
  some(at) if @first <= at < @first + @shown.size => at - @first
  else => @shown.size / 2
}

// What `last` and `start_time` were when the timeline last started over.
var extent: (Int, Time?)? = none

task start_over_with_other_logs {
  run while not intake.is_loading
  restart on @last, @start_time

  if @extent != some((@last, @start_time)) { show_all() }
  @extent = (@last, @start_time)
}

pub fn show_all() { @range = Range { low: 0, high: @last } }

// Shows `count` readings, or as near to that as the log and the zoom allow.
fn show_around(middle: Int, count: Int) {
  size = min(max(count, fewest_shown), @last + 1)
  low = (middle - size / 2).clamp(0, @last + 1 - size)
  @range = Range { low, high: low + size - 1 }
}

pub fn zoom_in() { show_around(@first + @cursor, @shown.size / 3) }

pub fn zoom_out() { show_around(@first + @cursor, @shown.size * 3) }

// `direction` is 1 for later, and -1 for earlier.
pub fn pan(direction: Int) {
  show_around(@first + @shown.size / 2 + direction * (@shown.size / 2), @shown.size)
}

// `from` and `to` are positions in `shown`.
pub fn narrow_to(from: Int, to: Int) {
  count = (to - from).abs() + 1
  show_around(@first + min(from, to) + count / 2, count)
}

pub fn show_spell(spell: Spell) {
  from = pipeline.track.readings.partition_point(it => it.time < spell.from)
  to = pipeline.track.readings.partition_point(it => it.time <= spell.to)
  @pointer = (from + to) / 2
  show_around((from + to) / 2, 2 * (to - from) + 60)
}

pub fn point_at(position: Int) { @pointer = @first + position }

// This is here because only a var's own file can tie a control to it.
pub view Slider() {
  <range_slider.Slider
    aria-label="Stretch shown"
    low_label="First reading shown"
    high_label="Last reading shown"
    max={@last}
    value={edit @range}
  />
}
