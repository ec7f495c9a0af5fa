// A boat points about as high on one tack as on the other, so a difference shows a twisted vane.
import ./percentile { percentile }
import ./sieve { Judged }
import ./units { degree }
import ./wind { Calibration, Tack, VaneOffset }

const least_readings_a_tack = 100
const widest_close_hauled = 40 * degree

// The apparent wind angles of steady sailing. They reach past close-hauled, which a new offset
// moves.
pub data CloseHauled { angles: List<Int> }

pub fn CloseHauled.new(all: [Judged]) -> CloseHauled {
  steady = all.filter(it => it.verdict is :kept | :off_table)
  angles = steady.map(it => Int(it.sample.apparent_angle))
  CloseHauled { angles: angles.filter(it => it.abs() <= 2 * widest_close_hauled) }
}

// One tack's angles without their signs, as they'd be if `shift` were added to the vane.
pub fn CloseHauled.on(self, tack: Tack, shift: Int = 0) -> List<Int> {
  side = if tack == :port { -1 } else { 1 }
  @angles.map(it => side * (it + shift)).filter(it => 0 < it <= widest_close_hauled)
}

pub fn CloseHauled.median(self, tack: Tack, shift: Int = 0) -> Int? {
  angles = @on(tack, shift: shift)
  if angles.size < least_readings_a_tack { none } else { percentile(angles, 50) }
}

// The offset that would even out the tacks, given the calibration that the angles were found with.
// Each guess changes which readings count as close-hauled, so it's refined a few times.
pub fn CloseHauled.even_offset(self, calibration: Calibration) -> VaneOffset? {
  var shift = 0
  for _ in 0..4 {
    shift += ((try @median(:port, shift: shift)) - (try @median(:starboard, shift: shift))) / 2
  }

  VaneOffset.of(calibration.vane + shift)
}

test "half the difference between the tacks is added to the offset" {
  found = CloseHauled { angles: List.filled(100, -240) + List.filled(100, 300) }
  expect found.even_offset(Calibration {}) == -30
  expect found.even_offset(Calibration { vane: 10 }) == -20
  expect CloseHauled { angles: found.angles[1..] }.even_offset(Calibration {}) is none
}
