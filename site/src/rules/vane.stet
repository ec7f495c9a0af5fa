// A boat points about as high on one tack as on the other, so a difference shows a twisted vane.
import ./percentile { percentile }
import ./sieve { Judged }
import ./units { degree }
import ./wind { Calibration, Tack, VaneOffset }

const least_readings_a_tack = 100
const widest_close_hauled = 40 * degree

// The apparent wind angles, without their signs, of steady sailing upwind on each tack.
pub data CloseHauled { port: List<Int>, starboard: List<Int> }

pub fn CloseHauled.new(all: [Judged]) -> CloseHauled {
  var found = CloseHauled { port: [], starboard: [] }
  for judged in all {
    angle = judged.sample.apparent_angle
    if judged.verdict is :kept | :off_table and angle.abs() <= widest_close_hauled {
      if angle < 0 { found.port.push(-angle) } else { found.starboard.push(angle) }
    }
  }

  found
}

pub fn CloseHauled.on(self, tack: Tack) -> [Int] {
  if tack == :port { @port } else { @starboard }
}

pub fn CloseHauled.median(self, tack: Tack) -> Int? {
  if @on(tack).size < least_readings_a_tack { none } else { percentile(@on(tack), 50) }
}

// The offset that would even out the tacks, given the calibration that the angles were found with.
pub fn CloseHauled.even_offset(self, calibration: Calibration) -> VaneOffset? {
  VaneOffset.of(calibration.vane + ((try @median(:port)) - (try @median(:starboard))) / 2)
}

test "half the difference between the tacks is added to the offset" {
  angles = CloseHauled { port: List.filled(100, 240), starboard: List.filled(100, 300) }
  expect angles.even_offset(Calibration {}) == -30
  expect angles.even_offset(Calibration { vane: 10 }) == -20
  expect CloseHauled { ..angles, port: List.filled(99, 240) }.even_offset(Calibration {}) is none
}
