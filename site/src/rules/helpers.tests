// What the tests of the rules share.
import ./damping { damp }
import ./grid { Grid }
import ./sieve { Judged, Limits, Spell, Verdict, sift }
import ./track { Reading, Track }
import ./units { Angle, Speed }
import ./wind { Calibration, Passage, Sample }

// Five minutes of beam reach in 8 knots, with one reading a second. The heading is all but north,
// so that a small turn crosses that.
pub fn reach() -> List<Reading> {
  List.filled_by(300, second => Reading {
    time: second,
    boat_speed: 600,
    wind_speed: 1000,
    wind_angle: 531,
    heading: 3590,
    engine: :off,
  })
}

// For the stages that only look at the true wind and the boat's speed.
pub fn sample_in(true_speed: Speed, true_angle: Angle, boat_speed: Speed = 600) -> Sample {
  Sample {
    time: 0,
    engine: :off,
    heading: 0,
    boat_speed,
    apparent_speed: 0,
    apparent_angle: 0,
    true_speed,
    true_angle,
  }
}

pub fn judged_in(
  true_speed: Speed,
  true_angle: Angle,
  boat_speed: Speed = 600,
  verdict: Verdict = :kept,
) -> Judged {
  Judged { sample: sample_in(true_speed, true_angle, boat_speed: boat_speed), verdict }
}

// The pipeline, from a track to its verdicts.
pub fn judge_all(
  track: Track,
  limits: Limits = Limits {},
  struck: List<Spell> = [],
  calibration: Calibration = Calibration {},
) -> List<Judged> {
  sift(damp(Passage(track, calibration), limits, struck), limits, struck, Grid.usual())
}
