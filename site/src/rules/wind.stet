// Corrects the sensors, and takes the boat's own motion out of the wind that's felt aboard.
import ./glimpses { Glimpses }
import ./percentile { is_percentile }
import ./stints { Stints }
import ./track { Engine, Reading, Track }
import ./units { Angle, Bearing, Speed, Time, angle_of, bearing_of }
import ./window { Window }

pub type VaneOffset = Int where -300 <= it <= 300
pub type Percent = Int where -30 <= it <= 30

// Each is what to add to a sensor's reading. The vane's is in tenths of a degree, to starboard.
pub data Calibration { vane: VaneOffset = 0, wind_percent: Percent = 0, boat_percent: Percent = 0 }

pub table Tack | label: Str {
  port         | "Port"
  starboard    | "Starboard"
}

// A boat's speed is checked against those in this window.
const fault_window = Window.either_side(15)

// A corrected reading, with its true wind. A sensor's fault is found before damping can hide it.
pub data Sample {
  time: Time,
  engine: Engine,
  heading: Bearing,
  boat_speed: Speed,
  apparent_speed: Speed,
  apparent_angle: Angle,
  true_speed: Speed,
  true_angle: Angle,
  has_sensor_fault: Bool = false,
}

// A boat is on port tack when the wind comes over its left side.
pub fn Sample.tack(self) -> Tack {
  if @true_angle < 0 { :port } else { :starboard }
}

// The compass direction that the true wind blows from.
pub fn Sample.wind_direction(self) -> Bearing { bearing_of(i32(@heading + @true_angle)) }

// The glimpses are as they were logged, so `vane` has yet to be added to their wind angles.
pub type Passage {
  pub readonly samples: List<Sample>,
  pub readonly stints: Stints,
  pub readonly glimpses: Glimpses,
  pub readonly vane: VaneOffset,
}
  claim every later in 0..@samples.size {
    every earlier in 0..later { @samples[earlier].time < @samples[later].time }
  }

// A speed with a percentage added, to the nearest hundredth of a knot that a Speed can hold.
spec fn is_scaled(corrected: Speed, logged: Speed, percent: Percent) -> Bool {
  (100 * corrected - min(logged * (100 + percent), 100 * 100_000)).abs() <= 50
}

// Each sensor gets its own correction and no other, and true wind comes from the corrected values.
pub spec fn is_corrected(sample: Sample, reading: Reading, calibration: Calibration) -> Bool {
  sample.time == reading.time
    and sample.heading == reading.heading
    and is_scaled(sample.boat_speed, reading.boat_speed, calibration.boat_percent)
    and is_scaled(sample.apparent_speed, reading.wind_speed, calibration.wind_percent)
    and (sample.apparent_angle - reading.wind_angle - calibration.vane) % 3600 == 0
    and (sample.true_speed, sample.true_angle)
      == true_wind(sample.apparent_speed, sample.apparent_angle, sample.boat_speed)
}

// The masthead feels no wind, or the boat makes over twice the median of the speeds around it.
pub spec fn is_checked(sample: Sample, track: Track, calibration: Calibration) -> Bool {
  speeds = track.readings
    .filter(it => (it.time - sample.time).abs() <= 15)
    .map(it => Int(scaled(it.boat_speed, calibration.boat_percent)))
  every median: Int {
    if is_percentile(median, speeds, 50) {
      sample.has_sensor_fault == (sample.apparent_speed == 0 or sample.boat_speed > 2 * median)
    }
  }
}

pub fn Passage.new(track: Track, calibration: Calibration) -> Passage {
  // No calibration adds or drops a reading, or hides the engine or a turn.
  claim result.samples.size == track.readings.size and result.stints == track.stints
  claim result.glimpses == track.glimpses and result.vane == calibration.vane
  claim every i, sample in result.samples {
    reading = track.readings[i]
    sample.engine == reading.engine and is_corrected(sample, reading, calibration)
  }

  claim every i, sample in result.samples {
    sample.boat_speed == scaled(track.readings[i].boat_speed, calibration.boat_percent)
  }

  claim every sample in result.samples { is_checked(sample, track, calibration) }

  Passage {
    samples: List.filled_by(track.readings.size, at => sample_at(track, at, calibration)),
    stints: track.stints,
    glimpses: track.glimpses,
    vane: calibration.vane,
  }
}

pub fn Passage.with_samples(self, take samples: List<Sample>) -> Passage {
  proved require samples.size == @samples.size
  proved require every at, sample in samples { sample.time == @samples[at].time }

  Passage { samples, stints: @stints, glimpses: @glimpses, vane: @vane }
}

// Whether a wind angle that was logged is over the left side, once it's corrected.
pub fn Passage.is_to_port(self, logged: Angle) -> Bool {
  claim result == (angle_of(i32(logged + @vane)) < 0)

  corrected = logged + @vane
  -1800 < corrected < 0 or corrected > 1800
}

fn sample_at(track: Track, at: Size, calibration: Calibration) -> Sample {
  require at < track.readings.size
  claim result.engine == track.readings[at].engine
  claim result.boat_speed == scaled(track.readings[at].boat_speed, calibration.boat_percent)
  claim is_corrected(result, track.readings[at], calibration)
    and is_checked(result, track, calibration)

  reading = track.readings[at]
  boat_speed = scaled(reading.boat_speed, calibration.boat_percent)
  apparent_speed = scaled(reading.wind_speed, calibration.wind_percent)
  apparent_angle = angle_of(i32(reading.wind_angle + calibration.vane))
  (true_speed, true_angle) = true_wind(apparent_speed, apparent_angle, boat_speed)
  near = fault_window.part_of(track.readings, at, it => it.time)
  Sample {
    time: reading.time,
    engine: reading.engine,
    heading: reading.heading,
    boat_speed,
    apparent_speed,
    apparent_angle,
    true_speed,
    true_angle,
    has_sensor_fault: apparent_speed == 0 or is_a_spike(boat_speed, near, calibration),
  }
}

// A speed is over twice the median just if it's over twice half of the speeds, which needs no sort.
fn is_a_spike(speed: Speed, near: [Reading], calibration: Calibration) -> Bool {
  spec speeds = near.map(it => Int(scaled(it.boat_speed, calibration.boat_percent)))
  claim every median: Int {
    if is_percentile(median, speeds, 50) { result == (speed > 2 * median) }
  }

  2 * near.count(it => speed > 2 * scaled(it.boat_speed, calibration.boat_percent)) >= near.size
}

pub fn scaled(speed: Speed, percent: Percent) -> Speed {
  min((speed * (100 + percent) + 50) / 100, 100_000)
}

fn nearest_speed(hundredths: F64) -> Speed { hundredths.round().to_int_clamped(0, 100_000) }

// Moving ahead makes a headwind as strong as the boat's speed. What's left without it is true wind.
fn true_wind(speed: Speed, angle: Angle, boat_speed: Speed) -> (Speed, Angle) {
  radians = (F64(angle) / 10.0).to_radians()
  from_ahead = F64(speed) * radians.cos() - F64(boat_speed)
  from_starboard = F64(speed) * radians.sin()
  tenths = (from_starboard.atan2(from_ahead).to_degrees() * 10.0).round()
  strength = (from_ahead * from_ahead + from_starboard * from_starboard).sqrt()
  (nearest_speed(strength), angle_of(i32(tenths.to_int_clamped(-1800, 1800))))
}
