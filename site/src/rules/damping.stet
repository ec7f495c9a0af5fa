// Evens out the waves, by giving each reading the means of those around it.
import ./sieve { DampingSeconds, Limits, Spell, is_fair_at }
import ./units { Time, degree }
import ./wind { Passage, Sample }

// Motoring, maneuvers and what's struck out stay out of the means of all other readings, or they'd
// reach the table that way.
pub fn damp(passage: Passage, limits: Limits, struck: [Spell]) -> Passage {
  if limits.damping_seconds == 0 { return passage }
  samples = passage.samples
  var are_fair = List<Bool>(), fair = List<Sample>()
  for at, sample in samples {
    are_fair.push(is_fair_at(passage, at, limits, struck))
    if are_fair[at] { fair.push(sample) }
  }

  var damped = List<Sample>()
  for at, sample in samples {
    pool = if are_fair[at] { fair[..] } else { samples[..] }
    damped.push(with_means(sample, near(pool, sample.time, limits.damping_seconds)))
  }

  passage.with_samples(damped)
}

fn near(samples: [Sample], time: Time, seconds: DampingSeconds) -> [Sample] {
  from = samples.partition_point(it => it.time < time - seconds)
  to = samples.partition_point(it => it.time <= time + seconds)
  samples[from..to]
}

// A sample keeps its tack, so that no gybe is hidden. Dead ahead and dead astern would both put it
// on starboard, so on port it stays a tenth of a degree short of them.
fn with_means(sample: Sample, around: [Sample]) -> Sample {
  angle = mean(around, it => it.true_angle.abs())
  Sample {
    ..sample,
    boat_speed: mean(around, it => it.boat_speed),
    true_speed: mean(around, it => it.true_speed),
    true_angle: if sample.tack() == :port { -angle.clamp(1, 180 * degree - 1) } else { angle },
  }
}

fn mean(samples: [Sample], value_of: fn(Sample) -> Int) -> Int {
  (2 * samples.sum(value_of) + samples.size) / (2 * samples.size)
}
