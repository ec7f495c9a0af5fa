// Evens out the waves, by giving each reading the means of those around it.
import ./mean { is_mean, mean }
import ./sieve {
  DampingSeconds, Limits, Spell, is_plain_sailing, is_uninterrupted, least_boat_speed,
}
import ./units { Time, degree }
import ./wind { Passage, Sample }
import ./window { Window, is_in_order }

// Such a sample is left as it is, and is in no mean.
pub fn is_stopped_or_faulty(sample: Sample) -> Bool {
  sample.boat_speed < least_boat_speed or sample.has_sensor_fault
}

// Only such a sample may be in the means of one that counts.
pub spec fn may_reach_a_cell(
  passage: Passage,
  sample: Sample,
  limits: Limits,
  struck: [Spell],
) -> Bool {
  not is_stopped_or_faulty(sample) and is_plain_sailing(passage, sample, limits, struck)
}

// The samples that one's means are of. Motoring, maneuvers and what's struck out stay out of the
// means of all other readings, or they'd reach the table that way.
pub spec fn averaged(passage: Passage, own: Sample, limits: Limits, struck: [Spell]) -> [Sample] {
  if is_plain_sailing(passage, own, limits, struck) {
    within(
      passage.samples.filter(it => may_reach_a_cell(passage, it, limits, struck)),
      own.time,
      limits.damping_seconds,
    )
  } else {
    within(
      passage.samples.filter(it => not is_stopped_or_faulty(it)),
      own.time,
      limits.damping_seconds,
    )
  }
}

spec fn within(samples: [Sample], time: Time, seconds: DampingSeconds) -> [Sample] {
  samples.filter(it => (it.time - time).abs() <= seconds)
}

pub spec fn has_means_of(damped: Sample, around: [Sample]) -> Bool {
  angles = around.sum(it => it.true_angle.abs())
  is_mean(damped.boat_speed, around.sum(it => it.boat_speed), around.size)
    and is_mean(damped.true_speed, around.sum(it => it.true_speed), around.size)
    and (is_mean(damped.true_angle.abs(), angles, around.size)
      or (damped.true_angle == -1 and is_mean(0, angles, around.size))
      or (damped.true_angle == -1799 and is_mean(1800, angles, around.size)))
}

spec fn is_between(damped: Sample, around: [Sample], value_of: fn(Sample) -> Int) -> Bool {
  around.any(it => value_of(it) <= value_of(damped))
    and around.any(it => value_of(it) >= value_of(damped))
}

// Each of the three lies between the lowest and the highest of its kind.
pub spec fn lies_among(damped: Sample, around: [Sample]) -> Bool {
  is_between(damped, around, it => it.boat_speed)
    and is_between(damped, around, it => it.true_speed)
    and is_between(damped, around, it => it.true_angle.abs())
}

// All that shows the engine or a maneuver is as it was, and so is the wind felt aboard.
pub spec fn keeps_the_rest(damped: Sample, own: Sample) -> Bool {
  damped.tack() == own.tack()
    and damped == Sample {
      ..own,
      boat_speed: damped.boat_speed,
      true_speed: damped.true_speed,
      true_angle: damped.true_angle,
    }
}

spec fn is_damped(damped: Sample, own: Sample, around: [Sample]) -> Bool {
  if is_stopped_or_faulty(own) {
    damped == own
  } else {
    has_means_of(damped, around) and lies_among(damped, around)
  }
}

pub fn damp(passage: Passage, limits: Limits, struck: [Spell]) -> Passage {
  claim if limits.damping_seconds == 0 { result == passage }
  claim result.samples.size == passage.samples.size and result.stints == passage.stints
  claim result.glimpses == passage.glimpses and result.vane == passage.vane
  claim every at, own in passage.samples { keeps_the_rest(result.samples[at], own) }
  claim if limits.damping_seconds > 0 {
    every at, own in passage.samples {
      is_damped(result.samples[at], own, averaged(passage, own, limits, struck))
    }
  }

  if limits.damping_seconds == 0 { return passage }
  samples = passage.samples
  usable = samples.filter(it => not is_stopped_or_faulty(it))
  (sailing, is_in_sailing) = plain_sailing_in(passage, limits, struck)

  // Each count is of those so far, and so is the position of the next in its list.
  var damped = List<Sample>(), usable_count = 0, sailing_count = 0
  for at, sample in samples {
    invariant damped.size == at and every i in 0..at {
      keeps_the_rest(damped[i], samples[i])
        and is_damped(damped[i], samples[i], averaged(passage, samples[i], limits, struck))
    }

    invariant usable_count == samples[..at].count(it => not is_stopped_or_faulty(it))
    invariant sailing_count
      == samples[..at].count(it => may_reach_a_cell(passage, it, limits, struck))

    if is_stopped_or_faulty(sample) {
      damped.push(sample)
    } else if is_in_sailing[at] {
      proof position_in_filter(samples, at, it => may_reach_a_cell(passage, it, limits, struck))
      damped.push(with_means(sailing, sailing_count, limits.damping_seconds))
      sailing_count += 1
      usable_count += 1
    } else {
      proof position_in_filter(samples, at, it => not is_stopped_or_faulty(it))
      damped.push(with_means(usable, usable_count, limits.damping_seconds))
      usable_count += 1
    }
  }

  passage.with_samples(damped)
}

proof fn position_in_filter(samples: [Sample], at: Size, passes: fn(Sample) -> Bool) {
  require at < samples.size and passes(samples[at])
  claim samples[..at].count(passes) < samples.filter(passes).size
  claim samples.filter(passes)[samples[..at].count(passes)] == samples[at]
}

// The samples that may reach a cell, and whether each of the passage's is one of them.
fn plain_sailing_in(
  passage: Passage,
  limits: Limits,
  struck: [Spell],
) -> (List<Sample>, List<Bool>) {
  claim result.0 == passage.samples.filter(it => may_reach_a_cell(passage, it, limits, struck))
  claim is_in_order(result.0, it => it.time)
  claim result.1.size == passage.samples.size
  claim every at, sample in passage.samples {
    result.1[at] == may_reach_a_cell(passage, sample, limits, struck)
  }

  var sailing = List<Sample>(), is_in_sailing = List<Bool>()
  for at, sample in passage.samples {
    is_in_sailing.push(
      not is_stopped_or_faulty(sample) and is_uninterrupted(passage, at, limits, struck)
    )
    if is_in_sailing[at] { sailing.push(sample) }
  }

  (sailing, is_in_sailing)
}

// A sample keeps its tack, so that no gybe is hidden. Dead ahead and dead astern would both put it
// on starboard, so on port it stays a tenth of a degree short of them.
fn with_means(samples: [Sample], at: Size, seconds: DampingSeconds) -> Sample {
  proved require at < samples.size and is_in_order(samples, it => it.time)
  claim keeps_the_rest(result, samples[at])
  claim has_means_of(result, within(samples, samples[at].time, seconds))
  claim lies_among(result, within(samples, samples[at].time, seconds))

  sample = samples[at]
  around = Window.either_side(seconds).part_of(samples, at, it => it.time)
  prove around == within(samples, sample.time, seconds)
  angle = mean(around, it => it.true_angle.abs())
  Sample {
    ..sample,
    boat_speed: mean(around, it => it.boat_speed),
    true_speed: mean(around, it => it.true_speed),
    true_angle: if sample.tack() == :port { -angle.clamp(1, 180 * degree - 1) } else { angle },
  }
}
