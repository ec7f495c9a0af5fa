// Evens out the waves, by giving each reading the means of those around it.
import ./mean { is_mean, mean }
import ./sieve { DampingSeconds, Limits, Spell, is_fair, is_fair_at, least_boat_speed }
import ./units { Time, degree }
import ./wind { Passage, Sample }
import ./window { Window, is_in_order }

// One that's stopped or has a sensor fault is left as it is, and is in no mean.
pub fn is_sound(sample: Sample) -> Bool {
  sample.boat_speed >= least_boat_speed and not sample.has_fault
}

// The samples that one's means are of. Motoring, maneuvers and what's struck out stay out of the
// means of all other readings, or they'd reach the table that way.
pub spec fn averaged(passage: Passage, own: Sample, limits: Limits, struck: [Spell]) -> [Sample] {
  if is_fair(passage, own, limits, struck) {
    within(
      passage.samples.filter(it => is_sound(it) and is_fair(passage, it, limits, struck)),
      own.time,
      limits.damping_seconds,
    )
  } else {
    within(passage.samples.filter(it => is_sound(it)), own.time, limits.damping_seconds)
  }
}

spec fn within(samples: [Sample], time: Time, seconds: DampingSeconds) -> [Sample] {
  samples.filter(it => (it.time - time).abs() <= seconds)
}

pub spec fn has_means_of(damped: Sample, around: [Sample]) -> Bool {
  angles = around.sum(it => it.true_angle.abs())
  is_mean(damped.boat_speed, around.sum(it => it.boat_speed), around.size)
    and is_mean(damped.true_speed, around.sum(it => it.true_speed), around.size)
    and (is_mean(damped.true_angle.abs(), angles, around.size)
      or (damped.true_angle == -1 and is_mean(0, angles, around.size))
      or (damped.true_angle == -1799 and is_mean(1800, angles, around.size)))
}

spec fn is_between(damped: Sample, around: [Sample], value_of: fn(Sample) -> Int) -> Bool {
  around.any(it => value_of(it) <= value_of(damped))
    and around.any(it => value_of(it) >= value_of(damped))
}

// Each of the three lies between the lowest and the highest of its kind.
pub spec fn lies_among(damped: Sample, around: [Sample]) -> Bool {
  is_between(damped, around, it => it.boat_speed)
    and is_between(damped, around, it => it.true_speed)
    and is_between(damped, around, it => it.true_angle.abs())
}

// All that shows the engine or a maneuver is as it was, and so is the wind felt aboard.
pub spec fn keeps_the_rest(damped: Sample, own: Sample) -> Bool {
  damped.tack() == own.tack()
    and damped == Sample {
      ..own,
      boat_speed: damped.boat_speed,
      true_speed: damped.true_speed,
      true_angle: damped.true_angle,
    }
}

spec fn is_damped(damped: Sample, own: Sample, around: [Sample]) -> Bool {
  if is_sound(own) {
    has_means_of(damped, around) and lies_among(damped, around)
  } else {
    damped == own
  }
}

pub fn damp(passage: Passage, limits: Limits, struck: [Spell]) -> Passage {
  claim if limits.damping_seconds == 0 { result == passage }
  claim result.samples.size == passage.samples.size and result.stints == passage.stints
  claim result.glimpses == passage.glimpses and result.vane == passage.vane
  claim every at, own in passage.samples { keeps_the_rest(result.samples[at], own) }
  claim if limits.damping_seconds > 0 {
    every at, own in passage.samples {
      is_damped(result.samples[at], own, averaged(passage, own, limits, struck))
    }
  }

  if limits.damping_seconds == 0 { return passage }
  samples = passage.samples
  (fair, are_fair) = fair_in(passage, limits, struck)
  sound = samples.filter(it => is_sound(it))

  // The counts are of those so far, and so give the next one's position in its list.
  var damped = List<Sample>(), sound_count = 0, fair_count = 0
  for at, sample in samples {
    invariant damped.size == at and every i in 0..at {
      keeps_the_rest(damped[i], samples[i])
        and is_damped(damped[i], samples[i], averaged(passage, samples[i], limits, struck))
    }

    if is_sound(sample) {
      (pool, position) = if are_fair[at] {
        (fair[..], fair_count)
      } else {
        (sound[..], sound_count)
      }

      window = Window.either_side(sample.time, limits.damping_seconds)
      damped.push(with_means(sample, window.part_of(pool, position, it => it.time)))
      sound_count += 1
      if are_fair[at] { fair_count += 1 }
    } else {
      damped.push(sample)
    }
  }

  passage.with_samples(damped)
}

// The samples that are sound and fair, and whether each of the passage's is fair.
fn fair_in(passage: Passage, limits: Limits, struck: [Spell]) -> (List<Sample>, List<Bool>) {
  claim result.0
    == passage.samples.filter(it => is_sound(it) and is_fair(passage, it, limits, struck))
  claim is_in_order(result.0, it => it.time)
  claim result.1.size == passage.samples.size
  claim every at, sample in passage.samples {
    result.1[at] == is_fair(passage, sample, limits, struck)
  }

  var fair = List<Sample>(), are_fair = List<Bool>()
  for at, sample in passage.samples {
    are_fair.push(is_fair_at(passage, at, limits, struck))
    if is_sound(sample) and are_fair[at] { fair.push(sample) }
  }

  (fair, are_fair)
}

// A sample keeps its tack, so that no gybe is hidden. Dead ahead and dead astern would both put it
// on starboard, so on port it stays a tenth of a degree short of them.
fn with_means(sample: Sample, around: [Sample]) -> Sample {
  proved require around.has(sample)
  claim keeps_the_rest(result, sample)
  claim has_means_of(result, around)
  claim lies_among(result, around)

  angle = mean(around, it => it.true_angle.abs())
  Sample {
    ..sample,
    boat_speed: mean(around, it => it.boat_speed),
    true_speed: mean(around, it => it.true_speed),
    true_angle: if sample.tack() == :port { -angle.clamp(1, 180 * degree - 1) } else { angle },
  }
}
