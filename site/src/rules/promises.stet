// The brief's rules, stated of the whole pipeline and proved for every log and every setting.
import ./bins { Bins, belongs }
import ./damping { averaged, damp, has_means_of, is_stopped_or_faulty, keeps_the_rest }
import ./glimpses { Glimpse }
import ./grid { Grid, Mark, Place }
import ./percentile { is_percentile }
import ./stints { Word, is_running }
import ./sieve { Judged, Limits, Spell, is_plain_sailing, sift }
import ./sources { Source, glimpsed_in, is_cleared, is_motoring, logged_in, merge }
import ./track { Reading, Track, is_first_logged }
import ./units { angle_of, degree, turn_between }
import ./wind { Calibration, Passage, Percent, Sample, VaneOffset, is_corrected, scaled }

// What the sieve finds of the engine and maneuvers after damping is true of the undamped samples.
proof fn counted_is_plain_sailing(
  passage: Passage,
  limits: Limits,
  struck: [Spell],
  grid: Grid,
  place: Place,
) {
  spec damped = damp(passage, limits, struck)
  spec counted = Bins(sift(damped, limits, struck, grid), grid).at(place)
  claim every sample in counted { is_plain_sailing(passage, sample, limits, struck) }
  claim every sample in counted {
    any at, own in passage.samples {
      sample == damped.samples[at]
        and keeps_the_rest(sample, own)
        and is_plain_sailing(passage, own, limits, struck)
        and not is_stopped_or_faulty(own)
    }
  }

  prove every sample in counted {
    is_plain_sailing(damped, sample, limits, struck) and not is_stopped_or_faulty(sample)
  }

  prove every at, own in passage.samples {
    if not is_stopped_or_faulty(damped.samples[at]) { not is_stopped_or_faulty(own) }
  }

  prove every at, own in passage.samples {
    if is_plain_sailing(damped, damped.samples[at], limits, struck) {
      is_plain_sailing(passage, own, limits, struck)
    }
  }
}

// The numbers here are written out, so that loosening a limit in the sieve breaks this proof.
pub proof fn no_cell_has_motoring_or_a_maneuver(
  track: Track,
  calibration: Calibration,
  limits: Limits,
  struck: [Spell],
  grid: Grid,
  place: Place,
) {
  spec passage = Passage(track, calibration)
  spec counted = Bins(sift(damp(passage, limits, struck), limits, struck, grid), grid).at(place)
  claim every sample in counted {
    every reading in track.readings {
      if (reading.time - sample.time).abs() <= 15 { reading.engine == :off }
    }
  }

  claim every sample in counted {
    every a in passage.samples {
      every b in passage.samples {
        if sample.time - 15 <= a.time <= b.time <= sample.time + 15 {
          turn_between(a.heading, b.heading) <= 30 * degree
        }
      }
    }
  }

  claim every sample in counted {
    every other in passage.samples {
      if (other.time - sample.time).abs() <= 15 { other.tack() == sample.tack() }
    }
  }

  claim every sample in counted {
    every spell in struck { sample.time < spell.from or spell.to < sample.time }
  }

  counted_is_plain_sailing(passage, limits, struck, grid, place)
}

// This starts from the logs as they were read, so it covers vouching and merging too.
pub proof fn no_cell_has_motoring_that_any_log_reports(
  sources: [Source],
  calibration: Calibration,
  limits: Limits,
  struck: [Spell],
  grid: Grid,
  place: Place,
) {
  spec track = merge(sources)
  spec passage = Passage(track, calibration)
  spec counted = Bins(sift(damp(passage, limits, struck), limits, struck, grid), grid).at(place)
  claim every sample in counted {
    every given in logged_in(sources) {
      if -limits.settle_seconds <= given.time - sample.time <= 15 {
        given.engine != :on and is_cleared(sources, given.time)
      }
    }
  }

  claim every sample in counted {
    every source in sources {
      every time in source.motoring { not (-limits.settle_seconds <= time - sample.time <= 15) }
    }
  }

  counted_is_plain_sailing(passage, limits, struck, grid, place)

  // Such a report has marked a reading that lies between it and the sample.
  prove every sample in counted {
    any reading in track.readings { reading.time == sample.time }
  }

  prove every sample in counted {
    every reading in track.readings {
      if -limits.settle_seconds <= reading.time - sample.time <= 15 { reading.engine == :off }
    }
  }
}

spec fn lies_before_the_next_report(words: [Word], time: Int) -> Bool {
  claim if result { is_running(words, time) }

  any at, first in words {
    first.says == :on and any next in words {
      first.time <= time < next.time <= first.time + 600
        and every i, other in words { i == at or not (first.time <= other.time < next.time) }
    }
  }
}

// This holds whichever logs are vouched for, and whatever the readings say of the engine.
pub proof fn no_cell_has_motoring_between_two_words(
  sources: [Source],
  calibration: Calibration,
  limits: Limits,
  struck: [Spell],
  grid: Grid,
  place: Place,
) {
  spec passage = Passage(merge(sources), calibration)
  spec counted = Bins(sift(damp(passage, limits, struck), limits, struck, grid), grid).at(place)
  claim every sample in counted {
    every second: Int {
      if -limits.settle_seconds <= second - sample.time <= 15 { not is_motoring(sources, second) }
    }
  }

  // The harm itself: a reading counts between "on" and the same engine's next report.
  claim every sample in counted {
    every source in sources {
      every words in source.words { not lies_before_the_next_report(words, sample.time) }
    }
  }

  counted_is_plain_sailing(passage, limits, struck, grid, place)
}

// A cell's speeds and winds are those that were logged, with the navigator's corrections and
// her damping.
pub proof fn each_counted_reading_was_logged(
  sources: [Source],
  calibration: Calibration,
  limits: Limits,
  struck: [Spell],
  grid: Grid,
  place: Place,
) {
  spec track = merge(sources)
  spec passage = Passage(track, calibration)
  spec counted = Bins(sift(damp(passage, limits, struck), limits, struck, grid), grid).at(place)
  claim every sample in passage.samples {
    any reading in track.readings {
      is_first_logged(reading, logged_in(sources)) and is_corrected(sample, reading, calibration)
    }
  }

  claim every sample in counted {
    any own in passage.samples {
      if limits.damping_seconds == 0 {
        sample == own
      } else {
        keeps_the_rest(sample, own) and has_means_of(sample, averaged(passage, own, limits, struck))
      }
    }
  }

  counted_is_plain_sailing(passage, limits, struck, grid, place)
}

// The harm that damping could do is to carry motoring or a maneuver into a cell, in the means of a
// reading nearby. Each reading in those means is held to the same rules as one that's counted.
pub proof fn no_cell_has_motoring_or_a_maneuver_in_its_means(
  sources: [Source],
  calibration: Calibration,
  limits: Limits,
  struck: [Spell],
  grid: Grid,
  place: Place,
) {
  spec passage = Passage(merge(sources), calibration)
  spec counted = Bins(sift(damp(passage, limits, struck), limits, struck, grid), grid).at(place)
  claim every sample in counted {
    every own in passage.samples {
      if own.time == sample.time {
        every other in averaged(passage, own, limits, struck) {
          is_clear(sources, passage, other, limits, struck)
        }
      }
    }
  }

  counted_is_plain_sailing(passage, limits, struck, grid, place)
  prove every other in passage.samples {
    if is_plain_sailing(passage, other, limits, struck) {
      is_clear(sources, passage, other, limits, struck)
    }
  } by {
    if is_plain_sailing(passage, other, limits, struck) {
      plain_sailing_is_clear(sources, calibration, other, limits, struck)
    }
  }
}

spec fn is_clear(
  sources: [Source],
  passage: Passage,
  sample: Sample,
  limits: Limits,
  struck: [Spell],
) -> Bool {
  (start, end) = (sample.time - limits.settle_seconds, sample.time + 15)
  every given in logged_in(sources) {
    if start <= given.time <= end { given.engine != :on and is_cleared(sources, given.time) }
  }
    and every source in sources {
      every time in source.motoring { time < start or end < time }
    }
    and every second: Int {
      if start <= second <= end { not is_motoring(sources, second) }
    }
    and every a in passage.samples {
      every b in passage.samples {
        if start <= a.time <= b.time <= end {
          a.tack() == b.tack()
            and turn_between(a.heading, b.heading) <= limits.turn_degrees * degree
        }
      }
    }
    and every spell in struck { sample.time < spell.from or spell.to < sample.time }
}

proof fn plain_sailing_is_clear(
  sources: [Source],
  calibration: Calibration,
  sample: Sample,
  limits: Limits,
  struck: [Spell],
) {
  require Passage(merge(sources), calibration).samples.has(sample)
  require is_plain_sailing(Passage(merge(sources), calibration), sample, limits, struck)

  spec track = merge(sources)
  claim is_clear(sources, Passage(track, calibration), sample, limits, struck)

  prove any reading in track.readings { reading.time == sample.time }
  prove every reading in track.readings {
    if -limits.settle_seconds <= reading.time - sample.time <= 15 { reading.engine == :off }
  }
}

// The headings here are the logs' own. Of several in one second, only the first is looked at.
pub proof fn no_cell_has_a_turn_that_was_logged(
  sources: [Source],
  calibration: Calibration,
  limits: Limits,
  struck: [Spell],
  grid: Grid,
  place: Place,
) {
  spec passage = Passage(merge(sources), calibration)
  spec counted = Bins(sift(damp(passage, limits, struck), limits, struck, grid), grid).at(place)
  spec logged = logged_in(sources)
  claim every sample in counted {
    every a in logged {
      every b in logged {
        if sample.time - limits.settle_seconds <= a.time <= b.time <= sample.time + 15
            and is_first_logged(a, logged)
            and is_first_logged(b, logged) {
          turn_between(a.heading, b.heading) <= limits.turn_degrees * degree
        }
      }
    }
  }

  // The first reading of each second has a sample with its heading, which the sieve has judged.
  counted_is_plain_sailing(passage, limits, struck, grid, place)

  // This ties each sample's heading to the log's own.
  prove every given in logged {
    if is_first_logged(given, logged) {
      any sample in passage.samples {
        sample.time == given.time and sample.heading == given.heading
      }
    }
  }
}

// A glimpse's window is written out here, and so is the side that its corrected wind is on.
spec fn is_borne_out(
  sample: Sample,
  passage: Passage,
  glimpses: [Glimpse],
  vane: VaneOffset,
  limits: Limits,
) -> Bool {
  (start, end) = (sample.time - limits.settle_seconds, sample.time + 15)
  widest = limits.turn_degrees * degree
  every glimpse in glimpses {
    if start < glimpse.before and glimpse.after < end {
      (if glimpse.wind_angle is some(angle) {
        (angle_of(i32(angle + vane)) < 0) == (sample.apparent_angle < 0)
      })
        and if glimpse.heading is some(heading) {
          every other in passage.samples {
            if start <= other.time <= end { turn_between(heading, other.heading) <= widest }
          }
            and every other in glimpses {
              if start < other.before and other.after < end and other.heading is some(its) {
                turn_between(heading, its) <= widest
              }
            }
        }
    }
  }
}

// Whichever log they're in, lines that give no reading show no maneuver around a reading that's
// counted, or around any in its means.
pub proof fn no_cell_has_a_maneuver_that_was_glimpsed(
  sources: [Source],
  calibration: Calibration,
  limits: Limits,
  struck: [Spell],
  grid: Grid,
  place: Place,
) {
  spec passage = Passage(merge(sources), calibration)
  spec counted = Bins(sift(damp(passage, limits, struck), limits, struck, grid), grid).at(place)
  spec glimpses = glimpsed_in(sources)
  claim every sample in counted {
    is_borne_out(sample, passage, glimpses, calibration.vane, limits)
  }

  claim every sample in counted {
    every own in passage.samples {
      if own.time == sample.time {
        every other in averaged(passage, own, limits, struck) {
          is_borne_out(other, passage, glimpses, calibration.vane, limits)
        }
      }
    }
  }

  counted_is_plain_sailing(passage, limits, struck, grid, place)
}

// Before damping, the boat makes half a knot and no more than twice the median of its speeds within
// 15 seconds, and the masthead feels some wind.
spec fn is_believable(sample: Sample, passage: Passage) -> Bool {
  speeds =
    passage.samples.filter(it => (it.time - sample.time).abs() <= 15).map(it => Int(it.boat_speed))
  sample.boat_speed >= 50 and every median: Int {
    if is_percentile(median, speeds, 50) {
      sample.apparent_speed > 0 and sample.boat_speed <= 2 * median
    }
  }
}

// Calibration keeps each reading's time, so the speeds around a sample are those that were checked.
proof fn same_speeds(readings: [Reading], samples: [Sample], time: Int, percent: Percent) {
  require readings.size == samples.size
  require every at, sample in samples {
    sample.time == readings[at].time
      and sample.boat_speed == scaled(readings[at].boat_speed, percent)
  }

  claim samples.filter(it => (it.time - time).abs() <= 15).map(it => Int(it.boat_speed))
    == readings
      .filter(it => (it.time - time).abs() <= 15)
      .map(it => Int(scaled(it.boat_speed, percent)))

  if samples.size > 0 { same_speeds(readings[1..], samples[1..], time, percent) }
}

pub proof fn no_cell_has_a_stop_or_a_sensor_fault_even_in_its_means(
  track: Track,
  calibration: Calibration,
  limits: Limits,
  struck: [Spell],
  grid: Grid,
  place: Place,
) {
  spec passage = Passage(track, calibration)
  spec counted = Bins(sift(damp(passage, limits, struck), limits, struck, grid), grid).at(place)
  claim every sample in counted {
    every own in passage.samples {
      if own.time == sample.time {
        is_believable(own, passage) and every other in averaged(passage, own, limits, struck) {
          is_believable(other, passage)
        }
      }
    }
  }

  counted_is_plain_sailing(passage, limits, struck, grid, place)
  prove every sample in passage.samples {
    if not is_stopped_or_faulty(sample) { is_believable(sample, passage) }
  } by {
    same_speeds(track.readings, passage.samples, sample.time, calibration.boat_percent)
  }
}

pub proof fn each_kept_reading_counts_in_one_cell(
  passage: Passage,
  limits: Limits,
  struck: [Spell],
  grid: Grid,
) {
  spec all = sift(passage, limits, struck, grid)
  spec bins = Bins(all, grid)
  claim bins.by_place.values().sum(it => it.size) == all.count(it => it.verdict == :kept)
  claim every judged in all {
    if judged.verdict == :kept {
      grid.place_of(judged.sample) is some(home)
        and grid.has(home)
        and every place: Place { bins.at(place).has(judged.sample) == (place == home) }
    }
  }
}
