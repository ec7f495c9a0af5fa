// The brief's rules about readings, stated of the whole pipeline and proved for every log and every
// setting. They start from the logs as they were read, so they cover vouching and merging too. The
// numbers are written out, so that loosening a limit in the code breaks a proof.
import ./bins { Bins }
import ./damping {
  averaged, damp, has_means_of, is_stopped_or_faulty, keeps_the_rest, may_reach_a_cell,
}
import ./grid { Grid, Place }
import ./percentile { is_percentile }
import ./sieve { Limits, Spell, is_plain_sailing, sift }
import ./sources { Source, glimpsed_in, is_cleared, is_motoring, logged_in, merge }
import ./stints { Word, is_running }
import ./track { Reading, is_first_logged }
import ./units { angle_of, degree, turn_between }
import ./wind { Calibration, Passage, Percent, Sample, VaneOffset, is_corrected, scaled }

// The logs as they were read, their readings after calibration, and the navigator's settings.
spec data Given {
  sources: [Source],
  passage: Passage,
  vane: VaneOffset,
  limits: Limits,
  struck: [Spell],
}

spec fn Given.is_in_window(self, time: Int, sample: Sample) -> Bool {
  -@limits.settle_seconds <= time - sample.time <= 15
}

// What a cell is clear of. A new reason that a reading must never count belongs here.
spec fn Given.is_clear(self, sample: Sample) -> Bool {
  @is_clear_of_the_engine(sample)
    and @is_clear_of_maneuvers_in_readings(sample)
    and @is_clear_of_maneuvers_in_glimpses(sample)
    and @is_clear_of_stops_and_sensor_faults(sample)
    and every spell in @struck { sample.time < spell.from or spell.to < sample.time }
}

pub proof fn a_cell_has_only_clear_readings_that_were_logged(
  sources: [Source],
  calibration: Calibration,
  limits: Limits,
  struck: [Spell],
  grid: Grid,
  place: Place,
) {
  spec track = merge(sources)
  spec passage = Passage(track, calibration)
  spec counted = Bins(sift(damp(passage, limits, struck), limits, struck, grid), grid).at(place)
  spec given = Given { sources, passage, vane: calibration.vane, limits, struck }

  // Damping could carry a harm into a cell from a reading nearby, so each reading in a counted
  // one's means has to be clear too.
  claim every sample in counted {
    any own in passage.samples {
      keeps_the_rest(sample, own)
        and given.is_clear(own)
        and every other in averaged(passage, own, limits, struck) { given.is_clear(other) }
    }
  }

  // The harm itself: a reading counts between "on" and the same engine's next report.
  claim every sample in counted {
    every source in sources {
      every words in source.words { not lies_before_the_next_report(words, sample.time) }
    }
  }

  // A cell's speeds and winds are those that were logged, with the navigator's corrections and
  // her damping.
  claim every sample in passage.samples {
    any reading in track.readings {
      is_first_logged(reading, logged_in(sources)) and is_corrected(sample, reading, calibration)
    }
  }

  claim every sample in counted {
    any own in passage.samples {
      if limits.damping_seconds == 0 {
        sample == own
      } else {
        keeps_the_rest(sample, own) and has_means_of(sample, averaged(passage, own, limits, struck))
      }
    }
  }

  counted_may_reach_a_cell(passage, limits, struck, grid, place)
  prove every sample in passage.samples {
    if may_reach_a_cell(passage, sample, limits, struck) { given.is_clear(sample) }
  } by {
    if may_reach_a_cell(passage, sample, limits, struck) {
      what_may_reach_a_cell_is_clear(sources, calibration, limits, struck, sample)
    }
  }

  prove every own in passage.samples {
    if may_reach_a_cell(passage, own, limits, struck) {
      every other in averaged(passage, own, limits, struck) { given.is_clear(other) }
    }
  }
}

// So whatever the settings, a cell is clear for 15 seconds either side, and of any turn over 30°.
pub proof fn no_setting_lets_the_engine_or_a_maneuver_through(limits: Limits) {
  claim limits.settle_seconds >= 15 and limits.turn_degrees <= 30
}

// In a sample's window, no log has the engine on in any of its three ways, and some log says or is
// vouched to say that it's off at each reading.
spec fn Given.is_clear_of_the_engine(self, sample: Sample) -> Bool {
  every other in @passage.samples {
    if @is_in_window(other.time, sample) { other.engine == :off }
  }
    and every logged in logged_in(@sources) {
      if @is_in_window(logged.time, sample) {
        logged.engine != :on and is_cleared(@sources, logged.time)
      }
    }
    and every source in @sources {
      every time in source.motoring { not @is_in_window(time, sample) }
    }
    and every second: Int {
      if @is_in_window(second, sample) { not is_motoring(@sources, second) }
    }
}

spec fn lies_before_the_next_report(words: [Word], time: Int) -> Bool {
  claim if result { is_running(words, time) }

  any at, first in words {
    first.says == :on and any next in words {
      first.time <= time < next.time <= first.time + 600
        and every i, other in words { i == at or not (first.time <= other.time < next.time) }
    }
  }
}

// The readings in a sample's window are on its tack, and within the widest turn of each other. So
// are the logs' own headings, though of several in one second only the first is looked at.
spec fn Given.is_clear_of_maneuvers_in_readings(self, sample: Sample) -> Bool {
  (widest, logged) = (@limits.turn_degrees * degree, logged_in(@sources))
  every a in @passage.samples {
    every b in @passage.samples {
      if @is_in_window(a.time, sample) and @is_in_window(b.time, sample) {
        a.tack() == sample.tack() and turn_between(a.heading, b.heading) <= widest
      }
    }
  }
    and every a in logged {
      every b in logged {
        if @is_in_window(a.time, sample)
            and @is_in_window(b.time, sample)
            and is_first_logged(a, logged)
            and is_first_logged(b, logged) {
          turn_between(a.heading, b.heading) <= widest
        }
      }
    }
}

// Whichever log they're in, lines that give no reading show no maneuver there either.
spec fn Given.is_clear_of_maneuvers_in_glimpses(self, sample: Sample) -> Bool {
  (start, end) = (sample.time - @limits.settle_seconds, sample.time + 15)
  (widest, glimpses) = (@limits.turn_degrees * degree, glimpsed_in(@sources))
  every glimpse in glimpses {
    if start < glimpse.before and glimpse.after < end {
      (if glimpse.wind_angle is some(angle) {
        (angle_of(i32(angle + @vane)) < 0) == (sample.apparent_angle < 0)
      })
        and if glimpse.heading is some(heading) {
          every other in @passage.samples {
            if start <= other.time <= end { turn_between(heading, other.heading) <= widest }
          }
            and every other in glimpses {
              if start < other.before and other.after < end and other.heading is some(its) {
                turn_between(heading, its) <= widest
              }
            }
        }
    }
  }
}

// The boat makes half a knot and no more than twice the median of its speeds within 15 seconds, and
// the masthead feels some wind.
spec fn Given.is_clear_of_stops_and_sensor_faults(self, sample: Sample) -> Bool {
  speeds =
    @passage.samples.filter(it => (it.time - sample.time).abs() <= 15).map(it => Int(it.boat_speed))
  sample.boat_speed >= 50 and every median: Int {
    if is_percentile(median, speeds, 50) {
      sample.apparent_speed > 0 and sample.boat_speed <= 2 * median
    }
  }
}

pub proof fn each_kept_reading_counts_in_one_cell(
  passage: Passage,
  limits: Limits,
  struck: [Spell],
  grid: Grid,
) {
  spec all = sift(passage, limits, struck, grid)
  spec bins = Bins(all, grid)
  claim bins.by_place.values().sum(it => it.size) == all.count(it => it.verdict == :kept)
  claim every judged in all {
    if judged.verdict == :kept {
      grid.place_of(judged.sample) is some(home)
        and grid.has(home)
        and every place: Place { bins.at(place).has(judged.sample) == (place == home) }
    }
  }
}

// The rest are steps in those proofs.

// What the sieve finds after damping is true of the undamped samples.
proof fn counted_may_reach_a_cell(
  passage: Passage,
  limits: Limits,
  struck: [Spell],
  grid: Grid,
  place: Place,
) {
  spec damped = damp(passage, limits, struck)
  spec counted = Bins(sift(damped, limits, struck, grid), grid).at(place)
  claim every sample in counted {
    any at, own in passage.samples {
      sample == damped.samples[at]
        and keeps_the_rest(sample, own)
        and may_reach_a_cell(passage, own, limits, struck)
    }
  }

  prove every sample in counted {
    is_plain_sailing(damped, sample, limits, struck) and not is_stopped_or_faulty(sample)
  }

  prove every at, own in passage.samples {
    if is_stopped_or_faulty(own) { is_stopped_or_faulty(damped.samples[at]) }
  }

  prove every at, own in passage.samples {
    if is_plain_sailing(damped, damped.samples[at], limits, struck) {
      is_plain_sailing(passage, own, limits, struck)
    }
  }
}

// What the sieve finds of the merged readings is true of the logs.
proof fn what_may_reach_a_cell_is_clear(
  sources: [Source],
  calibration: Calibration,
  limits: Limits,
  struck: [Spell],
  sample: Sample,
) {
  require Passage(merge(sources), calibration).samples.has(sample)
  require may_reach_a_cell(Passage(merge(sources), calibration), sample, limits, struck)

  spec track = merge(sources)
  spec passage = Passage(track, calibration)
  spec given = Given { sources, passage, vane: calibration.vane, limits, struck }
  claim given.is_clear(sample)

  // A report on a line with no reading has marked a reading that lies between it and the sample.
  prove any reading in track.readings { reading.time == sample.time }
  prove every reading in track.readings {
    if given.is_in_window(reading.time, sample) { reading.engine == :off }
  }

  prove given.is_clear_of_the_engine(sample)

  // This ties each sample's heading to the log's own.
  prove every logged in logged_in(sources) {
    if is_first_logged(logged, logged_in(sources)) {
      any other in passage.samples {
        other.time == logged.time and other.heading == logged.heading
      }
    }
  }

  prove given.is_clear_of_maneuvers_in_readings(sample)
  prove given.is_clear_of_maneuvers_in_glimpses(sample)

  same_speeds(track.readings, passage.samples, sample.time, calibration.boat_percent)
  prove given.is_clear_of_stops_and_sensor_faults(sample)
}

// Calibration keeps each reading's time, so the speeds around a sample are those that were checked.
proof fn same_speeds(readings: [Reading], samples: [Sample], time: Int, percent: Percent) {
  require readings.size == samples.size
  require every at, sample in samples {
    sample.time == readings[at].time
      and sample.boat_speed == scaled(readings[at].boat_speed, percent)
  }

  claim samples.filter(it => (it.time - time).abs() <= 15).map(it => Int(it.boat_speed))
    == readings
      .filter(it => (it.time - time).abs() <= 15)
      .map(it => Int(scaled(it.boat_speed, percent)))

  if samples.size > 0 { same_speeds(readings[1..], samples[1..], time, percent) }
}
