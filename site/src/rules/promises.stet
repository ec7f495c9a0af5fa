// The brief's rules, stated of the whole pipeline and proved for every log and every setting.
import ./bins { Bins }
import ./grid { Grid, Place }
import ./sieve { Limits, Spell, sift }
import ./track { Track }
import ./units { degree, turn_between }
import ./wind { Calibration, Passage }

// The numbers here are written out, so that loosening a limit in the sieve breaks this proof.
pub proof fn no_cell_has_motoring_or_a_maneuver(
  track: Track,
  calibration: Calibration,
  limits: Limits,
  struck: [Spell],
  grid: Grid,
  place: Place,
) {
  spec passage = Passage(track, calibration)
  spec counted = Bins(sift(passage, limits, struck, grid), grid).at(place)
  claim every sample in counted {
    every reading in track.readings {
      if (reading.time - sample.time).abs() <= 15 { reading.engine == :off }
    }
  }

  claim every sample in counted {
    every a in passage.samples {
      every b in passage.samples {
        if sample.time - 15 <= a.time <= b.time <= sample.time + 15 {
          turn_between(a.heading, b.heading) <= 30 * degree
        }
      }
    }
  }

  claim every sample in counted {
    every other in passage.samples {
      if (other.time - sample.time).abs() <= 15 { other.tack() == sample.tack() }
    }
  }

  claim every sample in counted {
    every spell in struck { sample.time < spell.from or spell.to < sample.time }
  }
}

pub proof fn each_kept_reading_counts_in_one_cell(
  passage: Passage,
  limits: Limits,
  struck: [Spell],
  grid: Grid,
) {
  spec all = sift(passage, limits, struck, grid)
  spec bins = Bins(all, grid)
  claim bins.by_place.values().sum(it => it.size) == all.count(it => it.verdict == :kept)
  claim every judged in all {
    if judged.verdict == :kept {
      grid.place_of(judged.sample) is some(home)
        and home.row < grid.angles.marks.size
        and home.column < grid.winds.marks.size
        and every place: Place { bins.at(place).has(judged.sample) == (place == home) }
    }
  }
}
