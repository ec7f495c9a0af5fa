// Beating and running, whose angles change with the wind.
import ./grid { Mark }

pub table Course | title: Str | range: Str   | direction: Str | toward_wind: F64 {
  beat           | "Beat"     | "20 to 55"   | "upwind"       | 1.0
  run            | "Run"      | "130 to 180" | "downwind"     | -1.0
}

pub type BeatAngle = Int where 200 <= it <= 550
pub type RunAngle = Int where 1300 <= it <= 1800

pub fn Course.allows(self, angle: Int) -> Bool {
  match self {
    :beat => BeatAngle.of(angle) is not none
    :run => RunAngle.of(angle) is not none
  }
}

// The part of a speed that's straight toward the wind on a beat, or away from it on a run.
pub fn Course.made_good(self, angle: Mark, speed: Int) -> Int {
  share = @toward_wind * (F64(angle) / 10.0).to_radians().cos()
  (F64(speed) * share).round().to_int_clamped(0, 100_000)
}

// The beat and run angles, by wind speed.
pub data OwnAngles { beats: Map<Mark, BeatAngle> = Map(), runs: Map<Mark, RunAngle> = Map() }

pub fn OwnAngles.get(self, wind: Mark, course: Course) -> Mark? {
  claim if result is some(angle) { course.allows(angle) }

  match course {
    :beat => Mark(try @beats.get(wind))
    :run => Mark(try @runs.get(wind))
  }
}

pub fn OwnAngles.set(edit self, wind: Mark, course: Course, angle: Mark) {
  require course.allows(angle)
  claim every other: Mark {
    every its: Course {
      @get(other, its)
        == if other == wind and its == course { some(angle) } else { (old self).get(other, its) }
    }
  }

  match course {
    :beat => @beats[wind] = angle
    :run => @runs[wind] = angle
  }
}

pub fn OwnAngles.only_for(self, winds: [Mark]) -> OwnAngles {
  OwnAngles {
    beats: @beats.filter((wind, _) => winds.has(wind)),
    runs: @runs.filter((wind, _) => winds.has(wind)),
  }
}
