// The settings that have a slider.
import ./settings { Settings }
import ../show

pub table Knob | label: Str            | least: Int | most: Int | step: Int {
  vane         | "Wind vane"           | -300       | 300       | 1
  wind_percent | "Wind speed"          | -30        | 30        | 1
  boat_percent | "Boat speed"          | -30        | 30        | 1
  turn         | "Widest turn"         | 5          | 30        | 1
  settle       | "Time to settle"      | 15         | 180       | 5
  wind_swing   | "Swing in wind speed" | 50         | 1000      | 25
  angle_swing  | "Swing in wind angle" | 50         | 600       | 10
  speed_swing  | "Swing in boat speed" | 10         | 400       | 5
  damping      | "Damping"             | 0          | 30        | 1
  percentile   | "Percentile"          | 50         | 99        | 1
}

pub fn Knob.get(self, settings: Settings) -> Int {
  match self {
    :vane => settings.calibration.vane
    :wind_percent => settings.calibration.wind_percent
    :boat_percent => settings.calibration.boat_percent
    :turn => settings.limits.turn_degrees
    :settle => settings.limits.settle_seconds
    :wind_swing => settings.limits.wind_swing
    :angle_swing => settings.limits.angle_swing
    :speed_swing => settings.limits.speed_swing
    :damping => settings.limits.damping_seconds
    :percentile => settings.method.percentile
  }
}

pub fn Knob.set(self, edit settings: Settings, wanted: Int) {
  claim @get(settings) == wanted.clamp(@least, @most)
  claim every other: Knob {
    other == self or other.get(settings) == other.get(old settings)
  }

  amount = wanted.clamp(@least, @most)
  match self {
    :vane => settings.calibration.vane = amount
    :wind_percent => settings.calibration.wind_percent = amount
    :boat_percent => settings.calibration.boat_percent = amount
    :turn => settings.limits.turn_degrees = amount
    :settle => settings.limits.settle_seconds = amount
    :wind_swing => settings.limits.wind_swing = amount
    :angle_swing => settings.limits.angle_swing = amount
    :speed_swing => settings.limits.speed_swing = amount
    :damping => settings.limits.damping_seconds = amount
    :percentile => settings.method.percentile = amount
  }
}

pub fn Knob.describe(self, amount: Int) -> Text {
  match self {
    :vane => show.signed_degrees(amount)
    :wind_percent | :boat_percent => "{show.sign(amount)}{amount.abs()}%"
    :turn => "{amount}°"
    :settle | :damping => "{amount} s"
    :wind_swing | :speed_swing => "{show.knots(amount)} kn"
    :angle_swing => "{show.angle_mark(amount)}°"
    :percentile => show.ordinal(amount)
  }
}

test "each slider can reach both of its ends" {
  var settings = Settings {}
  for knob in Knob.all {
    for end in [knob.least, knob.most] {
      knob.set(edit settings, end)
      expect knob.get(settings) == end
    }
  }
}
