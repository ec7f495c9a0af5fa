// Everything that the navigator can adjust.
import json { Json }
import ../rules/course { OwnAngles }
import ../rules/grid { Mark, usual_angles, usual_winds }
import ../rules/polar { Method, OldTarget }
import ../rules/sieve { Limits, Spell }
import ../rules/wind { Calibration }

pub data Settings {
  calibration: Calibration = Calibration {},
  limits: Limits = Limits {},
  struck: List<Spell> = [],
  winds: List<Mark> = usual_winds,
  angles: List<Mark> = usual_angles,
  own_angles: OwnAngles = OwnAngles {},
  method: Method = Method {},
  old_polar: List<OldTarget> = [],

  // The old polar's beats and runs. If that was saved without them, they're found from its targets.
  old_angles: OwnAngles? = none,
}

pub Settings is Json
