// The readings and the settings that the pipeline starts from.
import ./settings { Settings }
import ../sample/boat { designer_polar }
import ../sample/regatta { Day, simulate_day }

pub var settings = Settings { old_polar: designer_polar() }

pub live readings = Day.all.flat_map(day => simulate_day(day).map(it => it.reading))

pub fn adjust(change: pure fn(edit Settings)) { change(edit @settings) }
