// The readings and the settings that the pipeline starts from. The sample has settings of its own,
// so that its calibration and its old polar can never end up in a real boat's table.
import storage
import ./knob { Knob }
import ./logbook
import ./settings { Settings }
import ../rules/sieve { Spell }
import ../rules/sources { Source }
import ../sample/boat { designer_angles, designer_polar }
import ../sample/regatta { Day, simulate_day }

live saved = storage.slot("settings", Settings {})

var sample_settings = Settings {
  own_angles: designer_angles(),
  old_polar: designer_polar(),
  old_angles: designer_angles(),
}

pub var is_sample = logbook.entries.is_empty() and @saved.found is none

pub live settings = if @is_sample { @sample_settings } else { @saved.value }

pub live sample_days = Day.all.map(day => simulate_day(day).map(it => it.reading))

pub live sources = if @is_sample {
  @sample_days.map(readings => Source { readings })
} else {
  logbook.sources
}

pub fn show_sample(is_shown: Bool) { @is_sample = is_shown }

pub fn adjust(change: pure fn(edit Settings)) {
  if @is_sample { change(edit @sample_settings) } else { @saved.change(change) }
}

pub fn turn(knob: Knob, amount: Int) { adjust(it => knob.set(edit it, amount)) }

pub fn strike(spell: Spell) {
  adjust(it => if not it.struck.has(spell) { it.struck.push(spell) })
}

pub fn restore(spell: Spell) { adjust(it => it.struck.retain(other => other != spell)) }
