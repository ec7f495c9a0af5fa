// What was read from one log, whatever its format.
import ./field { Field }
import ./values { AngleUnit, Unit }
import ../rules/glimpses { Glimpse }
import ../rules/sources { Source }
import ../rules/stints { Stints, Word, stints_between }
import ../rules/track { Reading }
import ../rules/units { Time }

pub data Problem { line: Int, reason: Text }

pub type ColumnUnit = speed(Unit) | angle(AngleUnit)

pub fn ColumnUnit.label(self) -> Str {
  match self {
    :speed(unit) => unit.label
    :angle(unit) => unit.name
  }
}

// A column of a CSV log that an instrument was read from.
pub data Taken { field: Field, title: Text, unit: ColumnUnit }

// The first four are for the pipeline, and `Source` explains them. Here, `words` goes by each
// engine's name. The rest are for the log's card, where the columns are a CSV log's, under any of
// its headers.
pub data Log {
  readings: List<Reading> = [],
  motoring: List<Time> = [],
  words: Map<Text, List<Word>> = Map(),
  glimpses: List<Glimpse> = [],
  engine_columns: List<Text> = [],
  instrument_columns: List<Taken> = [],
  skipped: Int = 0,
  first_problems: List<Problem> = [],
}

pub fn Log.source(self, is_vouched: Bool) -> Source {
  claim result.readings == @readings and result.motoring == @motoring
  claim result.words == @words.values() and result.is_vouched == is_vouched
  claim result.glimpses == @glimpses

  Source {
    readings: @readings,
    motoring: @motoring,
    words: @words.values(),
    glimpses: @glimpses,
    is_vouched,
  }
}

// How many readings the log says nothing of the engine for, even by its words on either side.
pub fn Log.count_unknown(self) -> Int {
  if @readings.all(it => it.engine != :unknown) { return 0 }
  stints = Stints(@words.values().flat_map(words => stints_between(words)))
  @readings.count(it => it.engine == :unknown and not stints.meet(it.time, it.time))
}
