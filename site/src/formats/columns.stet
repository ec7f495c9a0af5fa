// Goes through the lines of a CSV log, which has a row of names and then a row for each reading.
import ./cells { cells_of, is_comment, rough_cells_of }
import ./headers { first_header }
import ./layout { Layout }
import ./log { Log }
import ./names { is_row_of_units }
import ./recorder { Recorder, follows, reports_engine_at }
import ./section { Section }
import ./values { read_number }
import ../rules/track { Reading }
import ../rules/units { Time }

// A log that's partly read. `section` is the one that it has got to.
type Sheet { first_section: Section, section: Section, recorder: Recorder = Recorder() }

fn Sheet.begin(edit self, section: Section) {
  @section = section
  for engine in section.engines { @recorder.list_engine_column(engine.name) }
  for taken in section.instrument_columns() { @recorder.list_instrument_column(taken) }
}

// A line that isn't a comment or a header, since it has a time, and that says the engine was on.
spec fn Sheet.motoring_in(self, line: Str) -> Time? {
  if is_comment(line) { return none }
  cells =
    cells_of(line, @section.header.separator) else rough_cells_of(line, @section.header.separator)
  if @section.engine_in(cells) == :on { @section.time_in(cells) } else { none }
}

// A reading has its own line's time, and the engine is as that line says, or else on.
spec fn Sheet.bears_out(self, line: Str, reading: Reading) -> Bool {
  cells = cells_of(line, @section.header.separator) else return false
  @section.time_in(cells) == some(reading.time)
    and (reading.engine == :on or reading.engine == @section.engine_in(cells))
}

fn Sheet.read_line(edit self, line_number: Int, line: Str, below: [Str]) {
  claim follows(@recorder.log, old @recorder.log)
  claim if (old self).motoring_in(line) is some(time) { reports_engine_at(@recorder.log, time) }
  claim every added in (old @recorder.log.readings.size)..@recorder.log.readings.size {
    (old self).bears_out(line, @recorder.log.readings[added])
  }

  if is_comment(line) {
    later = @first_section.next_at(line.strip_prefix("#") else return, below) else return

    // A remark may list names too, but seldom all that are needed, or one for each cell below it.
    if later.layout.missing().is_empty() or later.is_as_wide_as(below.first() else "") {
      @begin(later)
    }

    return
  }

  cells = cells_of(line, @section.header.separator) else {
    @pass_over(
      line_number,
      line,
      below,
      rough_cells_of(line, @section.header.separator),
      "It has a stray quote",
    )
    return
  }

  if @section.is_too_narrow_for(cells) {
    @pass_over(line_number, line, below, cells, "It has more values than its header has names")
    return
  }

  reading = @section.reading_in(cells) catch e {
    @pass_over(line_number, line, below, cells, @section.complaint(e.field, cells))
    return
  }

  @recorder.add(reading, @section.reports_in(cells))
}

// This spares a log whose times can't be read from having each of its rows tried as a header.
fn is_mostly_numbers(cells: [Text]) -> Bool {
  2 * cells.count(it => read_number(it) is not none) > cells.count(it => not it.is_blank())
}

// A line that gives no reading may be another header or its units, or may still report the
// engine or show a maneuver.
fn Sheet.pass_over(
  edit self,
  line_number: Int,
  line: Str,
  below: [Str],
  cells: [Text],
  reason: Str,
) {
  time = @section.time_in(cells)
  if time is none and not is_mostly_numbers(cells) {
    if cells == @section.header.units { return }
    if is_row_of_units(cells) {
      @recorder.skip(line_number, "Its units aren't used, since it isn't right under a header")
      return
    }

    if @first_section.next_at(line, below) is some(later) {
      @begin(later)
      return
    }
  }

  if time is some(known) {
    @recorder.glimpse_in(known, @section.heading_in(cells), @section.wind_angle_in(cells))
  }

  @recorder.hear(@section.reports_in(cells), time, @section.is_too_narrow_for(cells))
  @recorder.skip(line_number, reason)
}

// Several days may be pasted one after another, each under its own header. If that has other names,
// the columns are found afresh.
pub fn read_columns(text: Str, chosen: Layout) -> Log {
  first_section = Section(first_header(text), chosen)
  var sheet = Sheet { first_section, section: first_section }
  sheet.begin(first_section)
  lines = text.split('\n').list()
  for at, line in lines { sheet.read_line(at + 1, line, lines[at + 1..]) }
  sheet.recorder.finish()
}
