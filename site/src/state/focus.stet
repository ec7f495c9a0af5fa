// What the navigator is looking at.
import ./pipeline
import ./workspace
import ../rules/grid { Place }
import ../rules/polar { Cell }

pub table Stage | title: Str {
  log           | "Log"
  calibrate     | "Calibrate"
  true_wind     | "True wind"
  discard       | "Discard"
  targets       | "Targets"
  tacks         | "Tacks"
  export        | "Export"
}

pub var stage = Stage.targets

var chosen_place: Place? = none

// Until she picks a cell, or if hers has left the table, it's the one with the most readings.
pub live cell: Cell = pipeline.cells.first_where(it => some(it.place) == @chosen_place)
  else pipeline.cells.max_by(it => it.count)
  else panic("a table has at least four cells")

pub live column = pipeline.polar.column(@cell.place.column)

pub fn choose_cell(place: Place) { @chosen_place = place }

pub fn choose_column(column: Size) { @chosen_place = Place { row: @cell.place.row, column } }

pub fn go_to(stage: Stage) { @stage = stage }

pub fn switch_to_own_log() {
  workspace.show_sample(false)
  @stage = :log
}

pub fn switch_to_sample() { workspace.show_sample(true) }
