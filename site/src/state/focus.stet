// What the navigator is looking at.
import ./pipeline
import ./workspace
import ../rules/grid { Place }
import ../rules/polar { Cell }

pub table Stage | title: Str {
  log           | "Log"
  calibrate     | "Calibrate"
  true_wind     | "True wind"
  discard       | "Discard"
  targets       | "Targets"
  tacks         | "Tacks"
  export        | "Export"
}

pub var stage = Stage.targets

// The row and the column that she picked.
var chosen: (Size, Size)? = none

// Until she picks a cell, or if hers has left the table, it's the one with the most readings.
pub live cell: Cell = chosen_cell()
  else pipeline.cells.max_by(it => it.count)
  else panic("a table has at least four cells")

pub live column: List<Cell> = pipeline.polar.columns[@cell.place.column]

fn chosen_cell() -> Cell? {
  picked = try @chosen
  pipeline.cell_in(picked.0, picked.1)
}

pub fn choose_cell(place: Place) {
  @chosen = pipeline.grid.angles.marks.find(place.angle).map(row => (row, place.column))
}

pub fn choose_column(column: Size) { choose_cell(Place { column, angle: @cell.angle }) }

pub fn go_to(stage: Stage) { @stage = stage }

pub fn switch_to_own_log() {
  workspace.show_sample(false)
  @stage = :log
}

pub fn switch_to_sample() { workspace.show_sample(true) }
