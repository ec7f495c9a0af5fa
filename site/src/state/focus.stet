// What the navigator is looking at.
import ./pipeline
import ./workspace
import ../rules/grid { Row }
import ../rules/polar { Cell }

pub table Stage | title: Str {
  log           | "Log"
  calibrate     | "Calibrate"
  true_wind     | "True wind"
  discard       | "Discard"
  targets       | "Targets"
  tacks         | "Tacks"
  export        | "Export"
}

pub var stage = Stage.targets

// The row and the column that she picked.
var chosen: (Row, Size)? = none

// Until she picks a cell, or if hers has left the table, it's the one with the most readings.
pub live cell: Cell = chosen_cell()
  else pipeline.cells.max_by(it => it.count)
  else panic("a table has at least four cells")

pub live column: List<Cell> = pipeline.polar.columns[@cell.place.column]

fn chosen_cell() -> Cell? {
  picked = try @chosen
  pipeline.cell_in(picked.0, picked.1)
}

// If two rows show a cell, this is the beat or the run.
fn row_of(cell: Cell) -> Row {
  if cell.course is some(course) { return :own(course) }
  :shared(pipeline.grid.angles.marks.find(cell.angle) else panic("any other cell is on a row"))
}

pub fn choose(row: Row, column: Size) { @chosen = (row, column) }

pub fn choose_cell(cell: Cell) { choose(row_of(cell), cell.place.column) }

// This stays in the same row. If that has no cell for the wind, it takes the nearest angle.
pub fn choose_column(column: Size) {
  row = if chosen_cell() is not none and @chosen is some(picked) { picked.0 } else { row_of(@cell) }
  if pipeline.cell_in(row, column) is not none {
    choose(row, column)
  } else {
    nearest = pipeline.polar.columns[column].min_by(it => (it.angle - @cell.angle).abs())
    choose_cell(nearest else panic("a column has at least two cells"))
  }
}

pub fn go_to(stage: Stage) { @stage = stage }

pub fn switch_to_own_log() {
  workspace.show_sample(false)
  @stage = :log
}

pub fn switch_to_sample() { workspace.show_sample(true) }
