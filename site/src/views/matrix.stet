// The shape that every polar table has: angles down the side, and wind speeds across the top.
import fields
import extra/data_table
import ../rules/grid { Row }
import ../rules/polar { Cell }
import ../show
import ../state/pipeline

pub data AngleRow { row: Int, angle: Text }
pub AngleRow is fields.Fields

fn heading_of(row: Row) -> Text {
  match row {
    :own(course) => course.title
    :shared(index) => "{show.angle_mark(pipeline.grid.angles.marks[index])}°"
  }
}

pub view Matrix(label: Str, content: view(Cell, Row)) {
  live shown = pipeline.grid.rows()
  live rows = List.filled_by(@shown.size, row => AngleRow { row, angle: heading_of(@shown[row]) })

  live columns = [data_table.column("angle", "Angle", sortable: false)] + List.filled_by(
    pipeline.grid.winds.marks.size,
    column => data_table.column(
      "{column}",
      "{show.wind_mark(pipeline.grid.winds.marks[column])} kn",
      has_data: false,
    ),
  )
  live table =
    data_table.table(@rows, it => it.angle, @columns, data_table.Query { page_size: 100 })

  <data_table.Table table={@table} label={label} cards={false} class="matrix pin-first">
    view cell(record, field) {
      if field.to_int() is some(column) {
        row = @shown.get(record.row) else return
        found = pipeline.cell_in(row, column) else return
        content(found, row)
      } else {
        {record.angle}
      }
    }
  </data_table.Table>
}

pub fn name_of(cell: Cell) -> Text {
  "{show.angle_mark(cell.angle)}° in {show.wind_mark(cell.wind)} kn"
}

// This tells apart the two rows that may show one cell.
pub fn name_in(row: Row, cell: Cell) -> Text {
  if row is :own(course) { "{course.title} at {name_of(cell)}" } else { name_of(cell) }
}

// In Beat and Run, no heading gives a cell's angle.
pub view OwnAngle(cell: Cell, row: Row) {
  if row is :own(_) {
    <small class="angle">"{show.angle_mark(cell.angle)}°"</small>
  }
}
