// The shape that every polar table has: angles down the side, and wind speeds across the top.
import fields
import extra/data_table
import ../rules/polar { Cell }
import ../show
import ../state/pipeline

pub data AngleRow { row: Int, angle: Text }
pub AngleRow is fields.Fields

pub view Matrix(label: Str, content: view(Cell)) {
  live rows = List.filled_by(pipeline.grid.angles.marks.size, row => AngleRow {
    row,
    angle: "{show.angle_mark(pipeline.grid.angles.marks[row])}°",
  })

  live columns = [data_table.column("angle", "Angle", sortable: false)] + List.filled_by(
    pipeline.grid.winds.marks.size,
    column => data_table.column(
      "{column}",
      "{show.wind_mark(pipeline.grid.winds.marks[column])} kn",
      has_data: false,
    ),
  )
  live table =
    data_table.table(@rows, it => it.angle, @columns, data_table.Query { page_size: 100 })

  <data_table.Table table={@table} label={label} cards={false} class="matrix pin-first">
    view cell(record, field) {
      if field.to_int() is some(column) {
        found = pipeline.cell_in(record.row, column) else return
        content(found)
      } else {
        {record.angle}
      }
    }
  </data_table.Table>
}

pub fn name_of(cell: Cell) -> Text {
  "{show.angle_mark(cell.angle)}° in {show.wind_mark(cell.wind)} kn"
}
