// Compares the tacks cell by cell, so that more wind on one of them doesn't pass for more speed.
import ./polar { Cell }

// The angles are in tenths of a degree.
pub table PointOfSail | label: Str | from: Int | before: Int {
  upwind              | "Upwind"   | 0         | 700
  reaching            | "Reaching" | 700       | 1300
  downwind            | "Downwind" | 1300      | 1801
}

pub fn PointOfSail.cells_in(self, cells: [Cell]) -> List<Cell> {
  cells.filter(cell => @from <= cell.angle < @before)
}

// Starboard's mean lead, over the cells that have enough readings on each tack.
pub data Comparison { lead: Int, cells: Size }

pub fn compare(cells: [Cell]) -> Comparison? {
  leads = cells.filter_map(cell => cell.starboard_lead())
  if leads.is_empty() { return none }
  Comparison {
    lead: (F64(leads.sum()) / F64(leads.size)).round().to_int_clamped(),
    cells: leads.size,
  }
}
