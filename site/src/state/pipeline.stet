// Joins the stages together. Each is worked out again only when what it reads has changed.
import ./workspace
import ../rules/bins { Bins }
import ../rules/damping { damp }
import ../rules/grid { Axis, Grid, Row }
import ../rules/percentile { percentile }
import ../rules/polar { Cell, Polar, fate_of }
import ../rules/sieve { Verdict, sift }
import ../rules/sources { merge }
import ../rules/vane { CloseHauled }
import ../rules/vmg { best_angles }
import ../rules/wind { Passage }

pub live calibration = workspace.settings.calibration
pub live limits = workspace.settings.limits
pub live struck = workspace.settings.struck
pub live method = workspace.settings.method
pub live old_polar = workspace.settings.old_polar
live winds = workspace.settings.winds
live angles = workspace.settings.angles
live own_angles = workspace.settings.own_angles

pub live grid = Grid {
  winds: Axis.of(@winds) else Grid.usual().winds,
  angles: Axis.of(@angles) else Grid.usual().angles,
  own: @own_angles,
}

pub live old_angles = workspace.settings.old_angles else best_angles(@old_polar, @grid.angles.marks)

pub live track = merge(workspace.sources)
pub live passage = Passage(@track, @calibration)
pub live damped = damp(@passage, @limits, @struck)
pub live judged = sift(@damped, @limits, @struck, @grid)
pub live bins = Bins(@judged, @grid)
pub live polar = Polar(@bins, @grid, @old_polar, @method)

pub live cells = @polar.cells()
live replaced = @polar.replaced(@old_polar, @old_angles)
pub live old_fates = @old_polar.map(known => fate_of(known, @old_polar, @grid, @replaced))
live verdict_counts = Verdict.all.map(verdict => @judged.count(it => it.verdict == verdict))
pub live kept_count = count_of(:kept)
pub live measured_count = @cells.count(cell => cell.target is :measured(_))

pub live median_wind = percentile(@passage.samples.map(it => Int(it.true_speed)), 50)
pub live close_hauled = CloseHauled(@judged)

// An offset to suggest for the vane. A change of under half a degree isn't worth making.
pub live better_vane = match @close_hauled.even_offset(@calibration) {
  some(offset) if (offset - @calibration.vane).abs() >= 5 => some(offset)
  else => none
}

pub fn count_of(verdict: Verdict) -> Int { @verdict_counts[Int(verdict)] }

pub fn cell_in(row: Row, column: Size) -> Cell? { @polar.at(try @grid.place_in(row, column)) }
