// The stage that compares port tack with starboard.
import ./controls { MethodControls }
import ./matrix { Matrix, OwnAngle, name_in }
import ../charts/polar_chart { WindPicker }
import ../charts/tacks_chart { TacksChart }
import ../rules/grid { Row }
import ../rules/polar { Cell, Finding }
import ../rules/comparison { PointOfSail, compare }
import ../show
import ../state/focus
import ../state/pipeline

// Says which tack is faster, given starboard's lead.
pub fn leader(lead: Int) -> Text {
  if lead == 0 { return "Level" }
  "{if lead < 0 { "Port" } else { "Starboard" }} +{show.knots(lead.abs())} kn"
}

pub view TacksStage() {
  <div class="halves stretched">
    <section class="panel">
      <header>
        <h2>"Which tack is faster?"</h2><p>"The lead in knots, above each tack's own target"</p>
      </header>
      <MethodControls/>
      <Matrix label="Tacks compared">
        view content(cell, row) { <LeadCell cell={cell} row={row}/> }
      </Matrix>
      <p class="note">
        "Port (P) is on the left of each pair, and starboard (S) on the right. Each needs the fewest readings by itself."
      </p>
    </section>
    <section class="panel">
      <Overview/>
      <WindPicker/>
      <TacksChart/>
      <p class="note">
        "A dashed curve is the other tack, mirrored. "
        if pipeline.better_vane is not none {
          "The vane looks twisted, which can make one tack seem faster, so calibrate it first."
        }
      </p>
    </section>
  </div>
}

view Overview() {
  <dl class="leads">
    for point in PointOfSail.all {
      <div>
        <dt>{point.label}</dt>
        if compare(point.cells_in(pipeline.cells)) is some(found) {
          <dd class.port={found.lead < 0} class.starboard={found.lead > 0}>{leader(found.lead)}</dd>
          <dd class="note">"The mean of {found.cells.with_noun("cell", "cells")}"</dd>
        } else {
          <dd>"Unknown"</dd>
          <dd class="note">"No cell has both tacks"</dd>
        }
      </div>
    }
  </dl>
}

fn figure(finding: Finding) -> Text { finding.speed.map(show.knots) else "–" }

view LeadCell(cell: Cell, row: Row) {
  lead = cell.starboard_lead()
  amount = lead else 0

  <button
    class="plain cell lead"
    class.port={amount < 0}
    class.starboard={amount > 0}
    class.blank={lead is none}
    style.--tint="{min(5 + amount.abs() / 2, 28)}%"
    aria-label="{name_in(row, cell)}: {lead.map(leader) else "too few readings to compare"}"
    aria-pressed={focus.cell.place == cell.place}
    on.click={focus.choose(row, cell.place.column)}
  >
    <OwnAngle cell={cell} row={row}/>
    <b>
      if lead is none {
        "–"
      } else if amount == 0 {
        "Level"
      } else {
        "{if amount < 0 { "P" } else { "S" }} +{show.knots(amount.abs())}"
      }
    </b>
    <small>
      if cell.port.speed is none and cell.starboard.speed is none {
        "too few"
      } else {
        "{figure(cell.port)} · {figure(cell.starboard)}"
      }
    </small>
  </button>
}
