// The stage that shows the table of targets.
import ./controls { MethodControls }
import ./evidence { Evidence, Spells }
import ./matrix { Matrix, OwnAngle, name_in }
import ./table_setup { SetupButtons }
import ../charts/polar_chart { PolarChart, WindPicker }
import ../rules/course { Course }
import ../rules/grid { Row }
import ../rules/polar { Cell }
import ../rules/sieve { Verdict }
import ../rules/vmg { best_of }
import ../show
import ../state/focus
import ../state/pipeline

pub view TargetsStage() {
  <Holdup/>
  <div class="thirds">
    <section class="panel">
      <header><h2>"Target boat speed"</h2><p>"In knots, by true wind angle and speed"</p></header>
      <MethodControls/>
      <Matrix label="Targets">
        view content(cell, row) { <TargetCell cell={cell} row={row}/> }
      </Matrix>
      <Legend/>
      <SetupButtons/>
    </section>
    <Evidence/>
    <section class="panel">
      <WindPicker/>
      <div class="rose-frame"><PolarChart/><Aside/></div>
    </section>
    <Spells/>
  </div>
}

// Explains a table that's thinner than the navigator would expect.
view Holdup() {
  unknown = pipeline.count_of(:engine_unknown)

  if unknown > 0 {
    <div class="question open advice holdup">
      <p>"The engine's state isn't known around {show.readings(unknown)}, so they don't count."</p>
      <button on.click={focus.go_to(:log)}>"Say whether it was off"</button>
    </div>
  } else if pipeline.kept_count == 0 {
    commonest = Verdict.all.max_by(it => pipeline.count_of(it)) else return
    <div class="question open advice holdup">
      <p>"No reading was kept. The commonest reason is “{commonest.label}”."</p>
      <button on.click={focus.go_to(:discard)}>"See why"</button>
    </div>
  }
}

fn description(cell: Cell) -> Text {
  match cell.target {
    :measured(speed) => "{show.knots(speed)} kn from {show.readings(cell.count)}"
    :old(speed) => "old target of {show.knots(speed)} kn, too few readings"
    :blank => "blank, too few readings"
  }
}

// The tint deepens with each tenfold gain in evidence.
fn tint_percent(cell: Cell) -> Int {
  (4.0 + 15.0 * (F64(cell.count) / F64(pipeline.method.least_readings)).log10()).to_int_clamped(
    4,
    34,
  )
}

view TargetCell(cell: Cell, row: Row) {
  made_good = if row is :own(_) { cell.made_good() } else { none }
  ending = made_good.map(it => ", {show.knots(it)} kn made good") else ""

  <button
    class="plain cell"
    class.measured={cell.target is :measured(_)}
    class.old={cell.target is :old(_)}
    class.blank={cell.target is :blank}
    style.--tint="{tint_percent(cell)}%"
    aria-label="{name_in(row, cell)}: {description(cell)}{ending}"
    aria-pressed={focus.cell.place == cell.place}
    on.click={focus.choose(row, cell.place.column)}
  >
    <OwnAngle cell={cell} row={row}/>
    match cell.target {
      :measured(speed) => <b>{show.knots(speed)}</b> <small>{cell.count.with_commas()}</small>
      :old(speed) => <b>{show.knots(speed)}</b> <small>"old"</small>
      :blank => <b>"–"</b> <small>"blank"</small>
    }
    if made_good is some(speed) { <small class="made-good">"VMG {show.knots(speed)}"</small> }
  </button>
}

view Legend() {
  live old_count = pipeline.cells.count(cell => cell.target is :old(_))
  live blank_count = pipeline.cells.count(cell => cell.target is :blank)

  <ul class="legend cell-legend">
    <li>
      <i class="swatch measured"></i>
      "{pipeline.measured_count} measured, with their readings"
    </li>
    <li><i class="swatch old"></i>"{@old_count} old"</li>
    <li><i class="swatch blank"></i>"{@blank_count} blank"</li>
    if pipeline.cells.any(cell => cell.made_good() is not none) {
      <li>"VMG is speed made good"</li>
    }
  </ul>
}

view Aside() {
  <aside>
    <ul class="legend">
      <li><i class="key target"></i>"Target"</li>
      <li><i class="key reading"></i>"Reading"</li>
      if not pipeline.old_polar.is_empty() { <li><i class="key old"></i>"Old polar"</li> }
    </ul>
    <dl class="best">
      for course in Course.all {
        best = best_of(focus.column, course) else continue
        <dt>"Best {course.direction}"</dt>
        <dd>
          <b>"{show.angle_mark(best.cell.angle)}°"</b>
          <small>"{show.knots(best.made_good)} kn made good"</small>
          if best.cell.target is :old(_) { <span class="badge warning">"Old target"</span> }
        </dd>
      }
    </dl>
  </aside>
}
