// Draws the targets as a polar diagram.
import ./rose { Scale }
import ../rules/percentile { percentile }
import ../rules/polar { Cell }
import ../rules/wind { Sample }
import ../show
import ../state/focus
import ../state/pipeline

live cell_speeds = pipeline.cells.flat_map(cell => {
  [cell.target.speed(), cell.old_speed, cell.port.speed, cell.starboard.speed].filter_map(it => it)
})

// This leaves room for the readings even when they're too few to make any target.
live brisk_speed = percentile(
  pipeline.judged.filter(it => it.verdict == :kept).map(it => Int(it.sample.boat_speed)),
  95,
)

// Every wind speed shares one scale, so that the curves stay put as the choice changes.
pub live scale = Scale.fitting(@cell_speeds + [@brisk_speed else 0])

// The readings that were kept in the chosen wind.
pub live chosen_samples: List<Sample> = focus.column.flat_map(cell => pipeline.bins.at(cell.place))

// The rings and spokes of one side.
pub view Rings(side: Int) {
  sweep = if side > 0 { 1 } else { 0 }

  <g class="rings">
    for ring in 1..=@scale.top / @scale.step {
      speed = ring * @scale.step * 100
      (start, end) = (@scale.point(side * 300, speed), @scale.point(1800, speed))
      <path d="M{start.x} {start.y}A{end.y} {end.y} 0 0 {sweep} 0 {end.y}"/>
      if side > 0 {
        <text class="ring-label" x="-7" y={end.y + 4.0}>"{speed / 100}"</text>
      }
    }
    for angle in 30..=180 by 30 {
      tip = @scale.point(side * angle * 10, @scale.top * 100)
      label = @scale.point(side * angle * 10, @scale.top * 107)
      <line x1="0" y1="0" x2={tip.x} y2={tip.y}/>
      if angle < 180 { <text x={label.x} y={label.y + 4.0}>"{angle}°"</text> }
    }
  </g>
}

pub view WindArrow() {
  <g class="wind-arrow">
    <path d="M0 -226v56m-6 -10l6 10l6 -10"/>
    <text x="0" y="-236">"Wind"</text>
    <path class="hull" d="M0 -13c6 7 6 17 4 25h-8c-2 -8 -2 -18 4 -25z"/>
  </g>
}

// The colors run from teal in light air to violet in a blow.
fn hue_of(column: Size) -> Int { 165 + 135 * column / (pipeline.grid.winds.marks.size - 1) }

fn are_measured(upper: Cell, lower: Cell) -> Bool {
  upper.target is :measured(_) and lower.target is :measured(_)
}

pub view PolarChart() {
  // A beat or a run that the old polar doesn't have makes no gap in its curve.
  live old_cells =
    focus.column.filter(it => it.old_speed is not none or pipeline.grid.angles.marks.has(it.angle))

  <svg
    class="rose"
    viewBox="-34 -272 356 566"
    role="img"
    aria-label="Polar diagram of the targets, with {show.wind_mark(focus.cell.wind)} knots picked out"
  >
    <Rings side={1}/>
    <WindArrow/>
    <path
      class="cloud"
      style.--hue={hue_of(focus.cell.place.column)}
      d={@scale.cloud(@chosen_samples)}
    />
    <path class="old-curve" d={@scale.curve(@old_cells, it => it.old_speed, (_, _) => true)}/>
    for column in 0..pipeline.grid.winds.marks.size {
      if column != focus.cell.place.column { <Curve column={column}/> }
    }
    <Curve column={focus.cell.place.column}/>
  </svg>
}

view Curve(column: Size) {
  live cells: List<Cell> = pipeline.polar.columns[column]

  <g class="curve" class.chosen={column == focus.cell.place.column} style.--hue={hue_of(column)}>
    <path class="solid" d={@scale.curve(@cells, it => it.target.speed(), are_measured)}/>
    <path
      class="dashed"
      d={@scale.curve(@cells, it => it.target.speed(), (a, b) => not are_measured(a, b))}
    />
    for cell in @cells key cell.angle {
      speed = cell.target.speed() else continue
      point = @scale.point(cell.angle, speed)
      <circle
        class.old={cell.target is :old(_)}
        class.current={cell.place == focus.cell.place}
        cx={point.x}
        cy={point.y}
        r="4"
        role="presentation"
        on.click={focus.choose_cell(cell)}
      />
    }
  </g>
}

pub view WindPicker() {
  <div class="wind-picker" role="group" aria-label="Wind speed">
    for column, wind in pipeline.grid.winds.marks key wind {
      <button
        class="plain"
        style.--hue={hue_of(column)}
        aria-pressed={column == focus.cell.place.column}
        on.click={focus.choose_column(column)}
      >
        "{show.wind_mark(wind)} kn"
      </button>
    }
  </div>
}
