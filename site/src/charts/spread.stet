// Shows where a cell's readings lie between its edges. If they crowd to one side, the target really
// describes a slightly different wind than its heading says.
import ../rules/polar { Cell }
import ../rules/wind { Sample, Tack }
import ../show
import ../state/pipeline

const width = 320.0
const height = 130.0
const most_dots = 1500

data Edges { low: Int, high: Int }

fn edges_of(twice: (Int, Int), most: Int) -> Edges {
  Edges { low: max(twice.0 / 2, 0), high: min(twice.1.ceil_div(2), most) }
}

fn Edges.place(self, value: Int, length: F64) -> F64 {
  (length * F64(value - @low) / F64(max(@high - @low, 1))).round_to(1)
}

fn dots(samples: [Sample], tack: Tack, winds: Edges, angles: Edges) -> Text {
  var path = ""
  for i, sample in samples {
    if sample.tack() == tack and i % samples.size.ceil_div(most_dots) == 0 {
      path.add(
        "M{winds.place(sample.true_speed, width)} {angles.place(sample.true_angle.abs(), height)}h0"
      )
    }
  }

  path
}

pub view Spread(cell: Cell, samples: [Sample]) {
  (grid, column) = (pipeline.grid, cell.place.column)
  winds = edges_of((grid.winds.twice_floor(column), grid.winds.twice_ceiling(column)), 100_000)
  angles = edges_of(grid.twice_edges(cell.place), 1800)

  <svg
    class="spread"
    viewBox="-52 -22 {width + 62.0} {height + 42.0}"
    role="img"
    aria-label="Where the readings lie in the cell"
  >
    <text class="start" x="0" y="-8">"Where in the cell they lie"</text>
    <rect width={width} height={height} rx="4"/>
    <path
      class="axis"
      d="M{winds.place(cell.wind, width)} 0V{height}M0 {angles.place(cell.angle, height)}H{width}"
    />
    for tack in Tack.all {
      <path class="dots {tack.name}" d={dots(samples, tack, winds, angles)}/>
    }
    <text class="end" x="-6" y="11">"{show.angle_mark(angles.low)}°"</text>
    <text class="end" x="-6" y={height}>"{show.angle_mark(angles.high)}°"</text>
    <text class="start" x="0" y={height + 16.0}>"{show.wind_mark(winds.low)} kn"</text>
    <text class="end" x={width} y={height + 16.0}>"{show.wind_mark(winds.high)} kn"</text>
  </svg>
}
