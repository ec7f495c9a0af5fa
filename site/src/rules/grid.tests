import ./course { BeatAngle, RunAngle }
import ./helpers { sample_in }
import ./units { Angle, Speed }

fn column_for(value: Mark) -> Size? {
  (Axis.of([600, 800, 1200]) else panic("three marks make an axis")).find(value)
}

test column_for {
  499  => none
  500  => 0
  699  => 0
  700  => 1
  999  => 1
  1000 => 2
  1399 => 2
  1400 => none
}

test "an axis sorts its marks, drops repeats, and needs two" {
  expect Axis.of([90, 45, 90, 60])?.marks == some([45, 60, 90])
  expect Axis.of([45, 45]) is none
  expect Axis.of([]) is none
  expect Axis.of(List.filled_by(61, i => Mark(i))) is none
  expect Axis.of(List.filled_by(60, i => Mark(i))) is not none
}

// A table for 8 and 10 knots, in which only 8 may have angles of its own.
pub fn grid_with(rows: [Mark], beat: BeatAngle?, run: RunAngle?) -> Grid {
  var own = OwnAngles {}
  if beat is some(angle) { own.set(800, :beat, angle) }
  if run is some(angle) { own.set(800, :run, angle) }
  Grid {
    winds: Axis.of([800, 1000]) else panic("two winds make an axis"),
    angles: Axis.of(rows) else panic("the rows make an axis"),
    own,
  }
}

fn cell_for(wind: Speed, angle: Angle) -> Mark? {
  grid_with([520, 600, 1350, 1500], 400, 1600).place_of(sample_in(wind, angle))?.angle
}

test cell_for {
  800, 299   => none
  800, 300   => 400
  800, -459  => 400
  800, 460   => 520
  800, 1549  => 1500
  800, 1550  => 1600
  800, 1700  => 1600
  800, 1701  => none
  1000, 479  => none
  1000, 480  => 520
  1000, 1574 => 1500
  1000, 1575 => none
}

type RowAngle = Int where 0 <= it <= 1800
type Rows = List<RowAngle> where 2 <= it.size <= 5

test "every angle goes where a plain model puts it, which is within that cell's edges" (
  given: Rows,
  beat: BeatAngle?,
  run: RunAngle?,
) {
  if Set.of(given).size < 2 { return }
  grid = grid_with(given.map(it => it), beat, run)
  rows = grid.angles.marks.map(it => F64(it))
  own = [beat.map(it => F64(it)), run.map(it => F64(it))].filter_map(it => it)
  (first, last) = (rows[0], rows[rows.size - 1])
  for angle in 0..=1800 {
    sailed = F64(angle)
    is_reached = (sailed >= first - (rows[1] - first) / 2.0 or own.any(it => sailed >= it - 100.0))
      and (sailed < last + (last - rows[rows.size - 2]) / 2.0
        or own.any(it => sailed <= it + 100.0))
    nearest = (rows + own).min_by(it => (it - sailed - 0.01).abs())
    found = grid.place_of(sample_in(800, angle))
    expect found.map(it => F64(it.angle)) == if is_reached { nearest } else { none }
    if found is some(place) {
      (floor, ceiling) = grid.twice_edges(place)
      expect floor <= 2 * angle <= ceiling
    }
  }
}

test "a column has each of its angles once, even with the most rows" {
  expect grid_with([400, 900, 1500], 430, 1500).angles_in(0) == [400, 430, 900, 1500]
  expect grid_with([400, 900, 1500], 430, 1500).angles_in(1) == [400, 900, 1500]
  expect grid_with(List.filled_by(60, i => Mark(30 * i)), 431, 1800).angles_in(0).size == 62
}
