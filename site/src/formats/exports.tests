// Each file is read back here by a reader of its own, and compared with a table that's worked out
// from the readings alone.
import ./polar_file { read_polar }
import ./values { read_time }
import ../rules/course { BeatAngle, RunAngle }
import ../rules/helpers { judged_in, sample_in }
import ../rules/grid { Axis }
import ../rules/sieve { Verdict }
import ../rules/wind { Sample }

type Pick = Int where 0 <= it < 4
type Few = Int where 1 <= it <= 4
type Pace = Int where 50 <= it <= 10_000

// There are only four winds and four angles, so that cells fill up. Some have decimals, and 12 is
// both a wind and an angle.
const winds: List<Mark> = [605, 750, 1200, 2000]
const angles: List<Mark> = [120, 425, 900, 1750]

// A reading that's a little off the middle of its cell. It's kept unless it has a fault.
data Shot { row: Pick, column: Pick, is_port: Bool, speed: Pace, fault: Verdict? }
data Known { row: Pick, column: Pick, speed: Pace }
data Case { shots: List<Shot>, known: List<Known>, least_readings: Few }

fn grid() -> Grid {
  Grid {
    winds: Axis.of(winds) else panic("four winds make an axis"),
    angles: Axis.of(angles) else panic("four angles make an axis"),
  }
}

fn Shot.verdict(self) -> Verdict { @fault else :kept }

fn Case.judged(self) -> List<Judged> {
  List.filled_by(@shots.size, at => {
    shot = @shots[at]
    angle = (angles[shot.row] + 13) * if shot.is_port { -1 } else { 1 }
    sample = sample_in(winds[shot.column] - 7, angle, boat_speed: shot.speed)
    Judged { sample: Sample { ..sample, time: at }, verdict: shot.verdict() }
  })
}

fn Case.method(self) -> Method { Method { percentile: 50, least_readings: @least_readings } }

fn Case.polar(self) -> Polar {
  old_polar =
    @known.map(it => OldTarget { wind: winds[it.column], angle: angles[it.row], speed: it.speed })
  Polar(Bins(@judged(), grid()), grid(), old_polar, @method())
}

fn Case.kept_in(self, row: Int, column: Int) -> List<Shot> {
  @shots.filter(it => it.verdict() == :kept and it.row == row and it.column == column)
}

// A cell's mark and its speed.
fn Case.expected(self, row: Int, column: Int) -> (Text, Int?) {
  speeds = @kept_in(row, column).map(it => Int(it.speed)).sorted()
  if speeds.size >= @least_readings { return ("measured", speeds[(speeds.size - 1) / 2]) }
  match @known.first_where(it => it.row == row and it.column == column) {
    some(known) => ("old", Int(known.speed))
    none => ("blank", none)
  }
}

fn hundredths(text: Str) -> Int { (Knots.read(text) else panic("{text} is a speed")).units }

fn tenths(text: Str) -> Int { (Degrees.read(text) else panic("{text} is an angle")).units }

fn expect_router_file(case: Case) {
  var marks = List<(Int, Int, Text)>(), speeds = List<(Int, Int, Int)>()
  file = router_file(case.polar(), grid())
  for line in file.lines() {
    words = line.words().list()
    if words is ["!", wind, "kn,", "too", "few", "readings,", mark, "at", _, ..] {
      for angle in words[8..] { marks.push((hundredths(wind), tenths(angle), mark)) }
    } else {
      expect words.size >= 3 and words.size % 2 == 1
      for pair in words[1..].chunks(2) {
        speeds.push((hundredths(words[0]), tenths(pair[0]), hundredths(pair[1])))
      }
    }
  }

  var expected_marks = List<(Int, Int, Text)>(), expected_speeds = List<(Int, Int, Int)>()
  for column, wind in winds {
    for row, angle in angles {
      (mark, target) = case.expected(row, column)
      if mark != "measured" { expected_marks.push((wind, angle, mark)) }
      if target is some(speed) { expected_speeds.push((wind, angle, speed)) }
    }
  }

  expect marks.sorted() == expected_marks
  expect speeds == expected_speeds
}

test "the polar for routing has each cell's speed and mark, and no others" (case: Case) {
  expect_router_file(case)
}

test "the polar for routing can be all blank, all old or all measured" {
  known = List.filled_by(16, i => Known { row: i / 4, column: i % 4, speed: 500 + i })
  shots = known.map(it => Shot {
    row: it.row,
    column: it.column,
    is_port: false,
    speed: it.speed + 100,
    fault: none,
  })

  expect_router_file(Case { shots: [], known: [], least_readings: 1 })
  expect_router_file(Case { shots, known, least_readings: 2 })
  expect_router_file(Case { shots, known, least_readings: 1 })
}

test "the file of readings names each kept reading's cell, and none for the rest" (case: Case) {
  var reader = csv.named_reader(readings_file(case.judged(), grid()), ',')
  for at, shot in case.shots {
    expect reader.next()
    [time, verdict, wind, angle, tack, boat, true_wind, true_angle] =
      reader.row else panic("a reading has eight cells")
    expect read_time(time) == some(at) and verdict == shot.verdict().name
    if shot.verdict() == :kept {
      expect (hundredths(wind), tenths(angle)) == (winds[shot.column], angles[shot.row])
    } else {
      expect wind == "" and angle == ""
    }

    expect tack == if shot.is_port { "port" } else { "starboard" }
    expect (hundredths(boat), hundredths(true_wind), tenths(true_angle))
      == (shot.speed, winds[shot.column] - 7, angles[shot.row] + 13)
  }

  expect not reader.next()
  expect reader.names.join(" ")
    == "time verdict cell_wind_kn cell_angle_deg tack boat_kn true_wind_kn true_angle_deg"
}

test "the exported table has each cell once, with its speed, mark and readings" (case: Case) {
  bins = Bins(case.judged(), grid())
  file = evidence_file(case.polar().cells().map(cell => record_of(cell, bins, case.method())))
  records = csv.decode<CellRecord>(file, ',')
  expect records.size == 16
  for at, record in records {
    (row, column) = (at / 4, at % 4)
    kept = case.kept_in(row, column)
    speeds = kept.map(it => Int(it.speed))
    expect (record.wind_kn.units, record.angle_deg.units) == (winds[column], angles[row])
    expect (record.source.name, record.target_kn?.units) == case.expected(row, column)
    expect (record.readings, record.port_readings) == (kept.size, kept.count(it => it.is_port))
    expect (record.slowest_kn?.units, record.fastest_kn?.units) == (speeds.min(), speeds.max())
  }
}

test "every heading and speed is written exactly" {
  for value in 0..=10_000 {
    expect hundredths(show.wind_mark(value)) == value and hundredths(show.knots(value)) == value
  }

  for value in 0..=1800 { expect tenths(show.angle_mark(value)) == value }
}

type WindMark = Int where 0 <= it <= 10_000
type AngleMark = Int where 0 <= it <= 1800
type Position = Int where 0 <= it < 62

data Filled { row: Position, column: Position, speed: Pace, is_measured: Bool }

fn expect_round_trip(table: Grid, filled: [Filled]) {
  var all = List<Judged>(), old_polar = List<OldTarget>()
  for cell in filled {
    column = cell.column % table.winds.marks.size
    in_column = table.angles_in(column)
    (wind, angle) = (table.winds.marks[column], in_column[cell.row % in_column.size])
    if cell.is_measured {
      all.push(judged_in(wind, angle, boat_speed: cell.speed))
    } else {
      old_polar.push(OldTarget { wind, angle, speed: cell.speed })
    }
  }

  method = Method { least_readings: 1 }
  exported = Polar(Bins(all, table), table, old_polar, method)
  file = recipe(method, Calibration {}, Limits {}) + router_file(exported, table)
  back = read_polar(file)
  expect back.grid is not none and back.grid_after(Grid.usual()) == table
  expect Polar(Bins([], table), table, back.targets, method).cells().map(it => it.target.speed())
    == exported.cells().map(it => it.target.speed())
  expect back.targets.size == exported.cells().count(it => it.target != :blank)
}

test "any table's polar is read back with its rows, its columns and each target in its cell" (
  wind_marks: List<WindMark>,
  angle_marks: List<AngleMark>,
  filled: List<Filled>,
) {
  table = Grid {
    winds: Axis.of(wind_marks.map(it => it)) else return,
    angles: Axis.of(angle_marks.map(it => it)) else return,
  }

  expect_round_trip(table, filled)
}

// Its first row begins with a zero and rises, as the top of a grid may.
test "a polar that has a column for no wind is read back, with or without blanks" {
  table = Grid {
    winds: Axis.of([0, 600]) else panic("two winds make an axis"),
    angles: Axis.of([0, 20]) else panic("two angles make an axis"),
  }

  filled = List.filled_by(4, i => {
    Filled { row: i % 2, column: i / 2, speed: 100 + 200 * i, is_measured: true }
  })

  expect_round_trip(table, filled[..each(1..=4)])
}

type Choice = no_angle | on_a_row | alike | its_own
data Own { beat: Choice, run: Choice, beat_angle: BeatAngle, run_angle: RunAngle }

fn grid_with(owns: [Own]) -> Grid {
  var table = grid()
  for column, own in owns {
    beats: List<Mark?> = [none, 425, 400, own.beat_angle]
    runs: List<Mark?> = [none, 1750, 1500, own.run_angle]
    if beats[Int(own.beat)] is some(angle) { table.own.set(winds[column], :beat, angle) }
    if runs[Int(own.run)] is some(angle) { table.own.set(winds[column], :run, angle) }
  }

  table
}

test "a polar is read back with its beats and runs, and no more rows" (
  owns: [Own; 4],
  filled: List<Filled>,
) {
  expect_round_trip(grid_with(owns), filled)
}

test "an angle that's every wind's beat or run comes back as a row just if it was one" {
  own = Own {
    beat: each(Choice.on_a_row, :alike),
    run: each(Choice.on_a_row, :alike),
    beat_angle: 200,
    run_angle: 1800,
  }

  expect_round_trip(grid_with([own; 4]), [])
}

test "the largest table is read back" {
  marks = Axis.of(List.filled_by(60, i => Mark(1 + 30 * i))) else panic("60 marks make an axis")
  var table = Grid { winds: marks, angles: marks }
  for column, wind in marks.marks {
    table.own.set(wind, :beat, 200 + 2 * column)
    table.own.set(wind, :run, 1800 - 2 * column)
  }

  expect_round_trip(table, List.filled_by(60 * 62, i => Filled {
    row: i / 60,
    column: i % 60,
    speed: 50 + i,
    is_measured: i % 7 == 0,
  }))
}
