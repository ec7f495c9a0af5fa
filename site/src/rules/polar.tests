import ./helpers { judged_in }
import ./grid { Axis }
import ./vmg { best_of }

fn small_polar(method: Method) -> Polar {
  grid = Grid {
    winds: Axis.of([800, 1200]) else panic("two marks make an axis"),
    angles: Axis.of([450, 900]) else panic("two marks make an axis"),
  }

  all = [
    judged_in(790, 440, boat_speed: 500),
    judged_in(810, 460, boat_speed: 540),
    judged_in(999, -674, boat_speed: 480),
    judged_in(800, -450, boat_speed: 520),
    judged_in(800, 450, boat_speed: 990, verdict: :engine),
    judged_in(1000, 675, boat_speed: 800),
  ]
  old_polar = [
    OldTarget { wind: 800, angle: 450, speed: 510 },
    OldTarget { wind: 1200, angle: 900, speed: 770 },
    OldTarget { wind: 1200, angle: 460, speed: 640 },
  ]
  Polar(Bins(all, grid), grid, old_polar, method)
}

test "a cell is measured, keeps its old target or stays blank" {
  cells = small_polar(Method { percentile: 75, least_readings: 2 }).cells()
  expect cells.map(it => it.count) == [4, 0, 0, 1]
  expect cells.map(it => it.target) == [Target.measured(520), :blank, :blank, :old(770)]
  expect cells.map(it => it.gain()) == [some(10), none, none, none]
}

test "each tack needs enough readings of its own to be compared" {
  cell = small_polar(Method { percentile: 75, least_readings: 2 }).columns[0][0]
  expect (cell.port.speed, cell.starboard.speed, cell.starboard_lead()) == (520, 540, 20)
  stricter = small_polar(Method { percentile: 75, least_readings: 4 }).columns[0][0]
  expect stricter.target == :measured(520) and stricter.starboard_lead() is none
}

test "the best angle is among the cells that have a target, and makes good its cosine" {
  cells = small_polar(Method { percentile: 75, least_readings: 2 }).columns[0]
  expect best_of(cells, :beat).map(it => (it.cell.angle, it.made_good)) == some((450, 368))
  expect best_of(cells, :run) is none
  faster = Cell { ..cells[0], angle: 400, target: :old(600) }
  expect best_of([cells[0], faster], :beat).map(it => (it.cell.angle, it.made_good))
    == some((400, 460))
}
