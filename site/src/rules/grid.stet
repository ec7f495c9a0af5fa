// The table's rows and columns, and which cell a reading falls in.
import ./course { Course, OwnAngles }
import ./units { degree, knot }
import ./wind { Sample }

pub const most_marks = 60

// How far a column reaches beyond its beat and its run.
const own_reach = 10 * degree

pub type Mark = Int where 0 <= it <= 100_000

// The wind speeds across the top of the table, or the angles down its side.
pub type Axis { pub readonly marks: List<Mark> }
  claim 2 <= @marks.size <= most_marks
  claim every later in 0..@marks.size {
    every earlier in 0..later { @marks[earlier] < @marks[later] }
  }

// The marks may come in any order, and may repeat. It's none if there are too few or too many.
pub fn Axis.of(given: [Mark]) -> Axis? {
  var marks = List<Mark>()
  for mark in given.sorted() {
    if marks.is_empty() or marks[marks.size - 1] < mark { marks.push(mark) }
  }

  if 2 <= marks.size <= most_marks { Axis { marks } } else { none }
}

// Twice the lowest value that belongs to a mark, which is halfway to the mark below. The first mark
// reaches as far down as it does up.
pub fn Axis.twice_floor(self, index: Size) -> Int {
  require index < @marks.size

  if index == 0 { 3 * @marks[0] - @marks[1] } else { @marks[index - 1] + @marks[index] }
}

// Twice the lowest value that's too high for a mark.
pub fn Axis.twice_ceiling(self, index: Size) -> Int {
  require index < @marks.size

  if index + 1 == @marks.size {
    3 * @marks[index] - @marks[index - 1]
  } else {
    @marks[index] + @marks[index + 1]
  }
}

pub spec fn Axis.holds(self, index: Size, value: Int) -> Bool {
  index < @marks.size and @twice_floor(index) <= 2 * value < @twice_ceiling(index)
}

// The nearest mark, or the higher of two that are as near. It's none beyond the axis's reach.
pub fn Axis.find(self, value: Mark) -> Size? {
  claim every index in 0..@marks.size { (result == some(index)) == @holds(index, value) }
  claim if result is some(index) {
    index < @marks.size
      and every mark in @marks { (@marks[index] - value).abs() <= (mark - value).abs() }
  }

  claim if @marks[0] <= value <= @marks[@marks.size - 1] { result is not none }

  if 2 * value < @twice_floor(0) { return none }
  for index in 0..@marks.size {
    if 2 * value < @twice_ceiling(index) { return index }
  }

  none
}

// The same, however far away the value is.
fn Axis.nearest(self, value: Mark) -> Mark {
  claim @marks.has(result) and every mark in @marks { is_as_near(result, mark, value) }

  within = value.clamp(@marks[0], @marks[@marks.size - 1])
  @marks[@find(within) else panic("an axis reaches all that's between its marks")]
}

// Of two marks that are as far from a value, the higher counts as nearer.
pub spec fn is_as_near(mark: Int, other: Int, value: Int) -> Bool {
  (mark - value).abs() < (other - value).abs()
    or ((mark - value).abs() == (other - value).abs() and mark >= other)
}

fn nearer(a: Mark, b: Mark, value: Mark) -> Mark {
  if 2 * value < a + b { min(a, b) } else { max(a, b) }
}

// Every wind has a cell at each of `angles`, which are the rows, and at its `own`.
pub data Grid { winds: Axis, angles: Axis, own: OwnAngles = OwnAngles {} }

// A cell is known by its wind's column and its angle.
pub data Place { column: Size, angle: Mark }

pub const usual_winds: List<Mark> = [6, 8, 10, 12, 14, 16, 20].map(it => it * knot)

pub const usual_angles: List<Mark> =
  [40, 45, 52, 60, 75, 90, 110, 120, 135, 150, 165].map(it => it * degree)

pub fn Grid.usual() -> Grid {
  Grid {
    winds: Axis.of(usual_winds) else panic("the usual winds make an axis"),
    angles: Axis.of(usual_angles) else panic("the usual angles make an axis"),
  }
}

pub fn Grid.with_own(take self, wind: Mark, course: Course, angle: Mark) -> Grid {
  require course.allows(angle)

  var grid = self
  grid.own.set(wind, course, angle)
  grid
}

// Whether a place is its wind's beat or its run. It may be on a row too.
pub fn Grid.course_at(self, place: Place) -> Course? {
  require place.column < @winds.marks.size
  claim every course: Course {
    (result == some(course)) == (@own.get(@winds.marks[place.column], course) == some(place.angle))
  }

  Course.all.first_where(it => @own.get(@winds.marks[place.column], it) == some(place.angle))
}

pub fn Grid.has(self, place: Place) -> Bool {
  place.column < @winds.marks.size
    and (@angles.marks.has(place.angle)
      or @own.get(@winds.marks[place.column], :beat) == some(place.angle)
      or @own.get(@winds.marks[place.column], :run) == some(place.angle))
}

pub spec fn is_rising(marks: [Mark]) -> Bool {
  every later in 0..marks.size {
    every earlier in 0..later { marks[earlier] < marks[later] }
  }
}

// A column's angles, once each.
pub fn Grid.angles_in(self, column: Size) -> List<Mark> {
  require column < @winds.marks.size
  claim is_rising(result)
  claim every angle: Mark { result.has(angle) == @has(Place { column, angle }) }

  wind = @winds.marks[column]
  with_mark(with_mark(@angles.marks, @own.get(wind, :beat)), @own.get(wind, :run))
}

fn with_mark(marks: [Mark], extra: Mark?) -> List<Mark> {
  proved require is_rising(marks)
  claim is_rising(result)
  claim every mark: Mark { result.has(mark) == (marks.has(mark) or extra == some(mark)) }

  var all: List<Mark> = marks
  if extra is some(mark) and not marks.has(mark) {
    all.insert(marks.find_where(it => it > mark) else marks.size, mark)
  }

  all
}

// A column reaches from the lowest angle that its rows, beat or run do, up to the highest.
pub spec fn Grid.reaches(self, wind: Mark, angle: Int) -> Bool {
  (2 * angle >= @angles.twice_floor(0)
      or any course: Course { @own.get(wind, course) is some(own) and angle >= own - 100 })
    and (2 * angle < @angles.twice_ceiling(@angles.marks.size - 1)
      or any course: Course { @own.get(wind, course) is some(own) and angle <= own + 100 })
}

pub spec fn Grid.holds(self, place: Place, angle: Int) -> Bool {
  @has(place) and @reaches(@winds.marks[place.column], angle) and every other: Mark {
    if @has(Place { column: place.column, angle: other }) { is_as_near(place.angle, other, angle) }
  }
}

// The angle of the column's cell that takes in an angle that was sailed.
fn Grid.angle_for(self, column: Size, sailed: Mark) -> Mark? {
  require column < @winds.marks.size
  claim every angle: Mark {
    (result == some(angle)) == @holds(Place { column, angle }, sailed)
  }

  claim (result is not none) == @reaches(@winds.marks[column], sailed)

  var nearest = @angles.nearest(sailed)
  var is_too_low = 2 * sailed < @angles.twice_floor(0)
  var is_too_high = 2 * sailed >= @angles.twice_ceiling(@angles.marks.size - 1)
  for course in Course.all {
    own = @own.get(@winds.marks[column], course) else continue
    nearest = nearer(nearest, own, sailed)
    is_too_low = is_too_low and sailed < own - own_reach
    is_too_high = is_too_high and sailed > own + own_reach
  }

  if is_too_low or is_too_high { none } else { nearest }
}

// Both tacks share a cell.
pub fn Grid.place_of(self, sample: Sample) -> Place? {
  claim every place: Place {
    (result == some(place))
      == (@winds.holds(place.column, sample.true_speed) and @holds(place, sample.true_angle.abs()))
  }

  column = try @winds.find(sample.true_speed)
  Place { column, angle: try @angle_for(column, sample.true_angle.abs()) }
}

// Twice the angles at a cell's lower and upper edges.
pub fn Grid.twice_edges(self, place: Place) -> (Int, Int) {
  angles = @angles_in(place.column)
  var floor = @angles.twice_floor(0), ceiling = @angles.twice_ceiling(@angles.marks.size - 1)
  for course in Course.all {
    own = @own.get(@winds.marks[place.column], course) else continue
    floor = min(floor, 2 * (own - own_reach))
    ceiling = max(ceiling, 2 * (own + own_reach))
  }

  if angles.last_where(it => it < place.angle) is some(below) { floor = below + place.angle }
  if angles.first_where(it => it > place.angle) is some(above) { ceiling = place.angle + above }
  (floor, ceiling)
}

// A row as it's shown, which has each wind's own angle or one of those that they share.
pub type Row = own(Course) | shared(Size)

pub fn Grid.rows(self) -> List<Row> {
  var rows = List.filled_by(@angles.marks.size, index => Row.shared(index))
  if @winds.marks.any(wind => @own.get(wind, :beat) is not none) { rows.insert(0, :own(:beat)) }
  if @winds.marks.any(wind => @own.get(wind, :run) is not none) { rows.push(:own(:run)) }
  rows
}

// The cell that a row shows in a column, if it has one there.
pub fn Grid.place_in(self, row: Row, column: Size) -> Place? {
  wind = try @winds.marks.get(column)
  match row {
    :own(course) => Place { column, angle: try @own.get(wind, course) }
    :shared(index) => Place { column, angle: try @angles.marks.get(index) }
  }
}
