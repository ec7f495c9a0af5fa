// The table's rows and columns, and which cell a reading falls in.
import ./units { degree, knot }
import ./wind { Sample }

pub const most_marks = 60

pub type Mark = Int where 0 <= it <= 100_000

// The wind speeds across the top of the table, or the angles down its side.
pub type Axis { pub readonly marks: List<Mark> }
  claim 2 <= @marks.size <= most_marks
  claim every later in 0..@marks.size {
    every earlier in 0..later { @marks[earlier] < @marks[later] }
  }

// The marks may come in any order, and may repeat. It's none if there are too few or too many.
pub fn Axis.of(given: [Mark]) -> Axis? {
  var marks = List<Mark>()
  for mark in given.sorted() {
    if marks.is_empty() or marks[marks.size - 1] < mark { marks.push(mark) }
  }

  if 2 <= marks.size <= most_marks { Axis { marks } } else { none }
}

// Twice the lowest value that belongs to a mark, which is halfway to the mark below. The first mark
// reaches as far down as it does up.
pub fn Axis.twice_floor(self, index: Size) -> Int {
  require index < @marks.size

  if index == 0 { 3 * @marks[0] - @marks[1] } else { @marks[index - 1] + @marks[index] }
}

// Twice the lowest value that's too high for a mark.
pub fn Axis.twice_ceiling(self, index: Size) -> Int {
  require index < @marks.size

  if index + 1 == @marks.size {
    3 * @marks[index] - @marks[index - 1]
  } else {
    @marks[index] + @marks[index + 1]
  }
}

pub spec fn Axis.holds(self, index: Size, value: Int) -> Bool {
  index < @marks.size and @twice_floor(index) <= 2 * value < @twice_ceiling(index)
}

// The nearest mark, or the higher of two that are as near. It's none beyond the axis's reach.
pub fn Axis.find(self, value: Mark) -> Size? {
  claim every index in 0..@marks.size { (result == some(index)) == @holds(index, value) }
  claim if result is some(index) {
    index < @marks.size
      and every mark in @marks { (@marks[index] - value).abs() <= (mark - value).abs() }
  }

  claim if @marks[0] <= value <= @marks[@marks.size - 1] { result is not none }

  if 2 * value < @twice_floor(0) { return none }
  for index in 0..@marks.size {
    if 2 * value < @twice_ceiling(index) { return index }
  }

  none
}

pub data Grid { winds: Axis, angles: Axis }

// A cell is known by its wind's column and its angle.
pub data Place { column: Size, angle: Mark }

pub const usual_winds: List<Mark> = [6, 8, 10, 12, 14, 16, 20].map(it => it * knot)

pub const usual_angles: List<Mark> =
  [40, 45, 52, 60, 75, 90, 110, 120, 135, 150, 165].map(it => it * degree)

pub fn Grid.usual() -> Grid {
  Grid {
    winds: Axis.of(usual_winds) else panic("the usual winds make an axis"),
    angles: Axis.of(usual_angles) else panic("the usual angles make an axis"),
  }
}

pub fn Grid.has(self, place: Place) -> Bool {
  place.column < @winds.marks.size and @angles.marks.has(place.angle)
}

// Both tacks share a row.
pub fn Grid.place_of(self, sample: Sample) -> Place? {
  claim every row, angle in @angles.marks {
    every column in 0..@winds.marks.size {
      (result == some(Place { column, angle }))
        == (@angles.holds(row, sample.true_angle.abs()) and @winds.holds(column, sample.true_speed))
    }
  }

  claim if result is some(place) { @has(place) }

  Place {
    column: try @winds.find(sample.true_speed),
    angle: @angles.marks[try @angles.find(sample.true_angle.abs())],
  }
}
