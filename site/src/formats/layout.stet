// The navigator's choices for a CSV log, which start as guesses and are saved with it.
import json { Json }
import ./field { Field, guess_columns }
import ./headers { Header }
import ./names { names_an_engine }
import ./values { Unit }

// Which column has each field. A boat may have any number of engines, so every column that's named
// like one is heard. `is_engine` has the columns of which the navigator has said otherwise.
pub data Layout {
  columns: Map<Field, Size> = Map(),
  is_engine: Map<Size, Bool> = Map(),
  wind_unit: Unit = :knots,
  boat_unit: Unit = :knots,
}

pub Layout is Json {
  version = 2
  fn upgrade(take old: LayoutV1) -> Layout {
    var layout = Layout { wind_unit: old.wind_unit, boat_unit: old.boat_unit }
    for field, column in old.columns {
      match Field.from_name(field.name) {
        some(same) => layout.columns[same] = column
        none => layout.is_engine[column] = true
      }
    }

    layout
  }
}

// Earlier releases saved this, which has a field for each of two engines.
data LayoutV1 {
  columns: Map<FieldV1, Size> = Map(),
  wind_unit: Unit = :knots,
  boat_unit: Unit = :knots,
}

pub LayoutV1 is Json

type FieldV1 = time | date | boat_speed | wind_speed | wind_angle | heading | engine | second_engine

pub fn Layout.missing(self) -> List<Field> {
  Field.all.filter(field => field.is_needed and not @columns.has(field))
}

pub fn Layout.choose(edit self, field: Field, column: Size?) {
  if column is some(chosen) { @columns[field] = chosen } else { _ = @columns.swap_remove(field) }
}

// A speed's column brings its unit with it, if the header states one.
pub fn Layout.choose_among(edit self, header: Header, field: Field, column: Size?) {
  @choose(field, column)
  unit = header.speed_unit(column else return) else return
  if field == :wind_speed { @wind_unit = unit }
  if field == :boat_speed { @boat_unit = unit }
}

// A speed that's read in another unit than its column states.
pub data Mismatch { field: Field, stated: Unit, chosen: Unit }

pub fn Layout.mismatches(self, header: Header) -> List<Mismatch> {
  [(Field.boat_speed, @boat_unit), (Field.wind_speed, @wind_unit)].filter_map(((field, chosen)) => {
    stated = try header.speed_unit(try @columns.get(field))
    if stated == chosen { none } else { Mismatch { field, stated, chosen } }
  })
}

pub fn Layout.engines_among(self, titles: [Text]) -> List<Size> {
  claim every column, title in titles {
    result.has(column) == (@is_engine.get(column) else names_an_engine(title))
  }

  var engines = List<Size>()
  for column, title in titles {
    if @is_engine.get(column) else names_an_engine(title) { engines.push(column) }
  }

  engines
}

pub fn Layout.choose_engines(edit self, titles: [Text], engines: [Size]) {
  @is_engine = Map()
  for column, title in titles {
    if engines.has(column) != names_an_engine(title) { @is_engine[column] = engines.has(column) }
  }
}

pub fn guess_layout(header: Header) -> Layout {
  var layout = Layout {}
  for field, column in guess_columns(header.names) { layout.choose_among(header, field, column) }
  layout
}
