// The values that a CSV log needs a column for, and the names that such a column may have.
import ./names { bare_name }

// `aliases` has the names that loggers give each column, with the likeliest first.
pub table Field | label: Str               | is_needed: Bool | aliases: Str {
  time          | "Time"                   | true            | "utc timestamp datetime isodatetimeutc utctime timeutc time"
  date          | "Date, if it's separate" | false           | "date utcdate"
  boat_speed    | "Boat speed"             | true            | "bsp stw boatspeed speedthroughwater waterspeed bs"
  wind_speed    | "Apparent wind speed"    | true            | "aws apparentwindspeed windspeedapparent"
  wind_angle    | "Apparent wind angle"    | true            | "awa apparentwindangle windangleapparent"
  heading       | "Heading"                | true            | "hdg heading hdt hdm headingtrue headingmagnetic cog"
}

pub const instruments: List<Field> = [:boat_speed, :wind_speed, :wind_angle, :heading]

fn guess_column(field: Field, bare_names: [Text]) -> Size? {
  for alias in field.aliases.words() {
    if bare_names.find_where(it => it == alias) is some(column) { return column }
  }

  none
}

pub fn guess_columns(names: [Text]) -> Map<Field, Size> {
  bare_names = names.map(name => bare_name(name))
  Map.of_pairs(Field.all.filter_map(field => (field, try guess_column(field, bare_names))))
}
