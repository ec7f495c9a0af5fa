const three_targets: List<OldTarget> = [
  OldTarget { wind: 600, angle: 525, speed: 510 },
  OldTarget { wind: 600, angle: 900, speed: 580 },
  OldTarget { wind: 800, angle: 900, speed: 690 },
]

test "grids and rows of pairs give the same targets" {
  layouts: List<Text> = [
    "TWA\\TWS\t6\t8\n52.5\t5.1\t\n90\t5.8\t6.9\n",
    "twa/tws;6;8\r\n0;0;0\r\n52,5;5,1;0\r\n90;5,8;6,9;\r\n",
    ",6,8\n52.5,5.1\n90,5.8,6.9",
    "0 6 8\n52.5 5.1 0\n90 5.8 6.9",
    "0 45 0 90 0\n6 52.5 5.1 90 5.8\n8 90 6.9",
    "! A comment\n6 52.5 5.1 90 5.8\n8  90 6.9",
    "TWS TWA BSP\n6 52.5 5.1 90 5.8\n8 90 6.9",
  ]
  for text in layouts { expect read_polar(text).targets == three_targets }
}

test "a mistake is named, and nothing is guessed" {
  expect read_polar("TWA 6 8\n52 5.1 fast") fails Unreadable {
    reason: "Line 2: “fast” isn't a boat speed.",
  }

  expect read_polar("TWA 6 8\n200 5 6") fails Unreadable {
    reason: "Line 2: “200” isn't an angle from 0 to 180.",
  }

  expect read_polar("TWA 6 8\n52 5 6 7") fails Unreadable { .. }
  expect read_polar("6 8 10\n52 5.1 6.0 6.6") fails Unreadable { .. }
  expect read_polar("hello") fails Unreadable { reason: "No target speeds were found." }
}

test "an angle that few winds have gets no row" {
  grid =
    read_polar("! Best angles\n6 44 4.5 60 5.5 90 5.8\n8 42 5.5 60 6.4 90 6.9\n10 60 7 90 7.7").grid
  expect grid.map(it => (it.winds.marks, it.angles.marks)) == some(([600, 800, 1000], [600, 900]))
}

test "a blank among spaces doesn't move a target to a lighter wind" {
  text = """
    TWA   6     8     10
    40          5.7   6.4
    90    5.8   6.9   7.7
    """
  expect read_polar(text) fails Unreadable { .. }
}

table Separator | text: Str {
  spaces        | "   "
  tab           | "\t"
  comma         | ","
  semicolon     | ";"
}

type Slot = filled | zero | empty
type Rows = List<[Slot; 3]> where it.size <= 18

test "a grid's targets are read in their own cells, or the grid is refused" (
  rows: Rows,
  separator: Separator,
) {
  var text = ["TWA", "6", "8", "10"].join(separator.text), targets = List<OldTarget>()
  for row, slots in rows {
    text.add("\n{10 * (row + 1)}")
    for column, slot in slots {
      speed = 1 + 3 * row + column
      text.add(separator.text)
      match slot {
        :filled => {
          text.add("{speed}")
          targets.push(OldTarget {
            wind: 600 + 200 * column,
            angle: 100 * (row + 1),
            speed: 100 * speed,
          })
        }
        :zero => text.add("0")
        :empty => {}
      }
    }
  }

  // Among spaces, nothing shows which of a row's cells is the empty one.
  is_unclear =
    separator == :spaces and rows.any(it => it.has(:empty) and it.any(slot => slot != :empty))
  if is_unclear or targets.is_empty() {
    expect read_polar(text) fails Unreadable { .. }
  } else {
    expect read_polar(text).targets == targets
  }
}

test read_own_angle {
  "19.9", :beat   => none
  "20", :beat     => 200
  " 42,5 ", :beat => 425
  "42.55", :beat  => none
  "55.0", :beat   => 550
  "55.04", :beat  => none
  "150", :beat    => none
  "129.96", :run  => none
  "130", :run     => 1300
  "180", :run     => 1800
  "180.1", :run   => none
  "deep", :run    => none
}

// 8 knots' beat and run, if it has these rows' targets as well as ones that every wind has.
fn own_angles_with(rows: Str) -> (Mark?, Mark?) {
  text = "TWA;8;10;12;14;16\n52;9;9;9;9;9\n150;9;9;9;9;9\n" + rows.replace(" ", "\n")
  polar = read_polar(text) catch e { panic("{e.reason}") }
  own = polar.grid_after(Grid.usual()).own
  (own.get(800, :beat), own.get(800, :run))
}

// 5.6 knots at 40° and 5.77 at 42° both make good 4.29, as they do at 140° and 138°.
test own_angles_with {
  ""                                       => (none, none)
  "19.9;5 55.1;5 129.9;5"                  => (none, none)
  "20;5 180;5"                             => (200, 1800)
  "55;5 130;5"                             => (550, 1300)
  "36;5 40;5.6 44;5.8 140;6 146;5.6 170;4" => (400, 1460)
  "40;5.6 42;5.77 138;5.77 140;5.6"        => (420, 1400)
  "140;5.6 138;5.77 42;5.77 40;5.6"        => (420, 1400)
  "36;5 36;7 40;5.6"                       => (400, none)
}

test "a polar that can't make a table still replaces the angles, for the winds that there are" {
  var present = Grid.usual()
  present.own.set(600, :beat, 430)
  expect read_polar("8 40 6 42 5.6 146 5.6").grid_after(present) == Grid {
    ..present,
    own: OwnAngles { beats: Map.of_pairs([(800, 420)]), runs: Map.of_pairs([(800, 1460)]) },
  }

  expect read_polar("9 42 5.6 146 5.6").grid_after(present) == Grid.usual()
}
