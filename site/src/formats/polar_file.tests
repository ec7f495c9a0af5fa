const three_targets: List<OldTarget> = [
  OldTarget { wind: 600, angle: 525, speed: 510 },
  OldTarget { wind: 600, angle: 900, speed: 580 },
  OldTarget { wind: 800, angle: 900, speed: 690 },
]

test "grids and rows of pairs give the same targets" {
  layouts: List<Text> = [
    "TWA\\TWS\t6\t8\n52.5\t5.1\t\n90\t5.8\t6.9\n",
    "twa/tws;6;8\r\n0;0;0\r\n52,5;5,1;0\r\n90;5,8;6,9;\r\n",
    ",6,8\n52.5,5.1\n90,5.8,6.9",
    "0 6 8\n52.5 5.1 0\n90 5.8 6.9",
    "0 45 0 90 0\n6 52.5 5.1 90 5.8\n8 90 6.9",
    "! A comment\n6 52.5 5.1 90 5.8\n8  90 6.9",
    "TWS TWA BSP\n6 52.5 5.1 90 5.8\n8 90 6.9",
  ]
  for text in layouts { expect read_polar(text).targets == three_targets }
}

test "a mistake is named, and nothing is guessed" {
  expect read_polar("TWA 6 8\n52 5.1 fast") fails Unreadable {
    reason: "Line 2: “fast” isn't a boat speed.",
  }

  expect read_polar("TWA 6 8\n200 5 6") fails Unreadable {
    reason: "Line 2: “200” isn't an angle from 0 to 180.",
  }

  expect read_polar("TWA 6 8\n52 5 6 7") fails Unreadable { .. }
  expect read_polar("6 8 10\n52 5.1 6.0 6.6") fails Unreadable { .. }
  expect read_polar("hello") fails Unreadable { reason: "No target speeds were found." }
}

test "an angle that few winds have gets no row" {
  grid =
    read_polar("! Best angles\n6 44 4.5 60 5.5 90 5.8\n8 42 5.5 60 6.4 90 6.9\n10 60 7 90 7.7").grid
  expect grid.map(it => (it.winds.marks, it.angles.marks)) == some(([600, 800, 1000], [600, 900]))
}

test "a blank among spaces doesn't move a target to a lighter wind" {
  text = """
    TWA   6     8     10
    40          5.7   6.4
    90    5.8   6.9   7.7
    """
  expect read_polar(text) fails Unreadable { .. }
}

table Separator | text: Str {
  spaces        | "   "
  tab           | "\t"
  comma         | ","
  semicolon     | ";"
}

type Slot = filled | zero | empty
type Rows = List<[Slot; 3]> where it.size <= 18

test "a grid's targets are read in their own cells, or the grid is refused" (
  rows: Rows,
  separator: Separator,
) {
  var text = ["TWA", "6", "8", "10"].join(separator.text), targets = List<OldTarget>()
  for row, slots in rows {
    text.add("\n{10 * (row + 1)}")
    for column, slot in slots {
      speed = 1 + 3 * row + column
      text.add(separator.text)
      match slot {
        :filled => {
          text.add("{speed}")
          targets.push(OldTarget {
            wind: 600 + 200 * column,
            angle: 100 * (row + 1),
            speed: 100 * speed,
          })
        }
        :zero => text.add("0")
        :empty => {}
      }
    }
  }

  // Among spaces, nothing shows which of a row's cells is the empty one.
  is_unclear =
    separator == :spaces and rows.any(it => it.has(:empty) and it.any(slot => slot != :empty))
  if is_unclear or targets.is_empty() {
    expect read_polar(text) fails Unreadable { .. }
  } else {
    expect read_polar(text).targets == targets
  }
}

test read_own_angle {
  "19.9", :beat   => none
  "20", :beat     => 200
  " 42,5 ", :beat => 425
  "42.55", :beat  => none
  "55.0", :beat   => 550
  "55.04", :beat  => none
  "150", :beat    => none
  "129.96", :run  => none
  "130", :run     => 1300
  "180", :run     => 1800
  "180.1", :run   => none
  "deep", :run    => none
}
