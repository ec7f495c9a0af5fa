// Maneuvers that only show on lines that give no reading.
import test_tabs { BrowserTab }
import ./fixtures {
  fetch, header, open_saved, reach_sentences, rmc, rows_of, ten_o_clock, verdicts,
}

// The time and boat speed of each reading that got a verdict, from the file of readings.
fn fates(tab: BrowserTab, verdict: Str) -> List<(Text, Text)> {
  fetch(tab, "readings")
    .lines()
    .filter(it => it.contains(",{verdict},"))
    .map(it => (copy it[11..19], copy it.split(',').list()[5]))
}

test "a tack counts though the paddlewheel is blank during it" with test_tabs {
  blank = each(",10,-53.1,200,0", ",10,-53.1,90,0", ",10,53.1,200,0")
  rows = rows_of(300, row => match row {
    150..=159 => blank
    160..=199 => "4,8.94,63.4,90,0"
    else => "6,10,53.1,90,0"
  })

  tab = open_saved([header + rows])
  expect verdicts(tab) == ["Kept: 158", "Maneuver: 60", "Near a gap: 62", "Unsteady: 10"]
  turning = fates(tab, "maneuver")
  expect (turning[0].0, turning[59].0) == ("10:02:15", "10:03:24")
  expect fates(tab, "kept").all(it => it.1 == "6.00")
}

test "a turn counts though it comes between two of the GPS's times" with test_tabs {
  seconds = List.filled_by(300, second => {
    time = if second % 10 == 0 { rmc(ten_o_clock + second) } else { "" }
    heading = if 152 <= second <= 157 { "150.0" } else { "90.0" }
    "{time}{reach_sentences.replace("90.0", heading)}$ERRPM,E,1,0,,A\n"
  })

  tab = open_saved([seconds.join("")])
  expect verdicts(tab) == ["Kept: 15", "Maneuver: 7", "Near a gap: 7"]
  turning = fates(tab, "maneuver")
  expect (turning[0].0, turning[6].0) == ("10:02:20", "10:03:20")
}
