import ../rules/helpers { sample_in }

fn judged(time: u32, boat_speed: u16, verdict: Verdict, heading: u16 = 0) -> Judged {
  Judged {
    sample: Sample { ..sample_in(0, 0), time, boat_speed, heading: bearing_of(heading) },
    verdict,
  }
}

fn four() -> List<Judged> {
  [judged(0, 500, :kept), judged(1, 600, :kept), judged(17, 650, :engine), judged(18, 550, :kept)]
}

test "a trace runs between round numbers, with the highest at the top" {
  expect Trace(four().map(it => it.sample), :boat_speed) == Trace {
    lowest: 500,
    highest: 700,
    path: "M125 100L125 100L375 50L375 50L625 25L625 25L875 75L875 75",
  }
}

test "a wind that veers through north stays in one piece" {
  veering = [judged(0, 0, :kept, heading: 3560), judged(1, 0, :kept, heading: 30)]
  trace = Trace(veering.map(it => it.sample), :wind_direction)
  expect [trace.lowest, trace.highest].map(it => Quantity.wind_direction.axis_label(it))
    == ["355°", "005°"]
}

test "bands, shade and gaps lie over their own readings" {
  expect verdict_bands(four())[Int(Verdict.engine)] == "M500 0H750V100H500z"
  expect discarded_shade(four()) == "M500 0H750V100H500z"
  expect gap_lines(four()) == "M500 0V100"
}

test "the slices cover every reading once" (count: u16) {
  expect slices(count).sum(it => it.to - it.from) == count
    and slices(count).all(it => it.from < it.to)
}
