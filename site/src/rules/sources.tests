import ./track { Engine }

fn readings_at(times: [Time], engine: Engine) -> List<Reading> {
  times.map(time => Reading {
    time,
    boat_speed: 600,
    wind_speed: 1500,
    wind_angle: 300,
    heading: 0,
    engine,
  })
}

// Which readings of one log are under engine, when another reports it at a time.
fn marked_by(report: Time) -> List<Time> {
  instruments = Source { readings: readings_at([200, 205, 210, 1000], :off) }
  track = merge([instruments, Source { readings: [], motoring: [report] }])
  track.readings.filter(it => it.engine == :on).map(it => it.time)
}

test marked_by {
  19   => []
  20   => [200]
  205  => [205]
  206  => [205, 210]
  390  => [210]
  391  => []
  1001 => [1000]
}

test "vouching for one log doesn't vouch for another" {
  vouched = Source { readings: readings_at([1], :unknown), is_vouched: true }
  track = merge([vouched, Source { readings: readings_at([2], :unknown) }])
  expect track.readings.map(it => it.engine) == [Engine.off, :unknown]
}
