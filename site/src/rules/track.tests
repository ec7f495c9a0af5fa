fn reading(time: Time, engine: Engine, boat_speed: Speed = 600) -> Reading {
  Reading { time, boat_speed, wind_speed: 1500, wind_angle: 300, heading: 0, engine }
}

test "days that are pasted out of order are put in order" {
  track = Track([reading(90, :off), reading(10, :off), reading(50, :off)])
  expect track.readings.map(it => it.time) == [10, 50, 90]
}

test "a log that's pasted twice counts once" (logged: List<Reading>) {
  expect Track(logged + logged).readings == Track(logged).readings
}

test "the first reading of a second is used, but any of them can report the engine" {
  track = Track([reading(5, :off, boat_speed: 610), reading(5, :on), reading(5, :off)])
  expect track.readings == [reading(5, :on, boat_speed: 610)]
  expect Track([reading(5, :unknown), reading(5, :off)]).readings == [reading(5, :off)]
  expect Track([reading(5, :unknown), reading(5, :unknown)]).readings == [reading(5, :unknown)]
}

test "vouching for the engine fills in only what the log doesn't say" {
  vouched = assume_engine_off([reading(1, :unknown), reading(2, :on), reading(3, :off)])
  expect vouched.map(it => it.engine) == [Engine.off, :on, :off]
}
