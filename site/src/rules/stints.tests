fn stints_of(words: List<(Time, Says)>) -> List<(Time, Time)> {
  stints_between(words.map(((time, says)) => Word { time, says })).map(it => (it.from, it.until))
}

test stints_of {
  []                                        => []
  [(0, :on)]                                => []
  [(0, :on), (600, :off), (700, :on)]       => [(0, 600)]
  [(0, :on), (601, :on), (602, :on)]        => [(601, 602)]
  [(90, :off), (50, :on), (10, :off)]       => [(50, 90)]
  [(5, :on), (5, :off), (90, :off)]         => []
  [(5, :off), (5, :on), (90, :off)]         => [(5, 90)]
  [(0, :on), (50, :maybe_off)]              => [(0, 50)]
  [(0, :on), (50, :maybe_off), (90, :on)]   => [(0, 50), (0, 90)]
  [(0, :off), (50, :maybe_off), (90, :off)] => []
}
