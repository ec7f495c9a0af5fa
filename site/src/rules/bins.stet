// Sorts the kept readings into the table's cells.
import ./grid { Grid, Place }
import ./sieve { Judged }
import ./wind { Sample }

pub type Bins { pub readonly by_place: Map<Place, List<Sample>> }

pub fn Bins.at(self, place: Place) -> [Sample] {
  if @by_place.get(place) is some(samples) { samples } else { [] }
}

pub spec fn belongs(judged: Judged, grid: Grid, place: Place) -> Bool {
  judged.verdict == :kept and grid.place_of(judged.sample) == some(place)
}

pub fn Bins.new(all: [Judged], grid: Grid) -> Bins {
  // A cell has the kept readings that fall in it, once each, and nothing else.
  claim every place: Place {
    result.at(place) == all.filter(it => belongs(it, grid, place)).map(it => it.sample)
  }

  claim result.by_place.values().sum(it => it.size)
    == all.count(it => it.verdict == :kept and grid.place_of(it.sample) is not none)

  var by_place = Map<Place, List<Sample>>()
  for judged in all {
    if judged.verdict == :kept and grid.place_of(judged.sample) is some(place) {
      by_place.get_or_insert(place, []).push(judged.sample)
    }
  }

  Bins { by_place }
}
