// A ratio table, which takes an age and gives the most children that one adult may supervise.
import json { Json }
import sql { Row }

// A row of the table. It covers the ages from its own until the next band's, or with no end.
pub data Band is Json, Row { from_months: Size, children_per_adult: Limit }
pub type Limit = Int where it >= 1

pub type Ratios { pub readonly bands: List<Band> }
  // The bands rise in age, and never get stricter.
  claim every i in 0..@bands.size {
    every j in i + 1..@bands.size { may_precede(@bands[i], @bands[j]) }
  }

fn may_precede(younger: Band, older: Band) -> Bool {
  younger.from_months < older.from_months and younger.children_per_adult <= older.children_per_adult
}

// Takes the bands youngest first.
pub fn Ratios.of(bands: [Band]) -> Ratios? {
  claim if result is some(ratios) { ratios.bands == bands }

  // A table is refused only if two neighbors are out of order, or the older band is stricter.
  claim (result is none) == any i in 1..bands.size {
    bands[i].from_months <= bands[i - 1].from_months
      or bands[i].children_per_adult < bands[i - 1].children_per_adult
  }

  for i in 1..bands.size {
    if not may_precede(bands[i - 1], bands[i]) { return none }
  }

  Ratios { bands }
}

// Returns none for an age below the first band.
pub fn Ratios.limit_for(self, months: Int) -> Limit? {
  claim (result is none) == every band in @bands { months < band.from_months }
  claim every i in 0..@bands.size {
    if @bands[i].from_months <= months
        and (i + 1 == @bands.size or months < @bands[i + 1].from_months) {
      result == some(@bands[i].children_per_adult)
    }
  }

  at = try @bands.find_last_where(band => band.from_months <= months)
  @bands[at].children_per_adult
}

pub proof fn older_is_never_stricter(ratios: Ratios, younger: Int, older: Int) {
  require younger <= older
  claim if ratios.limit_for(younger) is some(limit) {
    ratios.limit_for(older) is some(later) and limit <= later
  }
}
