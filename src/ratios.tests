fn band(from_months: Size, children_per_adult: Limit) -> Band {
  Band { from_months, children_per_adult }
}

test "a band runs from its own age until the next one's" {
  ratios = Ratios.of([band(2, 4), band(18, 6), band(36, 10)]) else panic("it's in order")
  expect ratios.limit_for(1) is none
  expect ratios.limit_for(each(2, 17)) == 4
  expect ratios.limit_for(each(18, 35)) == 6
  expect ratios.limit_for(each(36, 1200)) == 10
}

expect Ratios.of([]) is some(ratios) and ratios.limit_for(12) is none
expect Ratios.of([band(0, 4), band(12, 4)]) is not none
expect Ratios.of([band(0, 4), band(0, 6)]) is none
expect Ratios.of([band(0, 6), band(12, 4)]) is none
