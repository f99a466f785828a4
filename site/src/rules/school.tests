import ./fixtures { school_of }

test "a band begins at its own age" {
  school = school_of([])
  expect [-1, 0, 23, 24, 35, 36, 90].map(age => school.ratio_at(age)) == [2, 2, 2, 4, 4, 8, 8]
}

test "bands start at birth, and never get stricter with age" {
  babies = Band { from_age: 0, ratio: 4 }
  expect are_in_order([babies, Band { from_age: 24, ratio: 4 }])
  expect not are_in_order([babies, Band { from_age: 24, ratio: 3 }])
  expect not are_in_order([babies, Band { from_age: 0, ratio: 5 }])
  expect not are_in_order([Band { from_age: 12, ratio: 4 }])
  expect not are_in_order([])
}
