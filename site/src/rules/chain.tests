import ./fixtures { child_named, school_of, sep, oct, nov, dec }

// Ada's move is the only thing that differs between these plans.
fn moving_in(month: Month, is_promised: Bool = false) -> School {
  var ada = child_named("Ada", "2024-10-10", [(sep, 0), (month, 1)])
  ada.steps[1].is_promised = is_promised
  school_of([ada])
}

test "a chain applies once, and only to the plan and month that it was made for" {
  chain = Chain.checked(moving_in(dec), moving_in(oct), sep) else panic("it was refused")
  var school = moving_in(nov)
  expect not chain.apply(edit school, sep) and school == moving_in(nov)

  school = moving_in(dec)
  expect not chain.apply(edit school, oct) and school == moving_in(dec)
  expect chain.apply(edit school, sep) and school == moving_in(oct)
  expect not chain.apply(edit school, sep)
}

test "a chain can't touch a promise, or a month that has begun" {
  expect Chain.checked(moving_in(dec, is_promised: true), moving_in(oct, is_promised: true), sep)
    is none
  expect Chain.checked(moving_in(dec, is_promised: true), moving_in(dec), sep) is none
  expect Chain.checked(moving_in(dec), moving_in(oct), nov) is none
  expect Chain.checked(moving_in(oct), moving_in(dec), nov) is none
}

test "a chain can't make room by dropping a child or enlarging a room" {
  expect Chain.checked(moving_in(dec), school_of([]), sep) is none
  expect Chain.checked(moving_in(dec), school_of(moving_in(dec).children, capacity: 2), sep) is none
}

test "a chain can't change how far the school looks ahead" {
  expect Chain.checked(School { ..moving_in(dec), look_ahead: 6 }, moving_in(dec), sep) is none
}

test "a chain may be as long as the house rules allow, and no longer" {
  longest_chain = each(0, 1)
  before = School { ..moving_in(dec), longest_chain }
  after = School { ..moving_in(oct), longest_chain }
  expect (Chain.checked(before, after, sep) is none) == (longest_chain == 0)
}
