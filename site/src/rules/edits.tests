import ./fixtures { child_named, school_of, sep, oct, dec, jan, mar }

fn path_of(found: Child?) -> List<(Month, Size)>? {
  (try found).steps.map(step => (step.month, step.room))
}

test "a move can be dropped and planned again, but only in order" {
  ada = child_named("Ada", "2024-12-10", [(sep, 0), (dec, 1), (mar, 2)])
  skipping = with_move(ada, 1, none) else panic("it was refused")
  expect path_of(skipping) == [(sep, 0), (mar, 2)]
  expect with_move(skipping, 1, dec) == ada
  expect with_move(skipping, 1, mar) is none
}

test "a new first room keeps the later moves, and can't swallow a promised one" {
  var ada = child_named("Ada", "2024-12-10", [(oct, 1), (mar, 2)])
  school = school_of([])
  expect path_of(with_first_room(school, ada, 0)) == [(oct, 0), (jan, 1), (mar, 2)]
  expect path_of(with_first_room(school, ada, 2)) == [(oct, 2)]

  ada.steps[1].is_promised = true
  expect with_first_room(school, ada, 2) is none
  expect with_move(ada, 2, none) is none
}

test "a promise is made and released for one move alone" {
  ada = child_named("Ada", "2024-12-10", [(sep, 0), (dec, 1), (mar, 2)])
  both = with_promise(with_promise(ada, 1, true), 2, true)
  expect both.steps.map(step => step.is_promised) == [false, true, true]
  expect with_promise(both, 1, false).steps.map(step => step.is_promised) == [false, false, true]
}
