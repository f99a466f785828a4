import ./fixtures { child_named, sep, oct, nov, dec, jan, feb, mar }

test "a child is in each room from its step's month, until their last month" {
  ada = Child { ..child_named("Ada", "2025-01-10", [(oct, 0), (dec, 2)]), last_month: jan }
  expect [sep, oct, nov, dec, jan, feb].map(month => ada.room_in(month)) == [none, 0, 0, 2, 2, none]
}

test "a new date pushes the other steps only as far as it has to" {
  ada = child_named("Ada", "2025-01-10", [(oct, 0), (dec, 1), (feb, 2)])
  expect months_of(ada.redated(1, jan)) == [oct, jan, feb]
  expect months_of(ada.redated(1, feb)) == [oct, feb, mar]
  expect months_of(ada.redated(2, nov)) == [sep, oct, nov]
}

test "a promised date is neither changed nor pushed" {
  var ada = child_named("Ada", "2025-01-10", [(oct, 0), (dec, 1), (feb, 2)])
  ada.steps[2].is_promised = true
  expect ada.redated(2, mar) is none
  expect ada.redated(1, feb) is none
  expect months_of(ada.redated(1, jan)) == [oct, jan, feb]
}

fn months_of(found: Child?) -> List<Month> {
  (found else panic("it was refused")).steps.map(step => step.month)
}
