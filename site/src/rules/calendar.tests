import ./fixtures { date, month }

test "October 2027 has five Fridays and four Mondays" {
  expect first_date(month("2027-10"), :friday) == date("2027-10-01")
  expect last_date(month("2027-10"), :friday) == date("2027-10-29")
  expect first_date(month("2027-10"), :monday) == date("2027-10-04")
  expect last_date(month("2027-10"), :monday) == date("2027-10-25")
}

expect last_date(month("2028-02"), :tuesday) == date("2028-02-29")

test "a child turns two on the birthday itself" {
  expect age_on(date("2025-10-14"), date("2027-10-13")) == 23
  expect age_on(date("2025-10-14"), date("2027-10-14")) == 24
}

test "a birthday that a month doesn't have is counted on the first of the next" {
  expect age_on(date("2024-02-29"), date("2027-02-28")) == 35
  expect age_on(date("2024-02-29"), date("2027-03-01")) == 36
}

expect age_on(date("2027-10-14"), date("2027-10-13")) == -1
