import ./fixtures { month, sep }
import ./sessions { first_trouble }

test "the sample's year is the next one to begin" {
  expect sample_school(month("2027-01")).first_month == sep
  expect sample_school(month("2027-08")).first_month == sep
  expect sample_school(sep).first_month == month("2028-09")
}

test "the sample has no trouble, whatever the year" {
  school = sample_school(each(2026..2055) * 12)
  expect first_trouble(school, school.first_month) is none
}

test "every child in the sample has been born" {
  expect sample_school(sep).children.all(child => child.born < first_of(sep))
}
