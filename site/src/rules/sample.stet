// The made-up school that the page opens with. Its ratios are invented too, and aren't any
// state's or country's.
import time { Date }
import ./ages { usual_path }
import ./calendar { Month, Weekday, first_of }
import ./child { Child }
import ./school { Band, Room, School }

// The sample's year begins in the first September after this month.
pub fn sample_school(this_month: Month) -> School {
  september = this_month + 1 + (7 - this_month).floor_mod(12)
  empty = School {
    name: "Larch Lane Preschool",
    first_month: september,
    bands: [
      Band { from_age: 0, ratio: 3 },
      Band { from_age: 24, ratio: 5 },
      Band { from_age: 36, ratio: 8 },
      Band { from_age: 48, ratio: 12 },
    ],
    longest_chain: 3,
    rooms: [
      Room { id: 1, name: "Wrens", from_age: 12, until_age: 27, capacity: 5, teachers: [2; 5] },
      Room { id: 2, name: "Robins", from_age: 21, until_age: 39, capacity: 8, teachers: [2; 5] },
      Room {
        id: 3,
        name: "Finches",
        from_age: 33,
        until_age: 51,
        capacity: 8,
        teachers: [2, 2, 2, 2, 1],
      },
      Room { id: 4, name: "Owls", from_age: 45, until_age: 72, capacity: 12, teachers: [1; 5] },
    ],
    children: [],
  }

  School { ..empty, children: Pupil.all.map(pupil => pupil.enrolled_in(empty)) }
}

// `age` is the number of months that the child turns in September. The other numbers are months of
// the school year, where September is 0. A child with no `moves` moves up at the usual time.
table Pupil | label: Str | age: Int | days: Str | room: Size | starts: Int | moves: Int?
    | promised: Bool | last: Int? {
  pia   | "Pia"   | 23 | "M-W-F" | 0 | 0 | none | false | none
  hugo  | "Hugo"  | 20 | "MTWTF" | 0 | 0 | none | false | none
  iris  | "Iris"  | 18 | "MT-T-" | 0 | 0 | none | true  | none
  kofi  | "Kofi"  | 17 | "-TWT-" | 0 | 0 | none | false | none
  lena  | "Lena"  | 15 | "M--TF" | 0 | 0 | none | false | none
  milo  | "Milo"  | 14 | "MTW-F" | 0 | 0 | none | false | none
  zuri  | "Zuri"  | 13 | "M-W-F" | 0 | 2 | none | false | none
  arlo  | "Arlo"  | 13 | "MTWTF" | 0 | 5 | none | false | none
  bea   | "Bea"   | 13 | "MT-T-" | 0 | 8 | none | false | none
  nico  | "Nico"  | 13 | "-TWT-" | 0 | 9 | none | false | none
  otis  | "Otis"  | 35 | "MTW--" | 1 | 0 | none | false | none
  ada   | "Ada"   | 33 | "MT-T-" | 1 | 0 | none | false | none
  felix | "Felix" | 32 | "MTWTF" | 1 | 0 | none | false | none
  nell  | "Nell"  | 31 | "-T-T-" | 1 | 0 | none | false | none
  ravi  | "Ravi"  | 30 | "MTWTF" | 1 | 0 | none | true  | none
  suki  | "Suki"  | 29 | "--WTF" | 1 | 0 | none | false | none
  theo  | "Theo"  | 27 | "M-WT-" | 1 | 0 | none | false | none
  uma   | "Uma"   | 26 | "MTWTF" | 1 | 0 | none | false | none
  wes   | "Wes"   | 25 | "-T-TF" | 1 | 0 | none | false | none
  dara  | "Dara"  | 48 | "M-W-F" | 2 | 0 | none | false | none
  ben   | "Ben"   | 45 | "MTWTF" | 2 | 0 | none | true  | none
  cleo  | "Cleo"  | 43 | "MT-T-" | 2 | 0 | 5    | false | none
  emil  | "Emil"  | 43 | "-TWT-" | 2 | 0 | none | false | none
  gus   | "Gus"   | 42 | "MTWTF" | 2 | 0 | none | false | none
  hana  | "Hana"  | 41 | "--WTF" | 2 | 0 | none | false | none
  ivo   | "Ivo"   | 39 | "M--T-" | 2 | 0 | none | false | none
  jade  | "Jade"  | 38 | "MTWTF" | 2 | 0 | none | false | none
  kit   | "Kit"   | 37 | "-T-TF" | 2 | 0 | none | false | none
  lars  | "Lars"  | 57 | "MTWTF" | 3 | 0 | none | false | 11
  mina  | "Mina"  | 55 | "MTW--" | 3 | 0 | none | false | 9
  noor  | "Noor"  | 53 | "MTWTF" | 3 | 0 | none | false | 9
  quinn | "Quinn" | 51 | "-T-TF" | 3 | 0 | none | false | 11
}

fn Pupil.enrolled_in(self, school: School) -> Child {
  september = school.first_month

  // A birthday from the 8th to the 22nd falls after each weekday's first date and by its last, so
  // the sample works out the same in any year.
  born = Date { ..first_of(september - @age), day: 8 + Int(self) * 4 % 15 }
  var steps = usual_path(school, born, september + @starts, @room)
  if @moves is some(month) { steps[1].month = september + month }
  if @promised { steps[1].is_promised = true }

  Child {
    id: Int(self) + 1,
    name: @label,
    born,
    days: Weekday.all.filter(weekday => @days[Int(weekday)] != '-'),
    steps,
    last_month: @last.map(month => september + month),
  }
}
