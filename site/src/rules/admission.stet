// A start that has been accepted, and who its child is as the plan goes on changing.
import ./child { Birthday, Child, Name }
import ./offers { Offer }
import ./school { School }

// An id alone doesn't say who she is, since it goes to the next child once she's undone or removed.
// `known_as` has each name and birthday that she has had, and `was_there` says whether the last
// plan that was followed had her.
pub type Admission { pub readonly offer: Offer, known_as: List<(Name, Birthday)>, was_there: Bool }

pub fn Admission.new(offer: Offer) -> Admission {
  child = offer.newcomer()
  Admission { offer, known_as: [(child.name, child.born)], was_there: false }
}

// Her record in the plan that comes after the last one that was followed.
pub fn Admission.child_in(self, school: School) -> Child? {
  child = try school.child(@offer.newcomer().id)
  is_corrected = @was_there and @known_as.any(was => was.0 == child.name or was.1 == child.born)
  if is_corrected or @known_as.has((child.name, child.born)) { child } else { none }
}

pub fn Admission.follow(edit self, school: School) {
  found = @child_in(school)
  @was_there = found is not none
  if found is some(child) and not @known_as.has((child.name, child.born)) {
    @known_as.push((child.name, child.born))
  }
}
