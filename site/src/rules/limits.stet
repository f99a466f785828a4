// The least and the most of each number that the director types. They're read off the types in
// school.stet as the page is built, so a limit is changed there alone.
import ./school { Age, ChainLength, LookAhead, Places, Ratio, Teachers }

pub data Limits { least: Int, most: Int }

pub const age = limits_of(number => Age.of(number) is not none)
pub const places = limits_of(number => Places.of(number) is not none)
pub const teachers = limits_of(number => Teachers.of(number) is not none)
pub const ratio = limits_of(number => Ratio.of(number) is not none)
pub const chain_length = limits_of(number => ChainLength.of(number) is not none)
pub const look_ahead = limits_of(number => LookAhead.of(number) is not none)

// Each of those types is one short run of numbers, none of them negative.
fn limits_of(is_allowed: fn(Int) -> Bool) -> Limits {
  var least = 0
  while not is_allowed(least) { least += 1 }
  var most = least
  while is_allowed(most + 1) { most += 1 }
  Limits { least, most }
}
