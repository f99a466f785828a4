// Which child is an accepted offer's newcomer, as the plan goes on changing. Her id alone doesn't
// say, since it goes to the next child once she's undone or removed. Nor do her name and birthday,
// since either may be corrected.
import ./child { Birthday, Child, Name }
import ./school { School }

pub type Identity {
  id: Int,
  aliases: List<Alias>,    // Each name and birthday that she has had.
  was_in_last_plan: Bool,  // The last plan is the latest that was given to `follow`.
}

data Alias { name: Name, born: Birthday }

fn alias_of(child: Child) -> Alias { Alias { name: child.name, born: child.born } }

pub fn Identity.new(newcomer: Child) -> Identity {
  Identity { id: newcomer.id, aliases: [alias_of(newcomer)], was_in_last_plan: false }
}

// Her record in the next plan, or none if she isn't in it.
pub fn Identity.child_in(self, school: School) -> Child? {
  child = try school.child(@id)

  // Undo and Redo bring her back just as she once was.
  if @aliases.has(alias_of(child)) { return child }

  // A correction changes her name or her birthday, but not both, and only while she's there.
  is_corrected = @was_in_last_plan
    and @aliases.any(alias => alias.name == child.name or alias.born == child.born)
  if is_corrected { child } else { none }
}

// Call this each time that her record changes, comes or goes.
pub fn Identity.follow(edit self, school: School) {
  found = @child_in(school)
  @was_in_last_plan = found is not none
  if found is some(child) and not @aliases.has(alias_of(child)) { @aliases.push(alias_of(child)) }
}
