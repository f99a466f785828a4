// The changes that the director makes by hand. Each may cause trouble, which the page then shows.
import ./child { Child }
import ./school { School }

// Replaces the child who has the same id.
pub fn with_child(school: School, changed: Child) -> School {
  children = school.children.map(child => if child.id == changed.id { changed } else { child })
  School { ..school, children }
}
