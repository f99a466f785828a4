// The numbers that the timetable shows for a session.
import ./calendar { Month, Weekday, age_on }
import ./school { Ratio, School }
import ./sessions { Session, fault_in, staffed_places, tally }

pub data Figures {
  weekday: Weekday,
  present: Size,
  ratio: Ratio?,  // It's none if nobody comes.
  places: Int,    // The room's capacity, or what its teachers may take if that's less.
  // How many more there would be if the children who set the ratio weren't there.
  places_lost: Int,
}

// It's negative when there are too many children.
pub fn Figures.free(self) -> Int { @places - @present }

// An empty room's places are counted at the youngest age that it takes.
pub fn figures_for(school: School, session: Session) -> Figures {
  require session.room < school.rooms.size
  claim if result.free() < 0 { fault_in(school, session) is not none }
  claim if fault_in(school, session) is some(:over_capacity | :over_ratio) { result.free() < 0 }

  counted = tally(school, session)
  youngest = counted?.youngest else school.rooms[session.room].from_age
  Figures {
    weekday: session.weekday,
    present: counted?.present else 0,
    ratio: counted.map(_ => school.ratio_at(youngest)),
    places: places_at(school, session, youngest),
    places_lost: places_lost(school, session, youngest),
  }
}

pub fn week_of(school: School, room: Size, month: Month) -> List<Figures> {
  Weekday.all.map(weekday => figures_for(school, Session { room, month, weekday }))
}

fn places_at(school: School, session: Session, youngest: Int) -> Int {
  min(school.rooms[session.room].capacity, staffed_places(school, session, youngest))
}

fn places_lost(school: School, session: Session, youngest: Int) -> Int {
  first = session.first_date()
  ages = school.children.filter_map(child => if session.has(child) {
    some(age_on(child.born, first))
  } else {
    none
  })

  next = ages.filter(age => school.ratio_at(age) > school.ratio_at(youngest)).min() else return 0
  places_at(school, session, next) - places_at(school, session, youngest)
}
