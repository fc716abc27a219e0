// The front screen's query.
import time { Date }
import server/backend { Now, User }
import ../share/days { Found }
import ../share/profiles { Profile }
import ./access { Viewer }
import ./diary { ShownDay, show_day, show_found }
import ./state { Pet, State }

pub data PetCard {
  key id: Text,
  profile: Profile,
  today: ShownDay,
  yesterday: Found<ShownDay>,
  is_new: Bool,  // It was added today.
}

pub data Board { key id: Text, name: Text, date: Date, is_owner: Bool, pets: List<PetCard> }

// There's a board for each of the user's households.
export query today(user: User, db: State, now: Now) -> List<Board> {
  claim if succeeds {
    every board in result { access.may_see(db, user.id, now, board.id) }
  }

  access.viewers(db, user, now).map(viewer => Board {
    id: viewer.household_id,
    name: viewer.household.name,
    date: viewer.now.date,
    is_owner: viewer.is_owner(),
    pets: viewer.pets(db).map(((id, pet)) => card(db, viewer, id, pet)),
  })
}

fn card(db: State, viewer: Viewer, id: Str, pet: Pet) -> PetCard {
  date = viewer.now.date.plus_days(-1) else panic("today isn't the calendar's first day")
  PetCard {
    id,
    profile: pet.profile,
    today: show_day(db, viewer, viewer.now.date, viewer.today(db, id, pet)),
    yesterday: show_found(db, viewer, date, viewer.day(db, id, pet, date)),
    is_new: pet.added_on >= viewer.now.date,
  }
}
