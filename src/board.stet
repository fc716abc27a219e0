// The front screen's query.
import time { Date }
import server/backend { Now, User }
import ../share/profiles { Profile }
import ./access { Viewer }
import ./diary { ShownDay, show_day }
import ./state { Pet, State }

pub data PetCard {
  key id: Text,
  profile: Profile,
  today: ShownDay,
  yesterday: ShownDay?,        // It's none if nothing was logged.
  blank_yesterday: ShownDay?,  // If so, this is what there is to fill in.
  is_new: Bool,                // It was added today.
}

pub data Board { key id: Text, name: Text, date: Date, is_owner: Bool, pets: List<PetCard> }

// There's a board for each of the user's households.
export query today(user: User, db: State, now: Now) -> List<Board> {
  claim if succeeds {
    every board in result { access.may_see(db, user.id, now, board.id) }
  }

  access.viewers(db, user, now).map(viewer => Board {
    id: viewer.household_id,
    name: viewer.household.name,
    date: viewer.now.date,
    is_owner: viewer.is_owner(),
    pets: viewer.pets(db).map(((id, pet)) => card(db, viewer, id, pet)),
  })
}

fn card(db: State, viewer: Viewer, id: Str, pet: Pet) -> PetCard {
  date = viewer.now.date.plus_days(-1) else panic("today isn't the calendar's first day")
  yesterday = diary.saved_day(db, viewer, id, date)
  PetCard {
    id,
    profile: pet.profile,
    today: show_day(db, viewer, viewer.now.date, viewer.today(db, id, pet)),
    blank_yesterday: if yesterday is none { diary.blank_day(db, viewer, pet, date) } else { none },
    yesterday,
    is_new: pet.added_on >= viewer.now.date,
  }
}
