// Starting and running a household.
import calls
import tzdata
import server/backend { Now, Tx, User }
import ../share/names { Name }
import ../share/places { Place }
import ../share/profiles { Profile }
import ./access
import ./model/household { Household }
import ./state { State }

const max_households = 20

pub data Settings { name: Name, time_zone: Text }
pub data ListedPet { key id: Text, profile: Profile }
pub data Overview { key id: Text, settings: Settings, is_owner: Bool, pets: List<ListedPet> }

export query mine(user: User, db: State, now: Now) -> List<Overview> {
  access.viewers(db, user, now).map(viewer => Overview {
    id: viewer.household_id,
    settings: settings_of(viewer.household),
    is_owner: viewer.is_owner(),
    pets: viewer.pets(db).map(((id, pet)) => ListedPet { id, profile: pet.profile }),
  })
}

fn settings_of(home: Household) -> Settings {
  Settings { name: home.name, time_zone: home.time_zone }
}

export mutation create(user: User, edit db: State, edit tx: Tx, settings: Settings) -> Text {
  check_time_zone(settings.time_zone)
  if access.viewers(db, user, tx.now).size >= max_households {
    fail calls.invalid("You're already in {max_households} households. Leave one first.")
  }

  var members = Map<Text, Place>()
  members[user.id] = Place { role: :owner }
  id = tx.new_id()
  db.households.insert(id, Household {
    name: settings.name,
    time_zone: settings.time_zone,
    members,
  })

  id
}

fn check_time_zone(name: Str) {
  if tzdata.load(name) is none {
    fail calls.invalid("Choose a time zone from the list.", field: "time_zone")
  }
}
