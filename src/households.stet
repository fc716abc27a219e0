// Starting and running a household.
import calls
import tzdata
import server/backend { Now, Tx, User }
import ../share/names { Name }
import ../share/places { Place }
import ./access
import ./model/household { Household }
import ./state { State }

const max_households = 20

pub data Settings { name: Name, time_zone: Text }
pub data Summary { key id: Text, name: Text }

export query mine(user: User, db: State, now: Now) -> List<Summary> {
  access.viewers(db, user, now)
    .map(viewer => Summary { id: viewer.household_id, name: viewer.household.name })
}

export mutation create(user: User, edit db: State, edit tx: Tx, settings: Settings) -> Text {
  check_time_zone(settings.time_zone)
  if access.viewers(db, user, tx.now).size >= max_households {
    fail calls.invalid("You're already in {max_households} households. Leave one first.")
  }

  var members = Map<Text, Place>()
  members[user.id] = Place { role: :owner }
  id = tx.new_id()
  db.households.insert(id, Household {
    name: settings.name,
    time_zone: settings.time_zone,
    members,
  })

  id
}

fn check_time_zone(name: Str) {
  if tzdata.load(name) is none {
    fail calls.invalid("Choose a time zone from the list.", field: "time_zone")
  }
}
