// Starting and running a household.
import calls { Edit }
import time { Date }
import tzdata
import server/backend { Now, Tx, User }
import ../share/names { Name }
import ../share/places { Place }
import ../share/profiles { Profile }
import ./access { Viewer }
import ./account
import ./model/household { Household }
import ./state { State }

const max_households = 20

pub data Settings { name: Name, time_zone: Text }
pub data ListedPet { key id: Text, profile: Profile }
pub data Person { key id: Text, name: Text, place: Place, is_you: Bool, has_ended: Bool }
pub data Invited { key code: Text, label: Text, place: Place, expires_on: Date }

pub data Overview {
  key id: Text,
  settings: Settings,
  is_owner: Bool,
  pets: List<ListedPet>,
  people: List<Person>,
  invited: List<Invited>,
}

export query mine(user: User, db: State, now: Now) -> List<Overview> {
  claim if succeeds {
    every shown in result { access.may_see(db, user.id, now, shown.id) }
  }

  access.viewers(db, user, now).map(viewer => Overview {
    id: viewer.household_id,
    settings: settings_of(viewer.household),
    is_owner: viewer.is_owner(),
    pets: viewer.pets(db).map(((id, pet)) => ListedPet { id, profile: pet.profile }),
    people: people_of(db, viewer),
    invited: invited_to(viewer),
  })
}

fn people_of(db: State, viewer: Viewer) -> List<Person> {
  viewer.household.members.map((id, place) => Person {
    id,
    name: account.name_of(db, id),
    place,
    is_you: id == viewer.id,
    has_ended: place.has_ended(viewer.now.date),
  })
}

fn invited_to(viewer: Viewer) -> List<Invited> {
  viewer.invitations().map(((code, sent)) => Invited {
    code,
    label: sent.label,
    place: sent.place,
    expires_on: viewer.clock.to_local(sent.expires).date,
  })
}

fn settings_of(home: Household) -> Settings {
  Settings { name: home.name, time_zone: home.time_zone }
}

export mutation create(user: User, edit db: State, edit tx: Tx, settings: Settings) -> Text {
  check_time_zone(settings.time_zone)
  check_room_for_another(db, user, user.id, tx.now)

  var members = Map<Text, Place>()
  members[user.id] = Place { role: :owner }
  id = tx.new_id()
  db.households.insert(id, Household {
    name: settings.name,
    time_zone: settings.time_zone,
    members,
  })

  id
}

export mutation update(
  user: User,
  edit db: State,
  edit tx: Tx,
  id: Text,
  change: Edit<Settings>,
) -> Settings {
  viewer = access.owner(db, user, tx.now, id)
  edited = change.over(settings_of(viewer.household))
  check_time_zone(edited.time_zone)
  db.households.put(id, Household {
    ..viewer.household,
    name: edited.name,
    time_zone: edited.time_zone,
  })

  edited
}

export mutation delete(user: User, edit db: State, edit tx: Tx, id: Text) {
  _ = access.owner(db, user, tx.now, id)
  for pet_id in db.pets.all_with_key(it => it.household, id).keys() {
    invariant every key: (Text, Date) {
      (old db).pets.row(key.0)?.owner == id or identical(db.days.row(key), (old db).days.row(key))
    }

    db.remove_pet(pet_id)
  }

  db.households.remove(id)
}

export query time_zones(_: User) -> List<Text> { tzdata.names() }

fn check_time_zone(name: Str) {
  if tzdata.load(name) is none {
    fail calls.invalid("Choose a time zone from the list.", field: "time_zone")
  }
}

// `user` is the one who's asking, and `person_id` the one who would be let in.
pub fn check_room_for_another(db: State, user: User, person_id: Str, now: Moment) {
  listed_in = db.households.all_with_key(it => it.member, person_id).values()
  if listed_in.count(home => home.lets_in(person_id, now)) < max_households { return }
  fail calls.invalid(
    if person_id == user.id {
      "You're already in {max_households} households. Leave one first."
    } else {
      "They're already in {max_households} households. Ask them to leave one first."
    }
  )
}

pub fn check_not_ended(place: Place, today: Date) {
  if place.has_ended(today) {
    fail calls.invalid("That day has already passed.", field: "last_day")
  }
}
