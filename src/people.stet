// Changing someone's place in a household, removing them, and leaving.
import calls { Seen }
import server/backend { Tx, User }
import ../share/places { Place }
import ./access
import ./households
import ./model/household { Household }
import ./state { State }

export mutation set_place(
  user: User,
  edit db: State,
  edit tx: Tx,
  household_id: Text,
  person_id: Text,
  seen: Seen<Place>,
  place: Place,
) {
  viewer = access.owner(db, user, tx.now, household_id)
  seen.check_unchanged(place_of(viewer.household, person_id))
  households.check_not_ended(place, viewer.now.date)
  if not viewer.household.lets_in(person_id, tx.now) {
    households.check_room_for_another(db, user, person_id, tx.now)
  }

  db.households.put(household_id, with_place(viewer.household, person_id, place))
}

export mutation remove(
  user: User,
  edit db: State,
  edit tx: Tx,
  household_id: Text,
  person_id: Text,
) {
  viewer = access.owner(db, user, tx.now, household_id)
  _ = place_of(viewer.household, person_id)
  db.households.put(household_id, with_place(viewer.household, person_id, none))
}

export mutation leave(user: User, edit db: State, edit tx: Tx, household_id: Text) {
  viewer = access.member(db, user, tx.now, household_id)
  db.households.put(household_id, with_place(viewer.household, user.id, none))
}

fn place_of(home: Household, person_id: Str) -> Place {
  home.members.get(person_id) else fail calls.not_found("They're no longer in this household.")
}

// The household with someone in a new place, or without them if that's none.
fn with_place(home: Household, person_id: Str, place: Place?) -> Household {
  var members = copy home.members
  match place {
    some(given) => members[person_id] = given
    none => members.retain((id, _) => id != person_id)
  }

  if not members.any((_, kept) => kept.role is :owner) {
    fail calls.invalid("A household needs an owner. Make someone else one first.")
  }

  // An owner has seen every link, and could otherwise use one to get their place back.
  var changed = Household { ..home, members }
  if home.is_owner(person_id) and not changed.is_owner(person_id) { changed.invitations = Map() }
  changed
}
