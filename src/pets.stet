// Adding a pet, changing its plan, and removing it.
import calls { Edit }
import server/backend { Now, Tx, User }
import server/private_rows { Private }
import ../share/profiles { Profile }
import ./access
import ./state { Pet, State }

const max_pets = 12

export query profile(user: User, db: State, now: Now, id: Text) -> Profile {
  (viewer, pet) = access.pet(db, user, now, id)
  viewer.check_is_owner()
  pet.profile
}

export mutation add(
  user: User,
  edit db: State,
  edit tx: Tx,
  household_id: Text,
  details: Profile,
) -> Text {
  viewer = access.owner(db, user, tx.now, household_id)
  if viewer.pets(db).size >= max_pets {
    fail calls.invalid("A household can have up to {max_pets} pets.")
  }

  id = tx.new_id()
  db.pets.insert(id, Private(household_id, Pet { profile: details, added_on: viewer.now.date }))
  id
}

export mutation update(
  user: User,
  edit db: State,
  edit tx: Tx,
  id: Text,
  change: Edit<Profile>,
) -> Profile {
  (viewer, pet) = access.pet(db, user, tx.now, id)
  viewer.check_is_owner()
  edited = change.over(pet.profile)
  db.pets.put(id, Private(viewer.household_id, Pet { ..pet, profile: edited }))
  edited
}

export mutation remove(user: User, edit db: State, edit tx: Tx, id: Text) {
  (viewer, _) = access.pet(db, user, tx.now, id)
  viewer.check_is_owner()
  db.remove_pet(id)
}
