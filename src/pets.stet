// Adding a pet, changing its plan, and removing it.
import calls { Edit }
import server/backend { Now, Tx, User }
import server/private_rows { Private }
import ../share/plans { Plan }
import ../share/profiles { Profile }
import ./access { Viewer }
import ./model/replanning { first_day, replanned }
import ./state { Pet, State }

const max_pets = 12

export query profile(user: User, db: State, now: Now, id: Text) -> Profile {
  claim if succeeds { access.may_see_pet(db, user.id, now, id) }

  (viewer, pet) = access.pet(db, user, now, id)
  viewer.check_is_owner()
  pet.profile
}

export mutation add(
  user: User,
  edit db: State,
  edit tx: Tx,
  household_id: Text,
  details: Profile,
) -> Text {
  viewer = access.owner(db, user, tx.now, household_id)
  if viewer.pets(db).size >= max_pets {
    fail calls.invalid("A household can have up to {max_pets} pets.")
  }

  (id, today) = (tx.new_id(), viewer.now.date)
  db.pets.insert(id, Private(household_id, Pet { profile: details, added_on: today }))
  viewer.save_day(edit db, id, today, first_day(details.plan, viewer.minute_on(today)))
  id
}

export mutation update(
  user: User,
  edit db: State,
  edit tx: Tx,
  id: Text,
  change: Edit<Profile>,
) -> Profile {
  (viewer, pet) = access.pet(db, user, tx.now, id)
  viewer.check_is_owner()
  edited = change.over(pet.profile)
  db.pets.put(id, Private(viewer.household_id, pet.with_profile(edited, viewer.now.date)))
  if edited.plan != pet.profile.plan { apply_plan(edit db, viewer, id, pet, edited.plan) }
  edited
}

// A later day than today can have been saved, if the household has since moved its clock back.
fn apply_plan(edit db: State, viewer: Viewer, id: Str, old_pet: Pet, plan: Plan) {
  today = viewer.now.date
  viewer.save_day(edit db, id, today, viewer.today(db, id, old_pet))
  for (_, date) in db.days.all().under(id).from((id, today)).keys() {
    invariant db.has_same_days_except(old db, id)

    :logged(day) = viewer.day(db, id, old_pet, date) else panic("that day was just listed")
    changed = replanned(day, old_pet.profile.plan, plan, viewer.minute_on(date))
    viewer.save_day(edit db, id, date, changed)
  }
}

export mutation remove(user: User, edit db: State, edit tx: Tx, id: Text) {
  (viewer, _) = access.pet(db, user, tx.now, id)
  viewer.check_is_owner()
  db.remove_pet(id)
}
