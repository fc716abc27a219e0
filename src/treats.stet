// Logging a treat, and taking back one that was logged by mistake.
import calls
import time { Date }
import server/backend { Tx, User }
import ./access
import ./model/day { Treat }
import ./state { State }

const max_treats_a_day = 100

// Names one treat that was logged.
pub data Logged { pet_id: Text, date: Date, id: Text }

// A treat is logged even if it's over the allowance, since the pet has already had it.
export mutation log(user: User, edit db: State, edit tx: Tx, pet_id: Text, kind_id: Int) -> Logged {
  (viewer, pet) = access.pet(db, user, tx.now, pet_id)
  kind = pet.profile.plan.treat_kinds.first_where(it => it.id == kind_id)
    else fail calls.invalid("That kind of treat is no longer on the plan.")

  day = viewer.today(db, pet_id, pet)
  if day.treats.size >= max_treats_a_day {
    fail calls.invalid("A day has room for {max_treats_a_day} treats, and today's is full.")
  }

  treat = Treat { id: tx.new_id(), name: kind.name, worth: kind.worth, stamp: viewer.stamp() }
  viewer.save_day(edit db, pet_id, viewer.now.date, day.with_treat(treat))
  Logged { pet_id, date: viewer.now.date, id: treat.id }
}

export mutation take_back(user: User, edit db: State, edit tx: Tx, logged: Logged) {
  (viewer, day) = access.day_to_change(db, user, tx.now, logged.pet_id, logged.date)
  treat = day.treats.first_where(it => it.id == logged.id) else return
  viewer.check_may_take_back(treat)
  viewer.save_day(edit db, logged.pet_id, logged.date, day.without_treat(logged.id))
}
