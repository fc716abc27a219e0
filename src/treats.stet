// Logging a treat, and taking back one that was logged by mistake.
import calls
import time { Date, TimeOfDay }
import server/backend { Tx, User }
import ../share/names { Name }
import ../share/plans { Plan, TreatWorth }
import ./access
import ./model/day { Treat }
import ./state { State }

const max_treats_a_day = 100

// Names one treat that was logged.
pub data Logged { pet_id: Text, date: Date, id: Text }

// What was given: one of the plan's kinds of treat, or a one-off.
pub type Given = kind(id: Int) | one_off(name: Name, worth: TreatWorth)

export mutation log(user: User, edit db: State, edit tx: Tx, pet_id: Text, kind_id: Int) -> Logged {
  add(edit db, edit tx, user, pet_id, :kind(kind_id), none)
}

// A date and a time on the household's clock.
pub data When { date: Date, time: TimeOfDay }

// Logs any treat. With no `when`, it has just been given.
export mutation record(
  user: User,
  edit db: State,
  edit tx: Tx,
  pet_id: Text,
  given: Given,
  when: When?,
) -> Logged {
  add(edit db, edit tx, user, pet_id, given, when)
}

// A treat is logged even if it's over the allowance, since the pet has already had it.
fn add(edit db: State, edit tx: Tx, user: User, pet_id: Str, given: Given, when: When?) -> Logged {
  (viewer, pet) = access.pet(db, user, tx.now, pet_id)
  (name, worth) = name_and_worth(given, pet.profile.plan)
  date = when?.date else viewer.now.date
  day = viewer.day_to_change(db, pet_id, pet, date, :begin)
  if day.treats.size >= max_treats_a_day {
    whose = if date == viewer.now.date { "today's" } else { "yesterday's" }
    fail calls.invalid("A day has room for {max_treats_a_day} treats, and {whose} is full.")
  }

  stamp = if when is some(earlier) { viewer.stamp_at(date, earlier.time) } else { viewer.stamp() }
  treat = Treat { id: tx.new_id(), name, worth, stamp }
  viewer.save_day(edit db, pet_id, date, day.with_treat(treat))
  Logged { pet_id, date, id: treat.id }
}

fn name_and_worth(given: Given, plan: Plan) -> (Name, TreatWorth) {
  match given {
    :one_off(name, worth) => (name, worth)
    :kind(id) => {
      kind = plan.treat_kinds.first_where(it => it.id == id)
        else fail calls.invalid("That kind of treat is no longer on the plan.")
      (kind.name, kind.worth)
    }
  }
}

export mutation take_back(user: User, edit db: State, edit tx: Tx, logged: Logged) {
  (viewer, pet) = access.pet(db, user, tx.now, logged.pet_id)
  day = viewer.day_to_change(db, logged.pet_id, pet, logged.date, :refuse)
  treat = day.treats.first_where(it => it.id == logged.id) else return
  viewer.check_may_take_back(treat)
  viewer.save_day(edit db, logged.pet_id, logged.date, day.without_treat(logged.id))
}
