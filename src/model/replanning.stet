// What happens to a day that's under way when a pet is added, or its plan is changed.
import ../../share/plans { Allowance, Plan, are_close }
import ../../share/scoops { Portion, max_allowance, nth_share }
import ./day { Day, mark_missed, portioned, usual_meals }
import ./meal { Meal, are_in_order, closing_minute, have_own_names, last_call_minute }

// The meals that are already over were probably served, so their portions are set aside.
pub fn first_day(plan: Plan, minute: Int) -> Day {
  portioned(plan.allowance, excuse_overdue(usual_meals(plan), minute), [])
}

// What has happened stays as it is, and the rest of the day follows the new plan. `day` has to be
// up to date.
pub fn replanned(day: Day, plan: Plan, minute: Int) -> Day {
  usual = usual_meals(plan)
  all = merged(carried_over(day, plan.allowance, usual), usual)
  portioned(plan.allowance, excuse_overdue(for_today(all, day, minute), minute), day.treats)
}

// The meals that stay on the day whatever the plan says.
fn carried_over(day: Day, allowance: Allowance, usual: [Meal]) -> List<Meal> {
  proved require are_in_order(usual)
  claim are_all_different(result)

  var kept = List<Meal>()
  for i, meal in day.meals {
    invariant are_all_different(kept)
    invariant every other in kept {
      any at in 0..i {
        day.meals[at].status is not :waiting and other == carried(day, at, allowance, usual)
      }
    }

    if meal.status is :waiting { continue }
    prove every at in 0..i {
      day.meals[at].status is :waiting
        or not are_same(carried(day, at, allowance, usual), carried(day, i, allowance, usual))
    }

    kept.push(carried(day, i, allowance, usual))
  }

  kept
}

// A meal that wasn't recorded is only a guess, so an owner can still put its size and its time
// right.
fn carried(day: Day, index: Int, allowance: Allowance, usual: [Meal]) -> Meal {
  meal = day.meals[index]
  if not meal.is_unrecorded() { return meal }
  moved(Meal { ..meal, portion: resized(day, index, allowance) }, day, usual)
}

// A meal's portion, once it has taken its share of a rise or a cut in the allowance.
fn resized(day: Day, index: Int, allowance: Allowance) -> Portion {
  count = day.meals.size
  change = nth_share(allowance, count, index) - nth_share(day.allowance, count, index)
  (day.meals[index].portion + change).clamp(0, max_allowance)
}

// If the plan gives this meal a new time that's free, it's waiting there. It takes its portion
// along, which is set aside again if that time has gone too.
fn moved(meal: Meal, day: Day, usual: [Meal]) -> Meal {
  time = usual.first_where(other => have_same_name(other, meal))?.time else return meal
  is_taken = day.meals.any(other => {
    other.status is not :waiting and other.time != meal.time and are_close(other.time, time)
  })

  if time == meal.time or is_taken { return meal }
  Meal { ..meal, time, status: :waiting, was_added_late: false }
}

// Adds the plan's other meals to those that are kept.
fn merged(kept: [Meal], usual: [Meal]) -> List<Meal> {
  proved require are_all_different(kept), are_in_order(usual), have_own_names(usual)
  claim are_in_order(result) and have_own_names(result)

  planned = usual.filter(meal => not is_among(kept, meal))
  prove are_all_different(planned)
  prove are_all_different(kept + planned)
  (kept + planned).sorted_by(meal => meal.time)
}

// A wholly new mealtime that can no longer be served starts tomorrow.
fn for_today(all: [Meal], day: Day, minute: Int) -> List<Meal> {
  proved require are_in_order(all), have_own_names(all)
  claim are_in_order(result) and have_own_names(result)

  var meals = List<Meal>()
  for i, meal in all {
    invariant are_in_order(meals) and have_own_names(meals)
    invariant every other in meals {
      any at in 0..i { all[at] == other }
    }

    if is_among(day.meals, meal) or minute < last_call_minute(all, i) { meals.push(meal) }
  }

  meals
}

fn is_among(meals: [Meal], meal: Meal) -> Bool { meals.any(other => are_same(other, meal)) }

// A meal that has been renamed or moved is still the same meal, and mustn't be served again.
fn are_same(a: Meal, b: Meal) -> Bool { have_same_name(a, b) or are_close(a.time, b.time) }

spec fn are_all_different(meals: [Meal]) -> Bool {
  every j in 0..meals.size {
    every i in 0..j { not are_same(meals[i], meals[j]) }
  }
}

fn have_same_name(a: Meal, b: Meal) -> Bool { a.name.trim() == b.name.trim() }

// Marks the waiting meals whose time has gone as missed, through nobody's fault.
fn excuse_overdue(meals: [Meal], minute: Int) -> List<Meal> {
  claim result.size == meals.size
  claim every i in 0..meals.size {
    result[i]
      == if meals[i].status is :waiting and minute >= closing_minute(meals, i) {
        Meal { ..meals[i], status: :missed, was_added_late: true }
      } else {
        meals[i]
      }
  }

  var marked = mark_missed(meals, minute)
  for i, edit meal in marked {
    if meal.status != meals[i].status { meal.was_added_late = true }
  }

  marked
}
