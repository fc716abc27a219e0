// What happens to a day that's under way when a pet is added, or its plan is changed.
import ../../share/plans { Plan, are_close }
import ./day { Day, mark_missed, portioned, usual_meals }
import ./meal { Meal, last_call_minute }

// The meals that are already over were probably served, so their portions are set aside.
pub fn first_day(plan: Plan, minute: Int) -> Day {
  portioned(plan.allowance, excuse_overdue(usual_meals(plan), minute), [])
}

// What has happened stays as it is, and the rest of the day follows the new plan. `day` has to be
// up to date.
pub fn replanned(day: Day, plan: Plan, minute: Int) -> Day {
  kept = day.meals.filter(has_happened)
  planned = usual_meals(plan).filter(meal => not is_among(kept, meal))
  all = (kept + planned).sorted_by(meal => meal.time)

  // A wholly new mealtime that can no longer be served starts tomorrow.
  var meals = List<Meal>()
  for i, meal in all {
    if is_among(day.meals, meal) or minute < last_call_minute(all, i) { meals.push(meal) }
  }

  portioned(plan.allowance, excuse_overdue(meals, minute), day.treats)
}

fn has_happened(meal: Meal) -> Bool {
  meal.feeder() is not none or (meal.status is :missed and not meal.was_added_late)
}

// A meal that has been renamed or moved is still the same meal, and mustn't be served again.
fn is_among(meals: [Meal], meal: Meal) -> Bool {
  meals.any(other => other.name.trim() == meal.name.trim() or are_close(other.time, meal.time))
}

// Marks the waiting meals whose time has gone as missed, through nobody's fault.
fn excuse_overdue(meals: [Meal], minute: Int) -> List<Meal> {
  var marked = mark_missed(meals, minute)
  for i, edit meal in marked {
    if meal.status != meals[i].status { meal.was_added_late = true }
  }

  marked
}
