// What happens to a day that's under way when a pet is added, or its plan is changed.
import ../../share/plans { Allowance, Plan, are_close }
import ../../share/scoops { Portion, max_allowance, nth_share }
import ./day { Day, mark_missed, portioned, usual_meals }
import ./meal { Meal, last_call_minute }

// The meals that are already over were probably served, so their portions are set aside.
pub fn first_day(plan: Plan, minute: Int) -> Day {
  portioned(plan.allowance, excuse_overdue(usual_meals(plan), minute), [])
}

// What has happened stays as it is, and the rest of the day follows the new plan. `day` has to be
// up to date.
pub fn replanned(day: Day, plan: Plan, minute: Int) -> Day {
  usual = usual_meals(plan)
  kept = carried_over(day, plan.allowance, usual)
  planned = usual.filter(meal => not is_among(kept, meal))
  all = (kept + planned).sorted_by(meal => meal.time)

  // A wholly new mealtime that can no longer be served starts tomorrow.
  var meals = List<Meal>()
  for i, meal in all {
    if is_among(day.meals, meal) or minute < last_call_minute(all, i) { meals.push(meal) }
  }

  portioned(plan.allowance, excuse_overdue(meals, minute), day.treats)
}

// The meals that stay on the day whatever the plan says. One that wasn't recorded is only a guess,
// so an owner can still put its size and its time right.
fn carried_over(day: Day, allowance: Allowance, usual: [Meal]) -> List<Meal> {
  var kept = List<Meal>()
  for i, meal in day.meals {
    if meal.is_unrecorded() {
      kept.push(moved(Meal { ..meal, portion: resized(day, i, allowance) }, day, usual))
    } else if meal.status is not :waiting {
      kept.push(meal)
    }
  }

  kept
}

// A meal's portion, once it has taken its share of a rise or a cut in the allowance.
fn resized(day: Day, index: Int, allowance: Allowance) -> Portion {
  count = day.meals.size
  change = nth_share(allowance, count, index) - nth_share(day.allowance, count, index)
  (day.meals[index].portion + change).clamp(0, max_allowance)
}

// If the plan gives this meal a new time that's free, it's waiting there. It takes its portion
// along, which is set aside again if that time has gone too.
fn moved(meal: Meal, day: Day, usual: [Meal]) -> Meal {
  time = usual.first_where(other => have_same_name(other, meal))?.time else return meal
  is_taken = day.meals.any(other => {
    other.status is not :waiting and other.time != meal.time and are_close(other.time, time)
  })

  if time == meal.time or is_taken { return meal }
  Meal { ..meal, time, status: :waiting, was_added_late: false }
}

// A meal that has been renamed or moved is still the same meal, and mustn't be served again.
fn is_among(meals: [Meal], meal: Meal) -> Bool {
  meals.any(other => have_same_name(other, meal) or are_close(other.time, meal.time))
}

fn have_same_name(a: Meal, b: Meal) -> Bool { a.name.trim() == b.name.trim() }

// Marks the waiting meals whose time has gone as missed, through nobody's fault.
fn excuse_overdue(meals: [Meal], minute: Int) -> List<Meal> {
  var marked = mark_missed(meals, minute)
  for i, edit meal in marked {
    if meal.status != meals[i].status { meal.was_added_late = true }
  }

  marked
}
