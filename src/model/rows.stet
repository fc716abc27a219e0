// Which row of the plan each of a day's meals belongs to.
import ../../share/plans { Plan, are_close }
import ./day { Day }
import ./meal { Meal }

// Gets a day ready for its plan to change from `was` to `plan`.
pub fn matched(day: Day, was: Plan, plan: Plan) -> Day {
  claim is_relabeled(day, result, plan)

  var ready = with_rows(day, was)

  // A row that's removed and added again under the same name is the same meal.
  for row in plan.mealtimes {
    if was.has_row(row.id) { continue }
    index = ready.meals.find_where(it => not plan.has_row(it.row_id) and it.is_called(row.name))
    ready.attach(index else continue, row.id)
  }

  // A meal that wasn't recorded gives up its name to another row, which would otherwise lose its
  // meal today.
  for i in 0..ready.meals.size {
    meal = copy ready.meals[i]
    is_in_the_way = plan.mealtimes.any(row => meal.row_id != row.id and meal.is_called(row.name))
    if meal.is_unrecorded() and is_in_the_way {
      ready.rename(i, spare_name(meal.name, ready, plan))
    }
  }

  ready
}

// Finds the rows of meals that were saved without one, by name or else by time. `plan` is the one
// that the day is on.
pub fn with_rows(day: Day, plan: Plan) -> Day {
  claim only_gains_rows(day, result)

  var found = copy day
  for row in plan.mealtimes {
    index = found.meals.find_where(it => it.row_id is none and it.is_called(row.name))
    found.attach(index else continue, row.id)
  }

  for row in plan.mealtimes {
    index = found.meals.find_where(it => it.row_id is none and are_close(it.time, row.time))
    found.attach(index else continue, row.id)
  }

  found
}

fn spare_name(name: Str, day: Day, plan: Plan) -> Text {
  claim not day.meals.any(meal => meal.is_called(result))

  var spare = "{name} (old)"
  while day.meals.any(meal => meal.is_called(spare))
      or plan.mealtimes.any(row => row.name.trim() == spare.trim()) {
    spare.add(" (old)")
  }

  spare
}

// All that may differ is the name of a meal that wasn't recorded, and the row of one whose own
// isn't on the plan.
spec fn is_relabeled(before: Day, after: Day, plan: Plan) -> Bool {
  after.allowance == before.allowance
    and after.treats == before.treats
    and after.meals.size == before.meals.size
    and every i, was in before.meals {
      after.meals[i] == Meal { ..was, name: after.meals[i].name, row_id: after.meals[i].row_id }
        and (after.meals[i].name == was.name or was.is_unrecorded())
        and (after.meals[i].row_id == was.row_id or not plan.has_row(was.row_id))
    }
}

spec fn only_gains_rows(before: Day, after: Day) -> Bool {
  after.allowance == before.allowance
    and after.treats == before.treats
    and after.meals.size == before.meals.size
    and every i, was in before.meals {
      after.meals[i]
        == if was.row_id is none { Meal { ..was, row_id: after.meals[i].row_id } } else { was }
    }
}
