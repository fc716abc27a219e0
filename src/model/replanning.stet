// What happens to a day that's under way when a pet is added, or its plan is changed.
import ../../share/plans { Allowance, Plan, are_close, minute_of }
import ../../share/scoops { Portion, even_part, max_allowance, nth_share, quarter }
import ./day { Day, mark_missed, portioned, usual_meals }
import ./meal { Meal, are_distinct, are_in_order, closing_minute, last_call_minute, opening_minute }
import ./miss_limit
import ./portions { spent }
import ./rows

part lemmas/replanning

// The meals that are already over were probably served, so their portions are set aside.
pub fn first_day(plan: Plan, minute: Int) -> Day {
  // Each meal has its usual portion, however late in the day it is.
  claim result.meals.size == plan.mealtimes.size
  claim every i, meal in result.meals {
    meal.portion == even_part(plan.allowance / quarter, result.meals.size, i) * quarter
      and if minute < closing_minute(result.meals, i) {
        meal.status is :waiting
      } else {
        meal.is_unrecorded()
      }
  }

  day = portioned(plan.allowance, close_overdue(usual_meals(plan), [], minute), [])
  prove every j in 0..day.meals.size {
    every i in 0..j { closing_minute(day.meals, i) <= closing_minute(day.meals, j) }
  }

  prove every i in 0..day.meals.size {
    (day.meals[i].status is :waiting) == (minute < closing_minute(day.meals, i))
  }

  prove miss_limit.has_no_skips(day.meals)
  prove every i in 0..day.meals.size {
    day.meals[i].portion == even_part(plan.allowance / quarter, day.meals.size, i) * quarter
  } by {
    miss_limit.usual_after_usual(plan.allowance, day.meals, i)
  }

  day
}

// What has happened stays as it is, and the rest of the day follows the new plan. `day` has to be
// up to date.
pub fn replanned(day: Day, old_plan: Plan, plan: Plan, minute: Int) -> Day {
  // Whatever its row becomes, a meal that was claimed, served, missed or skipped is that row's only
  // meal.
  claim every was in day.meals {
    if has_happened(was) and plan.mealtimes.any(it => was.row_id == it.id) {
      result.meals.any(meal => meal.continues(was))
        and every meal in result.meals { meal.row_id != was.row_id or meal.continues(was) }
    }
  }

  // Matching rows loses nothing that has happened, and what's offered is on the new plan.
  claim result.allowance == plan.allowance
    and result.treats == day.treats
    and result.is_shared_out()
  claim every was in day.meals {
    if has_happened(was) {
      result.meals.any(meal => meal.continues(Meal { ..was, row_id: meal.row_id }))
    }
  }

  claim every i, meal in result.meals {
    if meal.status is :waiting {
      is_planned(plan, meal) and minute < closing_minute(result.meals, i)
    }
  }

  fitted(rows.matched(day, old_plan, plan), plan, minute)
}

// The same, for a day whose meals have been matched with the plan's rows.
fn fitted(day: Day, plan: Plan, minute: Int) -> Day {
  claim result.allowance == plan.allowance
    and result.treats == day.treats
    and result.is_shared_out()

  // A meal that was claimed, served, missed or skipped stays, and no other is said to have been.
  claim every was in day.meals {
    if has_happened(was) { result.meals.any(meal => meal.continues(was)) }
  }

  claim every meal in result.meals {
    if has_happened(meal) { comes_from(meal, day.meals) }
  }

  // If the new hours end a meal that was on offer, it's missed like any other, with its portion.
  claim every meal in result.meals { is_owned_up_to(meal, day.meals) }

  // One that wasn't recorded stays too.
  claim every was in day.meals {
    if was.is_unrecorded() { result.meals.any(meal => stands_for(meal, was, day, plan)) }
  }

  // Unless one of those is moved, only a larger allowance adds to what's left today.
  claim day.meals.any(was => was.is_unrecorded() and moves(plan, was))
    or result.totals().left <= day.totals().left + max(0, plan.allowance - day.allowance)

  // The waiting meals are the new plan's and aren't over, and each of its mealtimes to come is
  // there.
  claim every i, meal in result.meals {
    if meal.status is :waiting { minute < closing_minute(result.meals, i) }
  }

  claim every meal in result.meals {
    if meal.status is :waiting { is_planned(plan, meal) }
  }

  claim every mealtime in plan.mealtimes {
    minute > minute_of(mealtime.time)
      or result.meals.any(
        meal => meal.row_id == mealtime.id
          or meal.name.trim() == mealtime.name.trim()
          or are_close(meal.time, mealtime.time)
      )
  }

  usual = usual_meals(plan)
  kept = carried_over(day, plan.allowance, usual)
  all = merged(kept, usual)
  today = for_today(all, day, minute)
  closed = close_overdue(today, day.meals, minute)
  spec unportioned = closed
  ready = miss_limit.before_new_plan(closed, day.meals, plan.allowance == day.allowance)
  changed = portioned(plan.allowance, ready, day.treats)

  proof portions.same_totals(unportioned, changed.meals)
  prove every i in 0..today.size { closing_minute(changed.meals, i) == closing_minute(today, i) }
  proof kept_meals_get_through(day, plan, usual, kept, all)
  proof plan_gets_through(day, usual, kept, today, changed.meals, minute)
  proof nothing_is_lost(day, plan, usual, kept, today, changed.meals)
  proof nothing_is_made_up(day, plan, usual, kept, today, changed.meals)
  proof no_miss_is_excused(day, plan, usual, kept, today, changed.meals)
  changed
}

spec fn has_happened(meal: Meal) -> Bool {
  meal.status is :claimed(_) | :fed(_) | :skipped(_)
    or (meal.status is :missed and not meal.began_unrecorded)
}

// It's one of those meals, which is either as it was or has just been missed.
spec fn comes_from(meal: Meal, earlier: [Meal]) -> Bool {
  any i in 0..earlier.size {
    meal.continues(earlier[i]) or (meal.status is :missed and was_on_offer(meal, earlier, i))
  }
}

spec fn is_owned_up_to(meal: Meal, earlier: [Meal]) -> Bool {
  every i, was in earlier {
    if meal.status is :missed and was_on_offer(meal, earlier, i) {
      not meal.is_unrecorded() and meal.portion == was.portion
    }
  }
}

// It was waiting under the old plan, which had opened it by the time that it has now.
spec fn was_on_offer(meal: Meal, earlier: [Meal], index: Int) -> Bool {
  require 0 <= index < earlier.size

  earlier[index].status is :waiting
    and earlier[index].shares_row(meal)
    and opening_minute(earlier, index) <= minute_of(meal.time)
}

// An unrecorded meal is still set aside, less at most its share of a cut in the allowance. Only a
// move to a new time can put it back.
spec fn stands_for(meal: Meal, was: Meal, day: Day, plan: Plan) -> Bool {
  cut = max(0, day.allowance - plan.allowance)
  meal.row_id == was.row_id
    and (meal.name == was.name
      or plan.mealtimes.any(it => was.row_id == it.id and it.name.trim() == meal.name.trim()))
    and if meal.status is :waiting {
      meal.time != was.time
    } else {
      meal.is_unrecorded() and (was.portion - meal.portion - quarter) * day.meals.size < cut
    }
}

spec fn moves(plan: Plan, meal: Meal) -> Bool {
  plan.mealtimes.any(it => meal.row_id == it.id and it.time != meal.time)
}

spec fn is_planned(plan: Plan, meal: Meal) -> Bool {
  plan.mealtimes.any(
    it => meal.row_id == it.id and it.name.trim() == meal.name.trim() and it.time == meal.time
  )
}

// The meals that stay on the day whatever the plan says.
fn carried_over(day: Day, allowance: Allowance, usual: [Meal]) -> List<Meal> {
  proved require are_in_order(usual), are_distinct(usual)
  claim are_all_different(result)
  claim are_carried(result, day, allowance, usual)
  claim result.any(meal => meal.status is :waiting)
    or spent(result) >= spent(day.meals) - max(0, day.allowance - allowance)

  var kept = List<Meal>()
  for i, meal in day.meals {
    invariant are_all_different(kept)
    invariant every at in 0..i {
      day.meals[at].status is :waiting or kept.has(carried(day, at, allowance, usual))
    }

    invariant kept.any(it => it.status is :waiting)
      or spent(kept)
        >= spent(day.meals[..i]) - cut_from_first(day.allowance, allowance, day.meals.size, i)
    invariant every other in kept {
      any at in 0..i {
        day.meals[at].status is not :waiting and other == carried(day, at, allowance, usual)
      }
    }

    proof cuts_add_up(day.allowance, allowance, day.meals.size, i)
    if meal.status is :waiting { continue }
    prove every at in 0..i {
      day.meals[at].status is :waiting
        or not are_same(carried(day, at, allowance, usual), carried(day, i, allowance, usual))
    }

    kept.push(carried(day, i, allowance, usual))
  }

  kept
}

// A meal that wasn't recorded is only a guess, so an owner can still put its size, its name and its
// time right.
fn carried(day: Day, index: Int, allowance: Allowance, usual: [Meal]) -> Meal {
  proved require 0 <= index < day.meals.size

  meal = day.meals[index]
  if not meal.is_unrecorded() { return meal }
  moved(Meal { ..meal, portion: resized(day, index, allowance) }, day, usual)
}

// A meal's portion, once it has taken its share of a rise or a cut in the allowance.
fn resized(day: Day, index: Int, allowance: Allowance) -> Portion {
  proved require 0 <= index < day.meals.size
  claim (day.meals[index].portion - result - quarter) * day.meals.size
    < max(0, day.allowance - allowance)

  proof cuts_add_up(day.allowance, allowance, day.meals.size, index)
  count = day.meals.size
  change = nth_share(allowance, count, index) - nth_share(day.allowance, count, index)
  (day.meals[index].portion + change).clamp(0, max_allowance)
}

// The meal takes its row's name, if that's free. If the row also has a new time that's free, it's
// waiting there. It takes its portion along, which is set aside again if that time has gone too.
fn moved(meal: Meal, day: Day, usual: [Meal]) -> Meal {
  row = usual.first_where(other => other.shares_row(meal)) else return meal
  others = day.meals.filter(other => other.status is not :waiting and other.time != meal.time)
  if others.any(other => other.is_called(row.name)) { return meal }

  renamed = Meal { ..meal, name: row.name }
  if row.time == meal.time or others.any(other => are_close(other.time, row.time)) {
    return renamed
  }

  Meal { ..renamed, time: row.time, status: :waiting, began_unrecorded: false }
}

// Adds the plan's other meals to those that are kept.
fn merged(kept: [Meal], usual: [Meal]) -> List<Meal> {
  proved require are_all_different(kept), are_in_order(usual), are_distinct(usual)
  claim are_in_order(result) and are_distinct(result)
  claim every meal in kept { result.has(meal) }
  claim every meal in usual { is_among(kept, meal) or result.has(meal) }
  claim every meal in result { kept.has(meal) or usual.has(meal) }
  claim if usual.all(meal => meal.status is :waiting) { spent(result) == spent(kept) }

  planned = usual.filter(meal => not is_among(kept, meal))
  prove are_all_different(planned)
  prove are_all_different(kept + planned)
  (kept + planned).sorted_by(meal => meal.time)
}

// A wholly new mealtime that can no longer be served starts tomorrow.
fn for_today(all: [Meal], day: Day, minute: Int) -> List<Meal> {
  proved require are_in_order(all), are_distinct(all)
  claim are_in_order(result) and are_distinct(result)
  claim every meal in result { all.has(meal) }
  claim every meal in all {
    if had_place(day, meal) or minute <= minute_of(meal.time) { result.has(meal) }
  }

  spec keeps_spent = all.all(meal => meal.status is :waiting or had_place(day, meal))
  claim if keeps_spent { spent(result) == spent(all) }

  var meals = List<Meal>()
  for i, meal in all {
    invariant are_in_order(meals) and are_distinct(meals)
    invariant every other in all[..i] {
      if had_place(day, other) or minute <= minute_of(other.time) { meals.has(other) }
    }

    invariant if keeps_spent { spent(meals) == spent(all[..i]) }
    invariant every other in meals {
      any at in 0..i { all[at] == other }
    }

    if had_place(day, meal) or minute < last_call_minute(all, i) { meals.push(meal) }
  }

  meals
}

fn is_among(meals: [Meal], meal: Meal) -> Bool { meals.any(other => are_same(other, meal)) }

// Whether the day had a meal for that row, or at about that time.
fn had_place(day: Day, meal: Meal) -> Bool {
  day.meals.any(was => was.shares_row(meal) or are_close(was.time, meal.time))
}

// A meal mustn't be served again, whether for its row, under its name or within its hour.
fn are_same(a: Meal, b: Meal) -> Bool {
  a.shares_row(b) or a.is_called(b.name) or are_close(a.time, b.time)
}

spec fn are_all_different(meals: [Meal]) -> Bool {
  every j in 0..meals.size {
    every i in 0..j { not are_same(meals[i], meals[j]) }
  }
}

// Marks the waiting meals whose time has gone as missed. `earlier` is the day's meals under the old
// plan.
fn close_overdue(meals: [Meal], earlier: [Meal], minute: Int) -> List<Meal> {
  proved require are_distinct(earlier)
  claim result.size == meals.size and spent(result) >= spent(meals)
  claim every i in 0..meals.size {
    if meals[i].status is :waiting and minute >= closing_minute(meals, i) {
      is_closed(result[i], meals[i], earlier)
    } else {
      result[i] == meals[i]
    }
  }

  var marked = mark_missed(meals, minute)
  for i, edit meal in marked {
    if meal.status == meals[i].status { continue }
    match as_offered(meals[i], earlier) {
      some(was) => meal = Meal {
        ..meal,
        portion: was.portion,
        skip_gain: was.skip_gain,
        began_unrecorded: false,
      }
      none => meal.began_unrecorded = true
    }
  }

  marked
}

spec fn is_closed(meal: Meal, was: Meal, earlier: [Meal]) -> Bool {
  if meal.began_unrecorded {
    meal == Meal { ..was, status: :missed, began_unrecorded: true }
      and every i in 0..earlier.size { not was_on_offer(was, earlier, i) }
  } else {
    meal == Meal {
      ..was,
      status: :missed,
      began_unrecorded: false,
      portion: meal.portion,
      skip_gain: meal.skip_gain,
    }
      and any i in 0..earlier.size {
        was_on_offer(was, earlier, i) and earlier[i].portion == meal.portion
      }
  }
}

// Gives none if nobody could have served the meal at its new time, as when dinner is put at 6 AM.
fn as_offered(meal: Meal, earlier: [Meal]) -> Meal? {
  proved require are_distinct(earlier)
  claim match result {
    some(offered) => any i in 0..earlier.size {
      was_on_offer(meal, earlier, i) and earlier[i] == offered
    }
    none => every i in 0..earlier.size { not was_on_offer(meal, earlier, i) }
  }

  index = try earlier.find_where(was => was.status is :waiting and was.shares_row(meal))
  if opening_minute(earlier, index) <= minute_of(meal.time) { earlier[index] } else { none }
}
