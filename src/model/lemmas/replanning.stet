// Steps in the proofs about a change of plan. Their parameters are named as in `fitted`.
part of replanning

spec fn are_carried(kept: [Meal], day: Day, allowance: Allowance, usual: [Meal]) -> Bool {
  (every i, was in day.meals {
    was.status is :waiting or kept.has(carried(day, i, allowance, usual))
  })
    and every meal in kept {
      any i in 0..day.meals.size {
        day.meals[i].status is not :waiting and meal == carried(day, i, allowance, usual)
      }
    }
}

spec fn are_fresh(usual: [Meal], plan: Plan) -> Bool {
  every meal in usual { meal.status is :waiting and is_planned(plan, meal) }
}

// Each meal has only been given its portion, or closed.
spec fn are_settled(today: [Meal], after: [Meal], day: Day) -> Bool {
  after.size == today.size and every i in 0..today.size {
    after[i].continues(today[i])
      or (today[i].status is :waiting and is_closed(after[i], today[i], day.meals))
  }
}

proof fn kept_meals_get_through(day: Day, plan: Plan, usual: [Meal], kept: [Meal], all: [Meal]) {
  require are_carried(kept, day, plan.allowance, usual), are_fresh(usual, plan)
  require every meal in all { kept.has(meal) or usual.has(meal) }
  claim every meal in kept { had_place(day, meal) }
  claim all.all(meal => meal.status is :waiting or had_place(day, meal))
  claim if kept.any(meal => meal.status is :waiting) {
    day.meals.any(was => was.is_unrecorded() and moves(plan, was))
  }
}

proof fn plan_gets_through(
  day: Day,
  usual: [Meal],
  kept: [Meal],
  today: [Meal],
  after: [Meal],
  minute: Int,
) {
  require are_settled(today, after, day), every meal in kept { today.has(meal) }
  require every meal in usual {
    minute > minute_of(meal.time) or is_among(kept, meal) or today.has(meal)
  }

  claim every meal in usual { minute > minute_of(meal.time) or is_among(after, meal) }
}

proof fn nothing_is_lost(
  day: Day,
  plan: Plan,
  usual: [Meal],
  kept: [Meal],
  today: [Meal],
  after: [Meal],
) {
  require are_carried(kept, day, plan.allowance, usual), are_settled(today, after, day)
  require are_fresh(usual, plan), every meal in kept { today.has(meal) }
  claim every was in day.meals {
    if has_happened(was) { after.any(meal => meal.continues(was)) }
  }

  claim every was in day.meals {
    if was.is_unrecorded() { after.any(meal => stands_for(meal, was, day, plan)) }
  }

  prove every i, was in day.meals {
    if was.is_unrecorded() { after.any(meal => stands_for(meal, was, day, plan)) }
  } by {
    if was.is_unrecorded() {
      spec moved_meal = carried(day, i, plan.allowance, usual)
      spec at = today.find(moved_meal) else 0
      prove today[at] == moved_meal
    }
  }
}

proof fn nothing_is_made_up(
  day: Day,
  plan: Plan,
  usual: [Meal],
  kept: [Meal],
  today: [Meal],
  after: [Meal],
) {
  require are_carried(kept, day, plan.allowance, usual),
    are_settled(today, after, day),
    are_fresh(usual, plan)
  require every meal in today { kept.has(meal) or usual.has(meal) }
  claim every meal in after {
    if has_happened(meal) { comes_from(meal, day.meals) }
  }

  claim every meal in after {
    if meal.status is :waiting { is_planned(plan, meal) }
  }
}

proof fn no_miss_is_excused(
  day: Day,
  plan: Plan,
  usual: [Meal],
  kept: [Meal],
  today: [Meal],
  after: [Meal],
) {
  require are_carried(kept, day, plan.allowance, usual),
    are_settled(today, after, day),
    are_fresh(usual, plan)
  require every meal in today { kept.has(meal) or usual.has(meal) }
  claim every meal in after { is_owned_up_to(meal, day.meals) }
}

// How much of a cut in the allowance falls on the first `count` meals.
spec fn cut_from_first(was: Int, allowance: Int, meals: Int, count: Int) -> Int {
  if meals < 1 or allowance >= was { return 0 }
  (dealt(was / quarter, meals, count) - dealt(allowance / quarter, meals, count)) * quarter
}

spec fn dealt(quarters: Int, meals: Int, count: Int) -> Int {
  if meals < 1 { return 0 }
  quarters / meals * count + min(count, quarters % meals)
}

proof fn cuts_add_up(was: Allowance, allowance: Allowance, meals: Size, index: Size) {
  require index < meals

  spec loss = nth_share(was, meals, index) - nth_share(allowance, meals, index)
  claim cut_from_first(was, allowance, meals, index + 1)
    == cut_from_first(was, allowance, meals, index) + max(0, loss)
  claim cut_from_first(was, allowance, meals, meals) == max(0, was - allowance)
  claim (loss - quarter) * meals < max(0, was - allowance)
}
