// Steps in the proofs about portions.
part of portions

pub proof fn debt_is_as_nothing(budget: Int, meals: [Meal]) {
  claim every i in 0..meals.size { due(max(0, budget), meals, i) == due(budget, meals, i) }
}

// With less food, no meal is due more.
pub proof fn less_is_due(budget: Int, smaller: Int, meals: [Meal]) {
  require smaller <= budget
  claim every i in 0..meals.size { due(smaller, meals, i) <= due(budget, meals, i) }
}

// What's due to a meal doesn't depend on whether the earlier ones were eaten or missed, or on what
// the meals to come had before.
pub proof fn same_dues(budget: Int, a: [Meal], b: [Meal]) {
  require a.size == b.size, every i in 0..a.size { counts_alike(a[i], b[i]) }
  claim every i in 0..a.size { due(budget, a, i) == due(budget, b, i) }

  same_totals(a, b)
  prove every i in 0..a.size { due(budget, a, i) == due(budget, b, i) } by {
    same_totals(a[..i], b[..i])
  }
}

pub spec fn counts_alike(a: Meal, b: Meal) -> Bool {
  spends_alike(a, b) and (a.is_to_come() or a.portion == b.portion)
}

pub spec fn spends_alike(a: Meal, b: Meal) -> Bool {
  if a.is_to_come() {
    a.status == b.status
  } else {
    not b.is_to_come() and spent_on(a) == spent_on(b)
  }
}

pub proof fn same_totals(a: [Meal], b: [Meal]) {
  require a.size == b.size, every i in 0..a.size { spends_alike(a[i], b[i]) }
  claim spent(a) == spent(b) and reserved(a) == reserved(b)
  claim a.count(is_waiting) == b.count(is_waiting)
}

pub proof fn promises_no_more(a: [Meal], b: [Meal]) {
  require a.size == b.size
  require every i in 0..a.size { b[i].status == a[i].status and b[i].portion <= a[i].portion }
  claim promised(b) <= promised(a)

  if a.size > 0 { promises_no_more(a[1..], b[1..]) }
}

// If portions are even and fit the remainder, none is more than what's due to it.
pub proof fn even_is_within_due(budget: Int, meals: [Meal], index: Int) {
  require are_even(meals),
    claims_come_first(meals),
    promised(meals) <= max(0, budget - spent(meals))
  require 0 <= index < meals.size, meals[index].status is :waiting

  spec portion = meals[index].portion
  claim portion <= due(budget, meals, index)

  if portion == 0 { return }
  promises_at_least(meals[..index + 1], portion)
  promises_at_least(meals[index + 1..], portion - quarter)
  spec ahead = meals[..index].count(is_waiting)
  spec sharers = meals.count(is_waiting)

  // Each waiting meal up to this one has at least its portion, and each later one a quarter less.
  prove promised(meals) >= reserved(meals) + (portion - quarter) * sharers + quarter * (ahead + 1)
  even_part_at_least(
    (budget - spent(meals) - reserved(meals)) / quarter,
    sharers,
    ahead,
    portion / quarter,
  )
}

proof fn promises_at_least(meals: [Meal], least: Int) {
  require every meal in meals {
    match meal.status {
      :waiting => meal.portion >= least
      :claimed(held) => meal.portion == held.portion
      else => true
    }
  }

  claim promised(meals) >= reserved(meals) + least * meals.count(is_waiting)

  if meals.size > 0 { promises_at_least(meals[1..], least) }
}

proof fn even_part_at_least(quarters: Int, sharers: Int, ahead: Int, least: Int) {
  require 0 <= ahead < sharers, least >= 1, quarters > (least - 1) * sharers + ahead
  claim even_part(quarters, sharers, ahead) >= least
}

pub proof fn new_claim_has_food(budget: Int, before: [Meal], after: [Meal], index: Int) {
  require 0 <= index < before.size, after.size == before.size

  spec was = before[index]

  require claims_come_first(before), promised(before) <= max(0, budget - spent(before))
  require every i in 0..after.size { i == index or counts_alike(before[i], after[i]) }
  require after[index].status is :claimed(held) and held.portion == was.portion, was.portion > 0
  require was.status is :waiting
    or (was.status is :missed
      and budget - spent(before) + was.portion - reserved(before[..index]) >= quarter)

  claim due(budget, after, index) > 0

  prove spent(after) == spent(before) - if was.status is :missed { was.portion } else { 0 }
  if was.status is :waiting {
    promises_at_least(before[..index], 0)
    prove promised(before[..index]) + was.portion <= promised(before)
  }
}
