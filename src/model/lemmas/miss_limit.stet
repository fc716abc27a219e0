// Steps in the proofs about the limit after a miss.
part of miss_limit

// The limits are as even as the portions have to be.
pub proof fn limits_are_even(allowance: Portion, meals: [Meal]) {
  claim every j in 0..meals.size {
    every i in 0..j {
      if is_waiting(meals[i]) and is_waiting(meals[j]) {
        0
          <= limit_after_miss(allowance, meals, i) - limit_after_miss(allowance, meals, j)
          <= quarter
      }
    }
  }
}

// Meals that have stayed within their limits haven't raised them.
pub proof fn limits_stay(allowance: Portion, a: [Meal], b: [Meal]) {
  require a.size == b.size, every i in 0..a.size { b[i].continues(a[i]) }
  require every i in 0..a.size {
    if is_waiting(a[i]) {
      max(b[i].portion, b[i].peak) <= limit_after_miss(allowance, a, i)
    }
  }

  claim every i in 0..a.size {
    if is_waiting(a[i]) {
      limit_after_miss(allowance, b, i) <= limit_after_miss(allowance, a, i)
    }
  }

  same_usual_shares(allowance, a, b)
  limits_are_even(allowance, a)
}

// Without skips, a waiting meal's usual share is no more than the plan gives it.
pub proof fn usual_without_skips(allowance: Portion, meals: [Meal], index: Int) {
  require has_no_skips(meals), 0 <= index < meals.size, meals[index].status is :waiting

  spec others = meals.size - meals.count(is_waiting)
  spec ahead = others + meals[..index].count(is_waiting)

  claim index <= ahead < meals.size
  claim usual_share(allowance, meals, index)
    == even_part(allowance / quarter, meals.size, ahead) * quarter

  rest_is_dealt_alike(allowance / quarter, meals.size, others, ahead)
}

// The usual shares don't depend on what the meals to come had before.
pub proof fn same_usual_shares(allowance: Portion, a: [Meal], b: [Meal]) {
  require a.size == b.size, every i in 0..a.size { b[i].continues(a[i]) }
  claim usual_left(allowance, a) == usual_left(allowance, b) and has_miss(a) == has_miss(b)
  claim every i in 0..a.size {
    usual_share(allowance, a, i) == usual_share(allowance, b, i)
      and gain(allowance, a, i) == gain(allowance, b, i)
  }

  prove a.count(has_share_left) == b.count(has_share_left)
  prove a.sum(taken_from_skips) == b.sum(taken_from_skips)

  portions.same_totals(a, b)
  prove every i in 0..a.size { a[..i].count(is_waiting) == b[..i].count(is_waiting) }
}

// If the first meals are missed with their usual portions, the rest are due their usual ones.
pub proof fn usual_after_usual(allowance: Portion, meals: [Meal], index: Int) {
  spec quarters = allowance / quarter

  require 0 <= index < meals.size, has_no_skips(meals)
  require every j in 0..meals.size {
    meals[j].status is :waiting
      or (meals[j].portion == even_part(quarters, meals.size, j) * quarter
        and every i in 0..=j { meals[i].status is :missed })
  }

  claim due(allowance, meals, index) == even_part(quarters, meals.size, index) * quarter
  claim if meals[index].status is :waiting {
    due(allowance, meals, index) == usual_share(allowance, meals, index)
  }

  if meals[index].status is not :waiting { return }
  usual_without_skips(allowance, meals, index)
  spec over = meals.find_where(is_waiting) else 0
  prove every k in 0..=over {
    spent(meals[..k]) == (quarters - undealt(quarters, meals.size, k)) * quarter
  }

  prove every k in over..meals.size { meals[k].status is :waiting }
  prove every k in over..=meals.size {
    spent(meals[..k]) == spent(meals[..over]) and meals[..k].count(is_waiting) == k - over
  }

  prove reserved(meals) == 0
    and spent(meals) == spent(meals[..over])
    and meals.count(is_waiting) == meals.size - over
  rest_is_dealt_alike(quarters, meals.size, over, index)
}

proof fn rest_is_dealt_alike(quarters: Int, count: Int, served: Int, index: Int) {
  require quarters >= 0, 0 <= served <= index < count
  claim even_part(undealt(quarters, count, served), count - served, index - served)
    == even_part(quarters, count, index)
}
