// Spreads what's left of a day's food over the meals that are still to come. After a miss,
// miss_limit.stet may then hold them to less.
import ../../share/scoops { Amount, deals_in_turn, even_part, first_share, quarter, undealt }
import ./meal { Meal }

part lemmas/portions

// What the meals that are still to come add up to.
pub fn promised(meals: [Meal]) -> Int {
  meals.sum(meal => if meal.is_to_come() { meal.portion } else { 0 })
}

// What earlier meals have used up. A missed meal's portion counts just as if it had been eaten,
// which is what keeps it out of the later ones. So does the rest of a portion, if less was
// recorded. A skipped meal only has a portion if it had been missed.
pub fn spent(meals: [Meal]) -> Int { meals.sum(meal => spent_on(meal)) }

pub fn spent_on(meal: Meal) -> Int {
  match meal.status {
    :fed(_) => max(meal.portion, meal.unclaimed_portion else 0)
    :missed | :skipped(_) => meal.portion
    :waiting | :claimed(_) => 0
  }
}

// What's set aside because meals that were fed without a claim got less than their portions.
pub spec fn shortfall(meals: [Meal]) -> Int {
  meals.sum(meal => match (meal.status, meal.unclaimed_portion) {
    (:fed(_), some(offered)) => max(0, offered - meal.portion)
    else => 0
  })
}

// What the claimed meals were claimed with.
pub fn reserved(meals: [Meal]) -> Int {
  meals.sum(meal => if meal.status is :claimed(held) { held.portion } else { 0 })
}

// `budget` is the allowance less the treats.
pub fn spread(budget: Amount, edit meals: List<Meal>) {
  spec remainder = max(0, budget - spent(old meals))

  // The portions never add up to more than the remainder.
  claim promised(meals) <= remainder

  // Nothing changes but the portions of the meals that are still to come.
  claim meals.size == old meals.size and spent(meals) == spent(old meals)
  claim every i in 0..meals.size {
    meals[i] == Meal { ..old meals[i], portion: meals[i].portion }
      and (meals[i].is_to_come() or meals[i].portion == old meals[i].portion)
  }

  // The pet isn't short-changed: while a meal is waiting, less than a quarter scoop goes unused.
  claim if (old meals).any(is_waiting) { promised(meals) > remainder - quarter }

  // The waiting meals share evenly, and each meal gets just what's due to it.
  claim are_even(meals)
  claim claims_come_first(meals)
  claim every i in 0..meals.size { meals[i].portion == due(budget, meals, i) }

  left = keep_claims(max(0, budget - spent(meals)), edit meals)
  share_out(left, edit meals)
}

// No two waiting meals differ by more than a quarter scoop, and the earlier is never the smaller.
pub spec fn are_even(meals: [Meal]) -> Bool {
  every j in 0..meals.size {
    every i in 0..j {
      if meals[i].status is :waiting and meals[j].status is :waiting {
        0 <= meals[i].portion - meals[j].portion <= quarter
      }
    }
  }
}

// A claimed meal never grows past what it was claimed with, and only shrinks once the waiting ones
// have nothing left to give.
pub spec fn claims_come_first(meals: [Meal]) -> Bool {
  every meal in meals {
    if meal.status is :claimed(held) and meal.portion != held.portion {
      meal.portion < held.portion and every other in meals {
        if other.status is :waiting { other.portion == 0 }
      }
    }
  }
}

// What one meal should get. The claimed meals come first, in order, and the waiting ones share the
// rest.
pub spec fn due(budget: Int, meals: [Meal], index: Int) -> Int {
  require 0 <= index < meals.size

  (remainder, earlier) = (budget - spent(meals), meals[..index])
  match meals[index].status {
    :fed(_) | :missed | :skipped(_) => meals[index].portion
    :claimed(held) => min(held.portion, max(0, remainder - reserved(earlier)) / quarter * quarter)
    :waiting => even_part(
      max(0, remainder - reserved(meals)) / quarter,
      meals.count(is_waiting),
      earlier.count(is_waiting),
    ) * quarter
  }
}

// Gives each claimed meal the portion that it was claimed with, or as much of that as there's room
// for. Returns what's left for the waiting meals.
fn keep_claims(remainder: Amount, edit meals: List<Meal>) -> Amount {
  claim meals.size == old meals.size and spent(meals) == spent(old meals)
  claim result + claimed_total(meals) == remainder
  claim result / quarter == max(0, remainder - reserved(old meals)) / quarter
  claim every i in 0..meals.size {
    meals[i] == Meal { ..old meals[i], portion: meals[i].portion }
      and meals[i].portion == match old meals[i].status {
        :claimed(held) =>
          min(held.portion, max(0, remainder - reserved((old meals)[..i])) / quarter * quarter)
        else => old meals[i].portion
      }
  }

  var left: Amount = remainder
  for i, edit meal in meals {
    invariant left + claimed_total(meals[..i]) == remainder
    invariant left / quarter == max(0, remainder - reserved((old meals)[..i])) / quarter

    :claimed(held) = copy meal.status else continue
    meal.portion = min(held.portion, first_share(left, 1))
    left -= meal.portion
  }

  left
}

fn share_out(amount: Amount, edit meals: List<Meal>) {
  spec count = (old meals).count(is_waiting)
  claim meals.size == old meals.size
  claim every i in 0..meals.size {
    meals[i] == Meal { ..old meals[i], portion: meals[i].portion }
      and meals[i].portion == match old meals[i].status {
        :waiting => even_part(amount / quarter, count, (old meals)[..i].count(is_waiting)) * quarter
        else => old meals[i].portion
      }
  }

  var left: Amount = amount, sharers = meals.count(is_waiting)
  for i, edit meal in meals {
    invariant sharers == meals[i..].count(is_waiting)
    invariant left + promised(meals[..i]) == amount + claimed_total((old meals)[..i])
    invariant sharers > 0 or left < quarter or not (old meals).any(is_waiting)
    invariant sharers == count - (old meals)[..i].count(is_waiting)
    invariant sharers == 0 or left / quarter == undealt(amount / quarter, count, count - sharers)

    if not is_waiting(meal) { continue }
    proof deals_in_turn(amount / quarter, count, left, sharers)
    meal.portion = first_share(left, sharers)
    left -= meal.portion
    sharers -= 1
  }
}

pub fn is_waiting(meal: Meal) -> Bool { meal.status is :waiting }

spec fn claimed_total(meals: [Meal]) -> Int {
  meals.sum(meal => if meal.status is :claimed(_) { meal.portion } else { 0 })
}
