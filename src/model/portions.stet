// Spreads what's left of a day's food over the meals that are still to come.
import ../../share/scoops { Amount, first_share, quarter }
import ./meal { Meal }

// What the meals that are still to come add up to.
pub fn promised(meals: [Meal]) -> Int {
  meals.sum(meal => if meal.is_to_come() { meal.portion } else { 0 })
}

// What earlier meals have used up. A missed meal's portion counts just as if it had been eaten,
// which is what keeps it out of the later ones.
pub fn spent(meals: [Meal]) -> Int {
  meals.sum(meal => if meal.status is :fed(_) | :missed { meal.portion } else { 0 })
}

// What the claimed meals were claimed with.
pub fn reserved(meals: [Meal]) -> Int {
  meals.sum(meal => if meal.status is :claimed(held) { held.portion } else { 0 })
}

// `budget` is the allowance less the treats.
pub fn spread(budget: Amount, edit meals: List<Meal>) {
  spec remainder = max(0, budget - spent(old meals))

  // The portions never add up to more than the remainder.
  claim promised(meals) <= remainder

  // Nothing changes but the portions of the meals that are still to come.
  claim meals.size == old meals.size and spent(meals) == spent(old meals)
  claim every i in 0..meals.size {
    meals[i] == Meal { ..old meals[i], portion: meals[i].portion }
      and (meals[i].is_to_come() or meals[i].portion == old meals[i].portion)
  }

  // The pet isn't short-changed: while a meal is waiting, less than a quarter scoop goes unused.
  claim if (old meals).any(is_waiting) { promised(meals) > remainder - quarter }

  left = keep_claims(max(0, budget - spent(meals)), edit meals)
  share_out(left, edit meals)
}

// Gives each claimed meal the portion that it was claimed with, or as much of that as there's room
// for. Returns what's left for the waiting meals.
fn keep_claims(remainder: Amount, edit meals: List<Meal>) -> Amount {
  var left: Amount = remainder
  for i, edit meal in meals {
    invariant left + claimed_total(meals[..i]) == remainder

    :claimed(held) = copy meal.status else continue
    meal.portion = min(held.portion, first_share(left, 1))
    left -= meal.portion
  }

  left
}

fn share_out(amount: Amount, edit meals: List<Meal>) {
  var left: Amount = amount, sharers = meals.count(is_waiting)
  for i, edit meal in meals {
    invariant sharers == meals[i..].count(is_waiting)
    invariant left + promised(meals[..i]) == amount + claimed_total((old meals)[..i])
    invariant sharers > 0 or left < quarter or not (old meals).any(is_waiting)

    if not is_waiting(meal) { continue }
    meal.portion = first_share(left, sharers)
    left -= meal.portion
    sharers -= 1
  }
}

fn is_waiting(meal: Meal) -> Bool { meal.status is :waiting }

spec fn claimed_total(meals: [Meal]) -> Int {
  meals.sum(meal => if meal.status is :claimed(_) { meal.portion } else { 0 })
}
