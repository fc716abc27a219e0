// Spreads what's left of a day's food over the meals that are still to come.
import ../../share/scoops {
  Amount, Portion, deals_in_turn, even_part, first_share, last_shares, nth_share, quarter, undealt,
}
import ./meal { Gain, Meal }

part lemmas/portions

// What the meals that are still to come add up to.
pub fn promised(meals: [Meal]) -> Int {
  meals.sum(meal => if meal.is_to_come() { meal.portion } else { 0 })
}

// What earlier meals have used up. A missed meal's portion counts just as if it had been eaten,
// which is what keeps it out of the later ones. So does the rest of a portion, if less was
// recorded. A skipped meal only has a portion if it had been missed.
pub fn spent(meals: [Meal]) -> Int { meals.sum(meal => spent_on(meal)) }

pub fn spent_on(meal: Meal) -> Int {
  match meal.status {
    :fed(_) => max(meal.portion, meal.unclaimed_portion else 0)
    :missed | :skipped(_) => meal.portion
    :waiting | :claimed(_) => 0
  }
}

// What's set aside because meals that were fed without a claim got less than their portions.
pub spec fn shortfall(meals: [Meal]) -> Int {
  meals.sum(meal => match (meal.status, meal.unclaimed_portion) {
    (:fed(_), some(offered)) => max(0, offered - meal.portion)
    else => 0
  })
}

// What the claimed meals were claimed with.
pub fn reserved(meals: [Meal]) -> Int {
  meals.sum(meal => if meal.status is :claimed(held) { held.portion } else { 0 })
}

// `budget` is the allowance less the treats.
pub fn spread(budget: Amount, edit meals: List<Meal>) {
  spec remainder = max(0, budget - spent(old meals))

  // The portions never add up to more than the remainder.
  claim promised(meals) <= remainder

  // Nothing changes but the portions of the meals that are still to come.
  claim meals.size == old meals.size and spent(meals) == spent(old meals)
  claim every i in 0..meals.size {
    meals[i] == Meal { ..old meals[i], portion: meals[i].portion }
      and (meals[i].is_to_come() or meals[i].portion == old meals[i].portion)
  }

  // The pet isn't short-changed: while a meal is waiting, less than a quarter scoop goes unused.
  claim if (old meals).any(is_waiting) { promised(meals) > remainder - quarter }

  // The waiting meals share evenly, and each meal gets just what's due to it.
  claim are_even(meals)
  claim claims_come_first(meals)
  claim every i in 0..meals.size { meals[i].portion == due(budget, meals, i) }

  left = keep_claims(max(0, budget - spent(meals)), edit meals)
  share_out(left, edit meals)
}

// No two waiting meals differ by more than a quarter scoop, and the earlier is never the smaller.
pub spec fn are_even(meals: [Meal]) -> Bool {
  every j in 0..meals.size {
    every i in 0..j {
      if meals[i].status is :waiting and meals[j].status is :waiting {
        0 <= meals[i].portion - meals[j].portion <= quarter
      }
    }
  }
}

// A claimed meal never grows past what it was claimed with, and only shrinks once the waiting ones
// have nothing left to give.
pub spec fn claims_come_first(meals: [Meal]) -> Bool {
  every meal in meals {
    if meal.status is :claimed(held) and meal.portion != held.portion {
      meal.portion < held.portion and every other in meals {
        if other.status is :waiting { other.portion == 0 }
      }
    }
  }
}

// What one meal should get. The claimed meals come first, in order, and the waiting ones share the
// rest.
pub spec fn due(budget: Int, meals: [Meal], index: Int) -> Int {
  require 0 <= index < meals.size

  (remainder, earlier) = (budget - spent(meals), meals[..index])
  match meals[index].status {
    :fed(_) | :missed | :skipped(_) => meals[index].portion
    :claimed(held) => min(held.portion, max(0, remainder - reserved(earlier)) / quarter * quarter)
    :waiting => even_part(
      max(0, remainder - reserved(meals)) / quarter,
      meals.count(is_waiting),
      earlier.count(is_waiting),
    ) * quarter
  }
}

// What a waiting meal gets on a day without treats, taking the waiting meals to be the day's last.
pub spec fn usual_share(allowance: Portion, meals: [Meal], index: Int) -> Int {
  require 0 <= index < meals.size

  quarters = usual_left(allowance, meals) / quarter
  even_part(quarters, meals.count(is_waiting), meals[..index].count(is_waiting)) * quarter
}

// What the waiting meals get between them on such a day. That's their own shares and the skipped
// meals', less as much of those as has already gone.
pub spec fn usual_left(allowance: Int, meals: [Meal]) -> Int {
  shares = undealt(allowance / quarter, meals.size, meals.size - meals.count(has_share_left))
  max(0, min(allowance, shares * quarter - meals.sum(taken_from_skips)))
}

fn usual_portion(allowance: Portion, meals: [Meal], index: Int) -> Portion {
  proved require 0 <= index < meals.size and is_waiting(meals[index])
  claim result == usual_share(allowance, meals, index)

  (sharers, ahead) = (meals.count(is_waiting), meals[..index].count(is_waiting))
  nth_share(usual_total(allowance, meals), sharers, ahead)
}

fn usual_total(allowance: Portion, meals: [Meal]) -> Amount {
  require meals.size >= 1
  claim result == usual_left(allowance, meals)

  gone = meals.sum(taken_from_skips)
  (last_shares(allowance, meals.size, meals.count(has_share_left)) - gone).clamp(0, allowance)
}

// No meal is skipped, and none has taken a gain from a skip.
pub spec fn has_no_skips(meals: [Meal]) -> Bool {
  every meal in meals {
    not meal.gave_up_share() and (is_waiting(meal) or meal.skip_gain == 0)
  }
}

// What skips add to a waiting meal's usual share.
pub spec fn gain(allowance: Portion, meals: [Meal], index: Int) -> Int {
  require 0 <= index < meals.size

  place = meals.size - meals.count(has_share_left) + meals[..index].count(is_waiting)
  usual_share(allowance, meals, index) - even_part(allowance / quarter, meals.size, place) * quarter
}

fn has_share_left(meal: Meal) -> Bool { is_waiting(meal) or meal.gave_up_share() }

fn taken_from_skips(meal: Meal) -> Gain {
  if is_waiting(meal) { 0 } else if meal.gave_up_share() { meal.portion } else { meal.skip_gain }
}

// Each waiting meal is told its gain now, so that it takes that along once it's claimed or missed.
// Otherwise the later meals would be allowed the whole of a skipped meal's share.
pub fn note_gains(allowance: Portion, edit meals: List<Meal>) {
  claim meals.size == old meals.size
  claim every i, was in old meals {
    meals[i] == if is_waiting(was) { Meal { ..was, skip_gain: meals[i].skip_gain } } else { was }
  }

  claim every i, was in old meals {
    if is_waiting(was) { meals[i].skip_gain == gain(allowance, old meals, i) }
  }

  if meals.is_empty() { return }
  (count, sharers) = (meals.size, meals.count(is_waiting))
  (total, first) = (usual_total(allowance, meals), count - meals.count(has_share_left))
  var ahead = 0
  for i, edit meal in meals {
    invariant ahead == (old meals)[..i].count(is_waiting)

    if not is_waiting(meal) { continue }
    meal.skip_gain = nth_share(total, sharers, ahead) - nth_share(allowance, count, first + ahead)
    ahead += 1
  }
}

pub fn has_miss(meals: [Meal]) -> Bool { meals.any(meal => meal.counts_as_miss()) }

// A meal can be missed while it's small, and the treat that shrank it then be taken back. So that
// the later meals don't make up for it even then, none is raised above this.
pub fn limit_after_miss(allowance: Portion, meals: [Meal], index: Int) -> Portion {
  proved require 0 <= index < meals.size and is_waiting(meals[index])

  // It allows the meal's usual share and what it has had, and no more than some meal has had.
  spec usual = usual_share(allowance, meals, index)
  claim result >= usual and result >= meals[index].portion and result >= meals[index].peak
  claim result == usual
    or meals.any(meal => meal.status is :waiting and result <= max(meal.portion, meal.peak))

  max(usual_portion(allowance, meals, index), level(meals, index))
}

// The least that a waiting meal has to be allowed, if they're all to stay even and none is to lose
// what it has had.
fn level(meals: [Meal], index: Int) -> Portion {
  claim every i, meal in meals { asks_of(meal, i, index) <= result }
  claim result == 0 or any i in 0..meals.size { asks_of(meals[i], i, index) == result }

  var most: Portion = 0
  for i, meal in meals { most = max(most, asks_of(meal, i, index)) }

  most
}

// What the meal at `place` needs the one at `index` to be allowed. Odd quarters go to the earlier
// meals, so a later one may have a quarter less.
fn asks_of(meal: Meal, place: Int, index: Int) -> Int {
  if not is_waiting(meal) { return 0 }
  max(meal.portion, meal.peak) - if place < index { quarter } else { 0 }
}

// Holds each waiting meal to its limit. `before` is these meals before the food was spread.
pub fn hold_back(allowance: Portion, before: [Meal], edit meals: List<Meal>) {
  proved require before.size == meals.size
  claim meals.size == old meals.size
  claim every i, was in old meals {
    meals[i]
      == if is_waiting(before[i]) {
        Meal { ..was, portion: min(was.portion, limit_after_miss(allowance, before, i)) }
      } else {
        was
      }
  }

  for i, edit meal in meals {
    if not is_waiting(before[i]) { continue }
    meal.portion = min(meal.portion, limit_after_miss(allowance, before, i))
  }
}

// Has each waiting meal remember its portion, if that's more than its usual share.
pub fn with_peaks(allowance: Portion, meals: [Meal]) -> List<Meal> {
  claim result.size == meals.size
  claim every i, was in meals {
    result[i]
      == if is_waiting(was) { Meal { ..was, peak: peak_of(allowance, meals, i) } } else { was }
  }

  var noted = List<Meal>()
  for i, meal in meals {
    peak = if is_waiting(meal) { peak_of(allowance, meals, i) } else { meal.peak }
    noted.push(Meal { ..meal, peak })
  }

  noted
}

pub fn peak_of(allowance: Portion, meals: [Meal], index: Int) -> Portion {
  proved require 0 <= index < meals.size and is_waiting(meals[index])

  meal = meals[index]
  earlier = if has_miss(meals) { meal.peak } else { 0 }
  is_above_usual = meal.portion > usual_portion(allowance, meals, index)
  if is_above_usual { max(earlier, meal.portion) } else { earlier }
}

// Gives each claimed meal the portion that it was claimed with, or as much of that as there's room
// for. Returns what's left for the waiting meals.
fn keep_claims(remainder: Amount, edit meals: List<Meal>) -> Amount {
  claim meals.size == old meals.size and spent(meals) == spent(old meals)
  claim result + claimed_total(meals) == remainder
  claim result / quarter == max(0, remainder - reserved(old meals)) / quarter
  claim every i in 0..meals.size {
    meals[i] == Meal { ..old meals[i], portion: meals[i].portion }
      and meals[i].portion == match old meals[i].status {
        :claimed(held) =>
          min(held.portion, max(0, remainder - reserved((old meals)[..i])) / quarter * quarter)
        else => old meals[i].portion
      }
  }

  var left: Amount = remainder
  for i, edit meal in meals {
    invariant left + claimed_total(meals[..i]) == remainder
    invariant left / quarter == max(0, remainder - reserved((old meals)[..i])) / quarter

    :claimed(held) = copy meal.status else continue
    meal.portion = min(held.portion, first_share(left, 1))
    left -= meal.portion
  }

  left
}

fn share_out(amount: Amount, edit meals: List<Meal>) {
  spec count = (old meals).count(is_waiting)
  claim meals.size == old meals.size
  claim every i in 0..meals.size {
    meals[i] == Meal { ..old meals[i], portion: meals[i].portion }
      and meals[i].portion == match old meals[i].status {
        :waiting => even_part(amount / quarter, count, (old meals)[..i].count(is_waiting)) * quarter
        else => old meals[i].portion
      }
  }

  var left: Amount = amount, sharers = meals.count(is_waiting)
  for i, edit meal in meals {
    invariant sharers == meals[i..].count(is_waiting)
    invariant left + promised(meals[..i]) == amount + claimed_total((old meals)[..i])
    invariant sharers > 0 or left < quarter or not (old meals).any(is_waiting)
    invariant sharers == count - (old meals)[..i].count(is_waiting)
    invariant sharers == 0 or left / quarter == undealt(amount / quarter, count, count - sharers)

    if not is_waiting(meal) { continue }
    proof deals_in_turn(amount / quarter, count, left, sharers)
    meal.portion = first_share(left, sharers)
    left -= meal.portion
    sharers -= 1
  }
}

pub fn is_waiting(meal: Meal) -> Bool { meal.status is :waiting }

spec fn claimed_total(meals: [Meal]) -> Int {
  meals.sum(meal => if meal.status is :claimed(_) { meal.portion } else { 0 })
}
