// The limit after a miss, which keeps the later meals from making up for a missed one.
//
// Setting the missed meal's portion aside isn't enough. It may have been missed while a treat had
// made it small, and taking that treat back would then hand its food to the later meals. So while
// the day has a miss, a waiting meal is only raised as far as the larger of these:
// - its usual share, which is what it would get on a day with the same skips and no treats;
// - what it has, or has had since the miss (its `peak`), so that the limit itself cuts nothing.
import ../../share/plans { Allowance }
import ../../share/scoops { Amount, Portion, even_part, last_shares, nth_share, quarter, undealt }
import ./meal { Gain, Meal }
import ./portions { are_even, claims_come_first, due, is_waiting, promised, reserved, spent }

part lemmas/miss_limit

// Gives the meals to come their portions, and has the waiting ones remember what the limit will
// need next time. `treats` is what the day's treats count for.
pub fn spread_within_limit(
  allowance: Allowance,
  treats: Int,
  take meals: List<Meal>,
) -> List<Meal> {
  proved require treats >= 0
  claim result.size == old meals.size and every i, was in old meals { result[i].continues(was) }
  claim follows(allowance, treats, old meals, result) and is_shared_out(allowance, treats, result)
  claim promised(result) <= max(0, allowance - treats - spent(result))
  claim are_even(result) and claims_come_first(result)

  spec before = meals
  give_portions(allowance, treats, edit meals)
  spec given = meals
  note_gains(allowance, edit meals)
  settled = with_peaks(allowance, meals)

  prove every i in 0..before.size { settled[i].continues(before[i]) }
  proof same_usual_shares(allowance, given, settled)
  proof same_usual_shares(allowance, before, meals)
  proof same_usual_shares(allowance, before, settled)
  proof portions.same_totals(given, settled)
  proof portions.same_dues(allowance - treats, before, settled)
  proof portions.promises_no_more(given, settled)
  proof if has_miss(before) { limits_stay(allowance, before, settled) }
  prove every i in 0..before.size {
    settled[i].portion == fair_portion(allowance, treats, settled, i)
  }

  settled
}

fn give_portions(allowance: Allowance, treats: Int, edit meals: List<Meal>) {
  proved require treats >= 0
  claim meals.size == old meals.size
  claim every i, was in old meals {
    meals[i] == Meal { ..was, portion: meals[i].portion }
      and meals[i].portion == fair_portion(allowance, treats, old meals, i)
  }

  claim promised(meals) <= max(0, allowance - treats - spent(meals))
  claim are_even(meals) and claims_come_first(meals)

  before = copy meals
  portions.spread(max(0, allowance - treats), edit meals)
  proof portions.same_dues(max(0, allowance - treats), before, meals)
  proof portions.debt_is_as_nothing(allowance - treats, before)
  if not has_miss(before) { return }

  spec unlimited = meals
  hold_back(allowance, before, edit meals)
  proof portions.same_totals(unlimited, meals)
  proof portions.promises_no_more(unlimited, meals)
  proof limits_are_even(allowance, before)
}

// ## The limit

pub fn has_miss(meals: [Meal]) -> Bool { meals.any(meal => meal.counts_as_miss()) }

// After a miss, a waiting meal isn't raised above this.
fn limit_after_miss(allowance: Portion, meals: [Meal], index: Int) -> Portion {
  proved require 0 <= index < meals.size and is_waiting(meals[index])

  // It allows the meal's usual share and what it has had, and no more than some meal has had.
  spec usual = usual_share(allowance, meals, index)
  claim result >= usual and result >= meals[index].portion and result >= meals[index].peak
  claim result == usual
    or meals.any(meal => meal.status is :waiting and result <= max(meal.portion, meal.peak))

  max(usual_portion(allowance, meals, index), least_to_keep_all(meals, index))
}

// The least that the meal at `index` has to be allowed, if the waiting meals are to stay even and
// all keep what they've had.
fn least_to_keep_all(meals: [Meal], index: Int) -> Portion {
  claim every i, meal in meals { least_to_keep(meal, i, index) <= result }
  claim result == 0 or any i in 0..meals.size { least_to_keep(meals[i], i, index) == result }

  var most: Portion = 0
  for i, meal in meals { most = max(most, least_to_keep(meal, i, index)) }

  most
}

// The same, for just the meal at `place` to keep what it has had. Odd quarters go to the earlier
// meals, so a later one may have a quarter less.
fn least_to_keep(meal: Meal, place: Int, index: Int) -> Int {
  if not is_waiting(meal) { return 0 }
  max(meal.portion, meal.peak) - if place < index { quarter } else { 0 }
}

// Holds each waiting meal to its limit. `before` is these meals before the food was spread.
fn hold_back(allowance: Portion, before: [Meal], edit meals: List<Meal>) {
  proved require before.size == meals.size
  claim meals.size == old meals.size
  claim every i, was in old meals {
    meals[i]
      == if is_waiting(before[i]) {
        Meal { ..was, portion: min(was.portion, limit_after_miss(allowance, before, i)) }
      } else {
        was
      }
  }

  for i, edit meal in meals {
    if not is_waiting(before[i]) { continue }
    meal.portion = min(meal.portion, limit_after_miss(allowance, before, i))
  }
}

// ## What the meals have had
// The limit goes by the waiting meals' portions and peaks. Most changes to a day pass those on as
// they stand, and these three are the exceptions.

// A day that an earlier release saved has no peaks yet, and its meals need them to get back what
// the treat takes.
pub fn before_treat(allowance: Portion, meals: [Meal]) -> List<Meal> {
  with_peaks(allowance, meals)
}

// The waiting meals give back what the skip gave them. Otherwise skipping a meal and taking that
// back would be a way to make up for the miss.
pub fn before_unskip(take meals: List<Meal>) -> List<Meal> {
  claim result.size == old meals.size and every i, was in old meals { result[i].continues(was) }

  for edit meal in meals {
    if is_waiting(meal) { meal.portion = 0 }
  }

  meals
}

// A new plan's waiting meals are made afresh, so each is given the portion that its row had among
// the `earlier` meals, or nothing if it's new. A peak doesn't count under another allowance.
pub fn before_new_plan(meals: [Meal], earlier: [Meal], is_same_allowance: Bool) -> List<Meal> {
  claim result.size == meals.size and every i in 0..meals.size { result[i].continues(meals[i]) }

  meals.map(meal => {
    if not is_waiting(meal) { return copy meal }
    was = earlier.first_where(it => is_waiting(it) and it.shares_row(meal))
    peak = if is_same_allowance { was?.peak else 0 } else { 0 }
    Meal { ..meal, portion: was?.portion else 0, peak }
  })
}

// Has each waiting meal remember its portion, if that's more than its usual share.
fn with_peaks(allowance: Portion, meals: [Meal]) -> List<Meal> {
  claim result.size == meals.size
  claim every i, was in meals {
    result[i]
      == if is_waiting(was) { Meal { ..was, peak: peak_of(allowance, meals, i) } } else { was }
  }

  var noted = List<Meal>()
  for i, meal in meals {
    peak = if is_waiting(meal) { peak_of(allowance, meals, i) } else { meal.peak }
    noted.push(Meal { ..meal, peak })
  }

  noted
}

fn peak_of(allowance: Portion, meals: [Meal], index: Int) -> Portion {
  proved require 0 <= index < meals.size and is_waiting(meals[index])

  meal = meals[index]
  earlier = if has_miss(meals) { meal.peak } else { 0 }
  is_above_usual = meal.portion > usual_portion(allowance, meals, index)
  if is_above_usual { max(earlier, meal.portion) } else { earlier }
}

// ## Usual shares

// What a waiting meal gets on a day without treats, taking the waiting meals to be the day's last.
pub spec fn usual_share(allowance: Portion, meals: [Meal], index: Int) -> Int {
  require 0 <= index < meals.size

  quarters = usual_left(allowance, meals) / quarter
  even_part(quarters, meals.count(is_waiting), meals[..index].count(is_waiting)) * quarter
}

// What the waiting meals get between them on such a day. That's their own shares and the skipped
// meals', less as much of those as has already gone.
pub spec fn usual_left(allowance: Int, meals: [Meal]) -> Int {
  shares = undealt(allowance / quarter, meals.size, meals.size - meals.count(has_share_left))
  max(0, min(allowance, shares * quarter - meals.sum(taken_from_skips)))
}

fn usual_portion(allowance: Portion, meals: [Meal], index: Int) -> Portion {
  proved require 0 <= index < meals.size and is_waiting(meals[index])
  claim result == usual_share(allowance, meals, index)

  (sharers, ahead) = (meals.count(is_waiting), meals[..index].count(is_waiting))
  nth_share(usual_total(allowance, meals), sharers, ahead)
}

fn usual_total(allowance: Portion, meals: [Meal]) -> Amount {
  require meals.size >= 1
  claim result == usual_left(allowance, meals)

  gone = meals.sum(taken_from_skips)
  (last_shares(allowance, meals.size, meals.count(has_share_left)) - gone).clamp(0, allowance)
}

// No meal is skipped, and none has taken a gain from a skip.
pub spec fn has_no_skips(meals: [Meal]) -> Bool {
  every meal in meals {
    not meal.gave_up_share() and (is_waiting(meal) or meal.skip_gain == 0)
  }
}

// What skips add to a waiting meal's usual share.
pub spec fn gain(allowance: Portion, meals: [Meal], index: Int) -> Int {
  require 0 <= index < meals.size

  place = meals.size - meals.count(has_share_left) + meals[..index].count(is_waiting)
  usual_share(allowance, meals, index) - even_part(allowance / quarter, meals.size, place) * quarter
}

fn has_share_left(meal: Meal) -> Bool { is_waiting(meal) or meal.gave_up_share() }

fn taken_from_skips(meal: Meal) -> Gain {
  if is_waiting(meal) { 0 } else if meal.gave_up_share() { meal.portion } else { meal.skip_gain }
}

// Each waiting meal is told its gain now, so that it takes that along once it's claimed or missed.
// Otherwise the later meals would be allowed the whole of a skipped meal's share.
fn note_gains(allowance: Portion, edit meals: List<Meal>) {
  claim meals.size == old meals.size
  claim every i, was in old meals {
    meals[i] == if is_waiting(was) { Meal { ..was, skip_gain: meals[i].skip_gain } } else { was }
  }

  claim every i, was in old meals {
    if is_waiting(was) { meals[i].skip_gain == gain(allowance, old meals, i) }
  }

  if meals.is_empty() { return }
  (count, sharers) = (meals.size, meals.count(is_waiting))
  (total, first) = (usual_total(allowance, meals), count - meals.count(has_share_left))
  var ahead = 0
  for i, edit meal in meals {
    invariant ahead == (old meals)[..i].count(is_waiting)

    if not is_waiting(meal) { continue }
    meal.skip_gain = nth_share(total, sharers, ahead) - nth_share(allowance, count, first + ahead)
    ahead += 1
  }
}

// ## What the claims call fair

// What's due to a meal once the treats are counted, within the limit that follows a miss.
pub spec fn fair_portion(allowance: Allowance, treats: Int, meals: [Meal], index: Int) -> Int {
  require 0 <= index < meals.size

  portion = due(allowance - treats, meals, index)
  is_limited = meals[index].status is :waiting and has_miss(meals)
  if is_limited { min(portion, limit_after_miss(allowance, meals, index)) } else { portion }
}

// The portions `after` are the fair ones for the meals `before`. A peak is only ever a portion that
// its meal has had, and lasts while there's a miss.
pub spec fn follows(allowance: Allowance, treats: Int, before: [Meal], after: [Meal]) -> Bool {
  after.size == before.size and every i, was in before {
    meal = after[i]
    meal.portion == fair_portion(allowance, treats, before, i)
      and if was.status is :waiting {
        meal.peak == max(
          if has_miss(before) { was.peak } else { 0 },
          if meal.portion > usual_share(allowance, before, i) { meal.portion } else { 0 },
        )
      }
  }
}

// Every meal has its fair portion, so spreading the food again would change nothing.
pub spec fn is_shared_out(allowance: Allowance, treats: Int, meals: [Meal]) -> Bool {
  every i in 0..meals.size {
    meals[i].portion == fair_portion(allowance, treats, meals, i)
      and if meals[i].status is :waiting {
        meals[i].skip_gain == gain(allowance, meals, i)
          and meals[i].peak == peak_of(allowance, meals, i)
      }
  }
}
