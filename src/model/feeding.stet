// Claiming a meal, confirming, recording or skipping it, and taking that back. Each of these takes
// a day that's up to date, and returns the day as it is afterwards.
import ../../share/scoops { max_allowance, quarter }
import ./day { Day, dues_cover_portions, mark_missed, portioned, total_worth }
import ./meal {
  Claim, Leftovers, Meal, Stamp, Status, closing_minute, last_call_minute, opening_minute,
}
import ./miss_limit
import ./portions { reserved, spent, spent_on }

pub type Refusal =
  | being_fed(Stamp)
  | already_fed(Stamp)
  | skipped(Stamp)
  | too_early
  | too_late
  | nothing_left
  | not_claimed
  | portion_changed(Int)
  | not_cut
  | not_served
  | not_skipped
  | hours_over
  | outside_range(least: Int, most: Int)

fn taken_refusal(meal: Meal) -> Refusal? {
  if meal.status is :claimed(held) { return :being_fed(held.stamp) }
  if meal.status is :fed(stamp) { return :already_fed(stamp) }
  none
}

// Why nobody can record this meal without a claim now, or none if anybody can.
pub fn record_refusal(day: Day, index: Int, minute: Int) -> Refusal? {
  if taken_refusal(day.meals[index]) is some(refusal) { return refusal }
  if minute < opening_minute(day.meals, index) { return :too_early }
  none
}

// Why nobody can claim this meal now, or none if anybody can.
pub fn claim_refusal(day: Day, index: Int, minute: Int) -> Refusal? {
  meal = day.meals[index]
  if meal.status is :skipped(stamp) { return :skipped(stamp) }
  if record_refusal(day, index, minute) is some(refusal) { return refusal }
  if minute >= last_call_minute(day.meals, index) { return :too_late }
  if meal.portion == 0 { return :nothing_left }
  if meal.status is :missed and room_for_late(day, index) < quarter { return :nothing_left }
  none
}

// A missed meal keeps its portion whatever treats follow, so there may no longer be food for it.
fn room_for_late(day: Day, index: Int) -> Int {
  others = spent(day.meals) - day.meals[index].portion + reserved(day.meals[..index])
  day.allowance - total_worth(day.treats) - others
}

pub fn claim_meal(day: Day, index: Int, minute: Int, stamp: Stamp) -> Day {
  require 0 <= index < day.meals.size
  spec wanted = day.meals[index]

  // A meal goes to whoever asks for it in its hours, unless someone has it, it's skipped or there's
  // no food for it.
  claim succeeds
    == (wanted.status is :waiting | :missed
      and wanted.portion > 0
      and (wanted.status is :waiting or room_for_late(day, index) >= quarter)
      and opening_minute(day.meals, index) <= minute < last_call_minute(day.meals, index))
  claim if succeeds {
    sets_status(day, result, index, :claimed(Claim { stamp, portion: wanted.portion }))
  }

  // There's food in a meal that has just been claimed, and a late one remembers what was set aside.
  claim if succeeds {
    result.is_shared_out() and 0 < result.meals[index].portion <= wanted.portion
  }

  claim if succeeds {
    result.meals[index].missed_portion
      == if wanted.status is :missed { some(wanted.portion) } else { wanted.missed_portion }
  }

  // A late meal is only refused for lack of food if the allowance can no longer cover it.
  claim if fails :nothing_left and wanted.portion > 0 {
    spent(day.meals) + reserved(day.meals) + day.treats.sum(it => it.worth)
      > day.allowance + wanted.portion - quarter
  }

  // Whoever loses a meal is told who has it, whatever else stands in their way.
  claim if wanted.status is :claimed(winner) { fails :being_fed(named) and named == winner.stamp }
  claim if wanted.status is :fed(winner) { fails :already_fed(named) and named == winner }
  claim if wanted.status is :skipped(owner) { fails :skipped(named) and named == owner }

  if claim_refusal(day, index, minute) is some(refusal) { fail refusal }
  var meals = copy day.meals
  edit meal = meals[index]
  if meal.status is :missed { meal.missed_portion = meal.portion }
  meal.status = :claimed(Claim { stamp, portion: meal.portion })
  claimed = portioned(day.allowance, meals, day.treats)
  proof portions.new_claim_has_food(
    day.allowance - total_worth(day.treats),
    day.meals,
    claimed.meals,
    index,
  )
  claimed
}

// `measured` is the portion that the feeder was shown.
pub fn confirm(day: Day, index: Int, measured: Int, stamp: Stamp) -> Day {
  require 0 <= index < day.meals.size
  spec served = day.meals[index]

  // Only its claimer confirms a meal, and what's recorded is what they measured.
  claim succeeds
    == (served.status is :claimed(theirs)
      and theirs.stamp.user_id == stamp.user_id
      and measured == served.portion
      and measured > 0)
  claim if succeeds {
    sets_status(day, result, index, :fed(stamp))
      and result.meals[index].portion == measured
      and result.meals[index].missed_portion == served.missed_portion
  }

  // Anyone else is told who has it.
  claim if served.status is :claimed(winner) and winner.stamp.user_id != stamp.user_id {
    fails :being_fed(named) and named == winner.stamp
  }

  claim if served.status is :fed(winner) { fails :already_fed(named) and named == winner }

  // It never takes the pet over its allowance.
  claim if succeeds {
    result.meals.sum(it => if it.status is :fed(_) { it.portion } else { 0 })
        + result.treats.sum(it => it.worth)
      <= day.allowance
  }

  meal = day.meals[index]
  _ = own_claim(meal, stamp.user_id)
  if meal.portion == 0 { fail Refusal.nothing_left }
  if meal.portion != measured { fail Refusal.portion_changed(meal.portion) }
  day.with_served(index, stamp)
}

// Confirms a meal that was in the bowl before it was cut. The pet has had it, so like a treat it's
// counted even if that's over the allowance.
pub fn record_more(day: Day, index: Int, served: Int, stamp: Stamp) -> Day {
  require 0 <= index < day.meals.size
  spec cut = day.meals[index]

  // Only its claimer can, in whole quarters, and for no more than it was claimed with.
  claim succeeds
    == (cut.status is :claimed(theirs)
      and theirs.stamp.user_id == stamp.user_id
      and served % quarter == 0
      and cut.portion < served <= theirs.portion)

  // What they served is what's counted, and the meals to come make room for it.
  claim if succeeds {
    sets_status(day, result, index, :fed(stamp))
      and result.meals[index].portion == served
      and result.meals[index].missed_portion == cut.missed_portion
      and result.is_shared_out()
  }

  // If that uses up the allowance, nobody is asked to serve any more.
  claim if succeeds
      and result.meals.any(it => it.status is :waiting | :claimed(_) and it.portion > 0) {
    result.meals.sum(it => it.portion) + result.treats.sum(it => it.worth) <= day.allowance
  }

  meal = day.meals[index]
  (least, most) = (meal.portion + quarter, own_claim(meal, stamp.user_id).portion)
  if most < least { fail Refusal.not_cut }
  check_quarters(served, least, most)
  var meals = with_status(day.meals, index, :fed(stamp))
  meals[index].portion = served
  portioned(day.allowance, meals, day.treats)
}

// Records a meal that was fed without a claim. `stamp` has the time at which it was fed.
pub fn record_unclaimed(
  day: Day,
  index: Int,
  minute: Int,
  served: Int,
  stamp: Stamp,
  record_id: Str,
) -> Day {
  require 0 <= index < day.meals.size
  spec was = day.meals[index]

  // Anyone can, once it has opened, unless someone has it. Then they're told who.
  claim succeeds
    == (was.feeder() is none
      and opening_minute(day.meals, index) <= minute
      and served % quarter == 0
      and quarter <= served <= 20 * scoops.scoop)
  claim if was.status is :claimed(winner) { fails :being_fed(named) and named == winner.stamp }
  claim if was.status is :fed(winner) { fails :already_fed(named) and named == winner }

  // What they served is what's counted, and the meal remembers how it stood.
  claim if succeeds {
    sets_status(day, result, index, :fed(stamp)) and result.is_shared_out()
  }

  claim if succeeds {
    result.meals[index].portion == served
      and result.meals[index].unclaimed_portion == was.portion
      and result.meals[index].record_id == record_id
      and result.meals[index].skipper() == was.skipper()
      and result.meals[index].missed_portion == match was.status {
        :missed => some(was.portion)
        :skipped(_) => was.missed_portion
        else => none
      }
  }

  // Recording a missed meal at up to its portion cuts no other.
  claim if succeeds and was.status is :missed and served <= was.portion {
    cuts_no_meal(day, result)
  }

  // However little it was, there's no more for the rest of the day than there was before.
  claim if succeeds { result.totals().left <= day.totals().left }

  if record_refusal(day, index, minute) is some(refusal) { fail refusal }
  check_quarters(served, quarter, max_allowance)
  var meals = copy day.meals
  edit meal = meals[index]
  if meal.status is not :skipped(_) {
    meal.missed_portion = if meal.status is :missed { meal.portion } else { none }
  }

  meal.earlier_skip = meal.skipper()
  meal.unclaimed_portion = meal.portion
  meal.record_id = record_id
  meal.portion = served
  meal.status = :fed(stamp)
  prove spent(meals) >= spent(day.meals)
  spec unportioned = meals
  recorded = portioned(day.allowance, meals, day.treats)
  proof portions.same_totals(unportioned, recorded.meals)
  proof if was.status is :missed and served <= was.portion {
    dues_cover_portions(day, recorded.meals)
  }

  recorded
}

// Notes how much of a served meal the pet left. If `amount` is none, this removes the note.
pub fn note_leftovers(day: Day, index: Int, amount: Int?, stamp: Stamp) -> Day {
  require 0 <= index < day.meals.size
  spec was = day.meals[index]

  claim succeeds
    == (was.status is :fed(_)
      and if amount is some(asked) { asked % quarter == 0 and quarter <= asked <= was.portion })
  claim if succeeds {
    match result.meals[index].leftovers {
      some(note) => amount == note.amount and note.stamp == stamp
      none => amount is none
    }
  }

  // Only the note changes, and not any portion or what's left today.
  claim if succeeds {
    result.allowance == day.allowance
      and result.treats == day.treats
      and result.meals.size == day.meals.size
      and every i, it in result.meals {
        it == if i == index { Meal { ..was, leftovers: it.leftovers } } else { day.meals[i] }
      }
  }

  claim if succeeds { result.totals().left == day.totals().left }

  meal = day.meals[index]
  if meal.status is not :fed(_) { fail Refusal.not_served }
  left = amount else return day.with_leftovers(index, none)
  check_quarters(left, quarter, meal.portion)
  day.with_leftovers(index, Leftovers { amount: left, stamp })
}

fn check_quarters(amount: Int, least: Int, most: Int) {
  if amount < least or amount > most or amount % quarter != 0 {
    fail Refusal.outside_range(least, most)
  }
}

fn own_claim(meal: Meal, user_id: Str) -> Claim {
  if meal.status is :fed(earlier) { fail Refusal.already_fed(earlier) }
  if meal.status is :skipped(owner) { fail Refusal.skipped(owner) }
  :claimed(held) = meal.status else fail Refusal.not_claimed
  if held.stamp.user_id != user_id { fail Refusal.being_fed(held.stamp) }
  held
}

// Takes back a claim or a serving. A meal whose time has gone is missed before any portion is
// worked out, so that its food doesn't go to the later ones.
pub fn reopen(day: Day, index: Int, minute: Int) -> Day {
  require 0 <= index < day.meals.size
  spec was = day.meals[index]
  spec is_late = was.missed_portion is not none or minute >= closing_minute(day.meals, index)

  // The meal is free again, unless it had been skipped. If it's late, all of its food is set aside.
  claim result.meals.size == day.meals.size
  claim result.meals[index].continues(Meal {
    ..was,
    status: match was.skipper() {
      some(owner) => :skipped(owner)
      none => if is_late { :missed } else { :waiting }
    },
    portion: was.missed_portion else (was.unclaimed_portion else was.portion),
    missed_portion: if was.skipper() is none { none } else { was.missed_portion },
    unclaimed_portion: none,
    record_id: none,
    leftovers: none,
    earlier_skip: none,
  })

  // Nobody else loses a meal or a treat.
  claim result.allowance == day.allowance and result.treats == day.treats and result.is_shared_out()
  claim every i in 0..day.meals.size {
    if i != index
        and (day.meals[i].status is not :waiting or minute < closing_minute(day.meals, i)) {
      result.meals[i].continues(day.meals[i])
    }
  }

  meal = day.meals[index]
  var meals = copy day.meals
  meals[index] = Meal {
    ..meal,
    status: if meal.missed_portion is none { :waiting } else { :missed },
    portion: meal.missed_portion else (meal.unclaimed_portion else meal.portion),
    missed_portion: none,
    unclaimed_portion: none,
    record_id: none,
    leftovers: none,
    earlier_skip: none,
  }

  if meal.skipper() is some(owner) {
    meals[index].status = :skipped(owner)
    meals[index].missed_portion = meal.missed_portion
  }

  portioned(day.allowance, mark_missed(meals, minute), day.treats)
}

// Why no owner can skip this meal, or none if any can.
pub fn skip_refusal(meal: Meal) -> Refusal? {
  if meal.status is :skipped(stamp) { :skipped(stamp) } else { taken_refusal(meal) }
}

pub fn skip_meal(day: Day, index: Int, stamp: Stamp) -> Day {
  require 0 <= index < day.meals.size
  spec was = day.meals[index]

  // It's never skipped over a claim or a serving, and whoever tries is told who has it.
  claim succeeds == (was.status is :waiting | :missed)
  claim if was.status is :claimed(winner) { fails :being_fed(named) and named == winner.stamp }
  claim if was.status is :fed(winner) { fails :already_fed(named) and named == winner }

  // It takes no share, though what was set aside for a missed meal stays so.
  claim if succeeds {
    sets_status(day, result, index, :skipped(stamp))
      and result.is_shared_out()
      and result.meals[index].portion == (if was.status is :missed { was.portion } else { 0 })
      and result.meals[index].counts_as_miss() == (was.status is :missed)
  }

  claim if succeeds { result.totals() == day.totals() }
  claim if succeeds and was.status is :missed { cuts_no_meal(day, result) }

  if skip_refusal(day.meals[index]) is some(refusal) { fail refusal }
  var meals = copy day.meals
  edit meal = meals[index]
  meal.missed_portion = if meal.status is :missed { meal.portion } else { none }
  meal.portion = meal.missed_portion else 0
  meal.status = :skipped(stamp)
  skipped = portioned(day.allowance, meals, day.treats)
  prove every i in 0..day.meals.size {
    skipped.meals[i].eaten() == day.meals[i].eaten()
      and spent_on(skipped.meals[i]) == spent_on(day.meals[i])
  }

  prove spent(skipped.meals) == spent(day.meals)
  proof if was.status is :missed { dues_cover_portions(day, skipped.meals) }
  skipped
}

// Why no owner can take back a skip of this meal now, or none if any can.
pub fn unskip_refusal(day: Day, index: Int, minute: Int) -> Refusal? {
  meal = day.meals[index]
  if meal.status is not :skipped(_) { return taken_refusal(meal) else :not_skipped }
  if minute >= closing_minute(day.meals, index) { return :hours_over }
  none
}

// Takes back a skip. A meal that had been missed can only be in its hours if the clock was moved
// back, and it's missed again.
pub fn unskip_meal(day: Day, index: Int, minute: Int) -> Day {
  require 0 <= index < day.meals.size
  spec was = day.meals[index]

  claim succeeds == (was.status is :skipped(_) and minute < closing_minute(day.meals, index))
  claim if succeeds {
    sets_status(day, result, index, if was.missed_portion is none { :waiting } else { :missed })
      and result.is_shared_out()
      and (was.missed_portion is none or result.meals[index].portion == was.portion)
  }

  claim if succeeds { result.totals().meals == day.totals().meals }

  if unskip_refusal(day, index, minute) is some(refusal) { fail refusal }
  var meals = copy day.meals
  if meals[index].missed_portion is none { meals = miss_limit.before_unskip(meals) }
  edit meal = meals[index]
  meal.status = if meal.missed_portion is none { :waiting } else { :missed }
  meal.missed_portion = none
  restored = portioned(day.allowance, meals, day.treats)
  prove every i in 0..day.meals.size { restored.meals[i].eaten() == day.meals[i].eaten() }
  restored
}

fn with_status(take meals: List<Meal>, index: Int, take status: Status) -> List<Meal> {
  meals[index].status = status
  meals
}

// No waiting meal is cut.
spec fn cuts_no_meal(before: Day, after: Day) -> Bool {
  after.meals.size == before.meals.size and every i, was in before.meals {
    if was.status is :waiting { after.meals[i].portion >= was.portion }
  }
}

// One meal has a new status, and nothing else has changed but the portions to come.
spec fn sets_status(before: Day, after: Day, index: Int, status: Status) -> Bool {
  after.allowance == before.allowance
    and after.treats == before.treats
    and after.meals.size == before.meals.size
    and every i in 0..after.meals.size {
      (was, meal) = (before.meals[i], after.meals[i])
      if i == index {
        meal.status == status and meal.name == was.name and meal.time == was.time
      } else {
        meal.continues(was)
      }
    }
}
