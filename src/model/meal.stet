// One meal of one day, and the hours in which it can be served.
import time { TimeOfDay }
import server/store
import ../../share/plans { minute_of }
import ../../share/scoops { Portion, max_allowance, quarter }

// Who did something, and when.
pub data Stamp { user_id: Text, at: Moment }

// `portion` is what the meal had when it was claimed. It gets no more than that, and only gets less
// while treats leave no room for it.
pub data Claim { stamp: Stamp, portion: Portion }

// How much of a served meal the pet left, and who last wrote that down.
pub data Leftovers { amount: Portion, stamp: Stamp }

pub type Status = waiting | claimed(Claim) | fed(Stamp) | missed | skipped(Stamp)

pub type Gain = Int where -max_allowance <= it <= max_allowance and it % quarter == 0

pub data Meal {
  name: Text,  // No other meal of the day has the same.
  time: TimeOfDay,
  portion: Portion,
  status: Status = :waiting,

  // Its time had already gone when it was put on the day, so nobody is blamed for missing it. For
  // as long as it's missed, it's called "not recorded" instead.
  began_unrecorded: Bool = false,

  // If it was missed and then claimed late, recorded or skipped, this is what had been set aside
  // for it.
  missed_portion: Portion? = none,

  // The id of its mealtime, which stays the same however that row of the plan is edited. Meals that
  // earlier releases saved have none.
  row_id: Int? = none,

  // If it was fed without a claim, this is the portion that it had until that was recorded.
  unclaimed_portion: Portion? = none,

  // This tells that record from an earlier one that says the same. Meals that earlier releases
  // saved have none.
  record_id: Text? = none,

  leftovers: Leftovers? = none,

  // If it was skipped and then fed anyway, this is who had skipped it.
  earlier_skip: Stamp? = none,

  // The last two are kept for the limit after a miss (miss_limit.stet).

  // How much the day's skips had added to its usual share, when it was last waiting. This is below
  // zero if a skip was taken back after an earlier meal had gained by it.
  skip_gain: Gain = 0,

  // If it has had more than its usual share since the day's first miss, this is the most, which it
  // can go back up to. Until that miss, it's what the meal has now, if that's more than usual.
  peak: Portion = 0,
}

pub Meal is store.Row { began_unrecorded as "was_added_late" }

pub fn Meal.is_called(self, name: Str) -> Bool { @name.trim() == name.trim() }

pub fn Meal.shares_row(self, other: Meal) -> Bool {
  @row_id is not none and @row_id == other.row_id
}

pub fn Meal.is_to_come(self) -> Bool { @status is :waiting | :claimed(_) }

pub fn Meal.is_unrecorded(self) -> Bool { @status is :missed and @began_unrecorded }

pub fn Meal.was_recorded_later(self) -> Bool {
  @status is :fed(_) and @unclaimed_portion is not none
}

pub fn Meal.eaten(self) -> Int {
  if @status is :fed(_) { @portion - (@leftovers?.amount else 0) } else { 0 }
}

// Whether it puts the later meals under the limit after a miss (miss_limit.stet). Recording or
// skipping a missed meal doesn't end that.
pub fn Meal.counts_as_miss(self) -> Bool {
  @status is :missed
    or ((@was_recorded_later() or @status is :skipped(_)) and @missed_portion is not none)
}

// Who skipped it, even if it has since been recorded.
pub fn Meal.skipper(self) -> Stamp? {
  match @status {
    :skipped(stamp) => stamp
    :fed(_) => @earlier_skip
    :waiting | :claimed(_) | :missed => none
  }
}

// Whether its share went to the other meals, which it doesn't if it was missed first.
pub fn Meal.gave_up_share(self) -> Bool { @skipper() is not none and @missed_portion is none }

// Whether it's still as it was, apart from the share of a meal that's to come.
pub spec fn Meal.continues(self, was: Meal) -> Bool {
  self == match was.status {
    :waiting => Meal { ..was, portion: @portion, skip_gain: @skip_gain, peak: @peak }
    :claimed(_) => Meal { ..was, portion: @portion }
    else => was
  }
}

// Who has claimed or fed it.
pub fn Meal.feeder(self) -> Stamp? {
  match @status {
    :claimed(held) => held.stamp
    :fed(stamp) => stamp
    :waiting | :missed | :skipped(_) => none
  }
}

// Whether it has been claimed for so long that the claimer has probably forgotten it. Such a claim
// doesn't end by itself, since they may have filled the bowl.
pub fn Meal.is_stalled(self, now: Moment) -> Bool {
  @status is :claimed(held) and now >= held.stamp.at + 15m
}

// How early a meal can be claimed, and how late it can be before it's missed.
const leeway_minutes = 120

// The minute of the day from which a meal can be claimed. Meals that are close together share the
// time between them, so that two are never open at once.
pub fn opening_minute(meals: [Meal], index: Int) -> Int {
  minute = minute_of(meals[index].time)
  earliest = if index == 0 { 0 } else { (minute_of(meals[index - 1].time) + minute) / 2 }
  max(earliest, minute - leeway_minutes)
}

// The minute at which a meal that nobody has claimed is missed.
pub fn closing_minute(meals: [Meal], index: Int) -> Int {
  min(minute_of(meals[index].time) + leeway_minutes, last_call_minute(meals, index))
}

// The minute from which even a missed meal can't be served.
pub fn last_call_minute(meals: [Meal], index: Int) -> Int {
  if index + 1 < meals.size { opening_minute(meals, index + 1) } else { end_of_day }
}

pub const end_of_day = 24 * 60

// Whether they're in order of time, and at least an hour apart.
pub spec fn are_in_order(meals: [Meal]) -> Bool {
  every j in 0..meals.size {
    every i in 0..j { minute_of(meals[i].time) + 60 <= minute_of(meals[j].time) }
  }
}

// Whether each has its own name, and no row of the plan has two of them.
pub spec fn are_distinct(meals: [Meal]) -> Bool {
  every j in 0..meals.size {
    every i in 0..j {
      meals[i].name.trim() != meals[j].name.trim()
        and (meals[i].row_id is none or meals[i].row_id != meals[j].row_id)
    }
  }
}

pub proof fn hours_are_as_promised(meals: [Meal], index: Int) {
  require are_in_order(meals), 0 <= index < meals.size

  spec due = minute_of(meals[index].time)
  spec opens = opening_minute(meals, index)
  spec closes = closing_minute(meals, index)
  spec last_call = last_call_minute(meals, index)

  // A meal is open at its own time, and its hours are all on its own day.
  claim 0 <= opens <= due < closes <= last_call <= 24 * 60

  // Two meals are never open at once, even if the first is late.
  claim every later in index + 1..meals.size { last_call <= opening_minute(meals, later) }

  // It's open for two hours on either side, or half way to a meal that's under four hours off.
  claim opens
    == if index > 0 and due - minute_of(meals[index - 1].time) < 240 {
      (minute_of(meals[index - 1].time) + due) / 2
    } else {
      max(0, due - 120)
    }

  claim closes
    == if index + 1 < meals.size and minute_of(meals[index + 1].time) - due < 240 {
      (due + minute_of(meals[index + 1].time)) / 2
    } else {
      min(due + 120, 24 * 60)
    }

  // It can be served late until the next one opens.
  claim last_call == if index + 1 < meals.size { opening_minute(meals, index + 1) } else { 24 * 60 }
}
