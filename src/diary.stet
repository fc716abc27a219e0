// A pet's day as the page shows it, with names in place of ids and times on the household's clock.
import time { Date, TimeOfDay }
import ../share/days { Found }
import ../share/plans { minute_of }
import ../share/scoops { quarter }
import ./access { Viewer }
import ./account
import ./model/day { Day, Totals }
import ./model/feeding
import ./model/household
import ./model/meal { Meal, Stamp, opening_minute }
import ./model/portions { shortfall }
import ./state { State }

// Who did something, and when.
pub data Deed { name: Text, is_you: Bool, time: TimeOfDay }

// `at` tells it from a later claim that looks the same.
pub data ShownClaim { by: Deed, at: Moment }

// How much the pet left, and who says so.
pub data Note { amount: Int, written: Deed }

// What was served. Whoever notes its leftovers is going by all of this.
pub data Bowl { served: Deed, portion: Int, note: Note? }

// `at` and `record_id` tell it from a later serving that looks the same.
pub data Serving { bowl: Bowl, at: Moment, record_id: Text? }

// Whoever takes back a claim or a serving is going by all of this.
pub type Phase =
  | upcoming(opens: TimeOfDay)
  | due
  | claimed(ShownClaim)
  | fed(Serving)
  | refused(Serving)  // The pet left all of it.
  | missed
  | skipped(Deed)
  | not_needed  // Treats have left nothing for it.
  | unrecorded  // It was over before it was put on the plan.

// What the form for recording a meal starts with.
pub data Suggestion { portion: Int, time: TimeOfDay }

pub data ShownMeal {
  key name: Text,
  time: TimeOfDay,
  portion: Int,
  cut_from: Int?,  // What it was claimed with, if it now has less.
  phase: Phase,
  has_opened: Bool,  // Even a missed meal may not have, if the clock has been moved back.
  is_stalled: Bool,
  was_recorded_later: Bool,
  may_claim: Bool,
  may_confirm: Bool,
  may_record_more: Bool,
  may_reopen: Bool,
  may_note: Bool,
  may_skip: Bool,
  may_unskip: Bool,
  suggestion: Suggestion?,  // It's none unless the meal can be recorded without a claim.
}

pub data ShownTreat { key id: Text, name: Text, worth: Int, given: Deed, may_take_back: Bool }

pub type Age = today | yesterday | older

// The newest treat comes first.
pub data ShownDay {
  date: Date,
  age: Age,
  totals: Totals,
  meals: List<ShownMeal>,
  treats: List<ShownTreat>,
}

pub fn show_found(db: State, viewer: Viewer, date: Date, found: Found<Day>) -> Found<ShownDay> {
  match found {
    :logged(day) => :logged(show_day(db, viewer, date, day))
    :blank(day) => :blank(show_day(db, viewer, date, day))
    :absent => :absent
  }
}

pub fn show_day(db: State, viewer: Viewer, date: Date, day: Day) -> ShownDay {
  // Loading a zone parses it, which is too slow to do for each treat.
  claim never uses household.Household.clock
  claim result.totals == day.totals()

  meals = List.filled_by(day.meals.size, index => show_meal(db, viewer, date, day, index))
  treats = day.treats.sorted_by(treat => treat.stamp.at).reversed().map(treat => ShownTreat {
    id: treat.id,
    name: treat.name,
    worth: treat.worth,
    given: deed(db, viewer, treat.stamp),
    may_take_back: viewer.may_change(date) and viewer.may_take_back(treat),
  })

  age: Age = match time.days_between(date, viewer.now.date) {
    0 => :today
    1 => :yesterday
    else => :older
  }

  ShownDay { date, age, totals: day.totals(), meals, treats }
}

fn show_meal(db: State, viewer: Viewer, date: Date, day: Day, index: Int) -> ShownMeal {
  // A skipped meal is never offered.
  claim if day.meals[index].status is :skipped(_) {
    not result.may_claim and not result.may_confirm
  }

  (meal, may_change) = (day.meals[index], viewer.may_change(date))
  phase = phase_of(db, viewer, date, day, index)
  is_own_claim = phase is :claimed(held) and held.by.is_you
  cut_from: Int? = match meal.status {
    :claimed(held) if held.portion > meal.portion => held.portion
    else => none
  }

  ShownMeal {
    name: meal.name,
    time: meal.time,
    portion: meal.portion,
    cut_from,
    phase,
    has_opened: viewer.minute_on(date) >= opening_minute(day.meals, index),
    is_stalled: meal.is_stalled(viewer.moment),
    was_recorded_later: meal.was_recorded_later(),
    may_claim: feeding.claim_refusal(day, index, viewer.minute_on(date)) is none,
    may_confirm: may_change and is_own_claim and meal.portion > 0,
    may_record_more: may_change and is_own_claim and cut_from is not none,
    may_reopen: may_change and viewer.may_reopen(meal),
    may_note: may_change and meal.status is :fed(_) and viewer.may_note(meal),
    may_skip: viewer.may_skip(date) and feeding.skip_refusal(meal) is none,
    may_unskip: viewer.may_skip(date)
      and feeding.unskip_refusal(day, index, viewer.minute_on(date)) is none,
    suggestion: if may_change { suggestion_for(day, index, viewer.minute_on(date)) } else { none },
  }
}

fn suggestion_for(day: Day, index: Int, minute: Int) -> Suggestion? {
  if feeding.record_refusal(day, index, minute) is not none { return none }
  meal = day.meals[index]
  Suggestion {
    portion: max(meal.portion, quarter),
    time: TimeOfDay.from_ms_since_midnight(min(minute_of(meal.time), minute) * 60_000),
  }
}

pub fn phase_of(db: State, viewer: Viewer, date: Date, day: Day, index: Int) -> Phase {
  // The board names whoever has claimed or served a meal.
  claim if day.meals[index].status is :claimed(theirs) {
    result is :claimed(shown) and shown.by.is_by(db, viewer, theirs.stamp.user_id)
  }

  claim if day.meals[index].status is :fed(theirs) {
    result is :fed(shown) | :refused(shown) and shown.bowl.served.is_by(db, viewer, theirs.user_id)
  }

  // It names whoever skipped one, and calls no other skipped.
  claim match day.meals[index].status {
    :skipped(theirs) => result is :skipped(shown) and shown.is_by(db, viewer, theirs.user_id)
    else => result is not :skipped(_)
  }

  claim (result is :refused(_))
    == (day.meals[index].status is :fed(_)
      and day.meals[index].leftovers is some(note)
      and note.amount == day.meals[index].portion)

  // It owns up to each missed meal, unless that was empty and the allowance still has no room for
  // it.
  spec actual = day.meals[index]
  spec spoken_for =
    day.meals.sum(it => it.portion) + shortfall(day.meals) + day.treats.sum(it => it.worth)
  claim (result is :missed | :unrecorded)
    == (actual.status is :missed and (actual.portion > 0 or spoken_for + quarter <= day.allowance))
  claim if result is :unrecorded { actual.began_unrecorded }

  meal = day.meals[index]
  opens = opening_minute(day.meals, index)
  match meal.status {
    :claimed(held) => :claimed(ShownClaim { by: deed(db, viewer, held.stamp), at: held.stamp.at })
    :fed(stamp) => {
      serving = Serving {
        bowl: bowl_of(db, viewer, meal, stamp),
        at: stamp.at,
        record_id: meal.record_id,
      }

      if meal.leftovers?.amount == meal.portion { :refused(serving) } else { :fed(serving) }
    }
    :skipped(stamp) => :skipped(deed(db, viewer, stamp))
    :waiting if viewer.minute_on(date) < opens =>
      :upcoming(TimeOfDay.from_ms_since_midnight(opens * 60_000))
    :waiting => if meal.portion == 0 { :not_needed } else { :due }
    :missed if meal.portion == 0 and not day.has_spare_food() => :not_needed
    :missed => if meal.began_unrecorded { :unrecorded } else { :missed }
  }
}

// `stamp` is the one that the meal was served with.
pub fn bowl_of(db: State, viewer: Viewer, meal: Meal, stamp: Stamp) -> Bowl {
  Bowl {
    served: deed(db, viewer, stamp),
    portion: meal.portion,
    note: meal.leftovers.map(it => Note { amount: it.amount, written: deed(db, viewer, it.stamp) }),
  }
}

fn deed(db: State, viewer: Viewer, stamp: Stamp) -> Deed {
  Deed {
    name: account.name_of(db, stamp.user_id),
    is_you: stamp.user_id == viewer.id,
    time: viewer.clock.to_local(stamp.at).time,
  }
}

spec fn Deed.is_by(self, db: State, viewer: Viewer, user_id: Str) -> Bool {
  @is_you == (user_id == viewer.id) and if db.names.row(user_id) is some(name) { @name == name }
}
