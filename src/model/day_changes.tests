// Whole days, on which anything may happen in any order.
import time { TimeOfDay }
import ../../share/plans { Mealtime, Plan }
import ./day { by, treat }
import ./feeding { claim_meal, claim_refusal, confirm, record_more, reopen }
import ./replanning { first_day, replanned }

// There are few names, so that two plans often share one.
type MealName = breakfast | morning | lunch | tea | dinner | supper
type HalfHour = Int where 0 <= it < 48
type Quarters = Int where 6 <= it <= 30
type Minutes = Int where 0 <= it <= 400
type Worth = Int where 0 <= it <= 32

data Sketch { quarters: Quarters, first: (MealName, HalfHour), others: List<(MealName, HalfHour)> }

// Leaves out each mealtime that clashes with an earlier one.
fn Sketch.plan(self) -> Plan {
  var chosen = List<(MealName, HalfHour)>()
  for (name, slot) in [@first] + @others {
    if chosen.all(it => it.0 != name and (it.1 - slot).abs() >= 2) { chosen.push((name, slot)) }
  }

  mealtimes = chosen.map(((name, slot)) => Mealtime {
    id: slot,
    name: name.name,
    time: TimeOfDay.from_ms_since_midnight(slot * 1_800_000),
  })

  Plan { allowance: @quarters * 2, mealtimes, treat_kinds: [] }
}

type Step =
  | pass(Minutes)
  | turn_clock_back
  | give(Worth)
  | take_back(u8)
  | claim_open
  | confirm_latest
  | record_whole
  | reopen_any(u8)
  | replan(Sketch)

// Gives none if the step doesn't apply to this day.
fn after_step(day: Day, step: Step, now: Int) -> Day? {
  places = List.filled_by(day.meals.size, i => i)
  match step {
    :pass(_) | :turn_clock_back => day.as_of(now)
    :give(worth) => day.with_treat(treat(worth))
    :take_back(n) => day.without_treat(try day.treats.get(n % max(1, day.treats.size))?.id)
    :claim_open => {
      index = try places.find_where(i => claim_refusal(day, i, now) is none)
      claim_meal(day, index, now, by("ann"))
    }
    :confirm_latest => {
      index = try day.meals.find_last_where(meal => meal.status is :claimed(_) and meal.portion > 0)
      confirm(day, index, day.meals[index].portion, by("ann"))
    }
    :record_whole => {
      index =
        try day.meals.find_where(it => it.status is :claimed(held) and held.portion > it.portion)
      :claimed(whole) = day.meals[index].status else panic("it was just found")
      record_more(day, index, whole.portion, by("ann"))
    }
    :reopen_any(n) => {
      taken = places.filter(i => day.meals[i].feeder() is not none)
      reopen(day, try taken.get(n % max(1, taken.size)), now)
    }
    :replan(sketch) => replanned(day, sketch.plan(), now)
  }
}

// What the waiting meals would get if each meal in `missed` had been eaten in full, at the size it
// had when it was missed. This deals out the food a quarter scoop at a time.
fn portions_if_eaten(day: Day, missed: Map<Text, Int>) -> List<Int> {
  var left: Int = day.allowance - day.treats.sum(it => it.worth) - missed.values().sum()
  for meal in day.meals.filter(it => it.feeder() is not none) {
    left += (missed.get(meal.name) else 0) - meal.portion
  }

  var bowls = List.filled(day.meals.count(meal => meal.status is :waiting), 0)
  if bowls.is_empty() { return bowls }
  for turn in 0..left / 2 { bowls[turn % bowls.size] += 2 }

  bowls
}

fn note_misses(edit missed: Map<Text, Int>, day: Day) {
  for meal in day.meals.filter(it => it.status is :missed) {
    _ = missed.get_or_insert(meal.name, meal.portion)
  }
}

// An owner can correct a meal that wasn't recorded, by a new allowance or by moving it to a time
// that's still to come.
fn forget_corrected(edit missed: Map<Text, Int>, before: Day, after: Day) {
  for was in before.meals.filter(it => it.status is :missed and it.was_added_late) {
    meal = after.meals.first_where(it => it.name == was.name) else continue
    if after.allowance != before.allowance or (meal.status is :waiting and meal.time != was.time) {
      _ = missed.swap_remove(was.name)
    }
  }
}

test "whatever follows a miss, no meal is larger than if the missed one had been eaten" (
  sketch: Sketch,
  start: HalfHour,
  steps: List<Step>,
) {
  var now = start * 30, day = first_day(sketch.plan(), now), missed = Map<Text, Int>()
  note_misses(edit missed, day)
  for step in steps {
    if step is :pass(minutes) { now = min(now + minutes, 23 * 60 + 59) }
    if step is :turn_clock_back { now = max(0, now - 60) }
    changed = after_step(day, step, now) else continue

    // The rules that every save is held to let each of these steps through.
    ann = Actor { id: "ann", is_owner: step is :replan(_), now: Moment.epoch() }
    expect ann.may_turn(day, changed) and ann.keeps_set_aside(day, changed)
    expect keeps_servings(day, changed)

    forget_corrected(edit missed, day, changed)
    day = changed
    note_misses(edit missed, day)
    for name, portion in missed {
      expect day.meals.any(
        it => it.name == name and (it.feeder() is not none or it.portion == portion)
      )
    }

    limits = portions_if_eaten(day, missed)
    for i, meal in day.meals.filter(it => it.status is :waiting) {
      expect meal.portion <= limits[i]
      if missed.is_empty() { expect meal.portion == limits[i] }
    }
  }
}
