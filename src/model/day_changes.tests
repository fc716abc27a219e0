// Whole days, on which anything may happen in any order.
import time { TimeOfDay }
import ../../share/plans { Mealtime, Plan }
import ./day { Treat, by, treat, without_rows }
import ./feeding {
  claim_meal, claim_refusal, confirm, note_leftovers, record_more, record_refusal, record_unclaimed,
  reopen, skip_meal, skip_refusal, unskip_meal, unskip_refusal,
}
import ./replanning { first_day, replanned }
import ./rows { with_rows }

// There are few names and rows, so that two plans often share one.
type RowId = Int where 0 <= it < 8
type MealName = breakfast | morning | lunch | tea | dinner | supper
type HalfHour = Int where 0 <= it < 48
type Quarters = Int where 6 <= it <= 30
type Minutes = Int where 0 <= it <= 400
type Served = Int where 1 <= it <= 12
type Worth = Int where 0 <= it <= 32

data Row { id: RowId, name: MealName, slot: HalfHour }
data Sketch { quarters: Quarters, first: Row, others: List<Row> }

// Leaves out each mealtime that clashes with an earlier one.
fn Sketch.plan(self) -> Plan {
  var chosen = List<Row>()
  for row in [@first] + @others {
    if chosen.all(
      it => it.id != row.id and it.name != row.name and (it.slot - row.slot).abs() >= 2
    ) {
      chosen.push(row)
    }
  }

  mealtimes = chosen.map(row => Mealtime {
    id: row.id,
    name: row.name.name,
    time: TimeOfDay.from_ms_since_midnight(row.slot * 1_800_000),
  })

  Plan { allowance: @quarters * 2, mealtimes, treat_kinds: [] }
}

type Step =
  | pass(Minutes)
  | turn_clock_back
  | give(Worth)
  | take_back(u8)
  | claim_open
  | confirm_latest
  | record_whole
  | record_any(u8, Served)
  | leave(u8, Served)
  | reopen_any(u8)
  | skip_any(u8)
  | unskip_any(u8)
  | replan(Sketch)

fn minute_after(step: Step, now: Int) -> Int {
  match step {
    :pass(minutes) => min(now + minutes, 23 * 60 + 59)
    :turn_clock_back => max(0, now - 60)
    else => now
  }
}

// Gives none if the step doesn't apply to this day, which is on `plan`.
fn after_step(day: Day, plan: Plan, step: Step, now: Int) -> Day? {
  places = List.filled_by(day.meals.size, i => i)
  match step {
    :pass(_) | :turn_clock_back => day.as_of(now)
    :give(worth) => day.with_treat(treat(worth))
    :take_back(n) => day.without_treat(try day.treats.get(n % max(1, day.treats.size))?.id)
    :claim_open => {
      index = try places.find_where(i => claim_refusal(day, i, now) is none)
      claim_meal(day, index, now, by("ann"))
    }
    :confirm_latest => {
      index = try day.meals.find_last_where(meal => meal.status is :claimed(_) and meal.portion > 0)
      confirm(day, index, day.meals[index].portion, by("ann"))
    }
    :record_whole => {
      index =
        try day.meals.find_where(it => it.status is :claimed(held) and held.portion > it.portion)
      :claimed(whole) = day.meals[index].status else panic("it was just found")
      record_more(day, index, whole.portion, by("ann"))
    }
    :record_any(n, quarters) => {
      free = places.filter(i => record_refusal(day, i, now) is none)
      index = try free.get(n % max(1, free.size))
      record_unclaimed(day, index, now, quarters * 2, by("ann"), "{now}")
    }
    :leave(n, quarters) => {
      served = places.filter(i => day.meals[i].status is :fed(_))
      index = try served.get(n % max(1, served.size))
      note_leftovers(day, index, min(quarters * 2, day.meals[index].portion), by("ann"))
    }
    :reopen_any(n) => {
      taken = places.filter(i => day.meals[i].feeder() is not none)
      reopen(day, try taken.get(n % max(1, taken.size)), now)
    }
    :skip_any(n) => {
      free = places.filter(i => skip_refusal(day.meals[i]) is none)
      skip_meal(day, try free.get(n % max(1, free.size)), by("ann"))
    }
    :unskip_any(n) => {
      skipped = places.filter(i => unskip_refusal(day, i, now) is none)
      unskip_meal(day, try skipped.get(n % max(1, skipped.size)), now)
    }
    :replan(sketch) => replanned(day, plan, sketch.plan(), now)
  }
}

// What the waiting meals would get if each meal in `missed` had been eaten in full, at the size it
// had when it was missed. This deals out the food a quarter scoop at a time.
fn portions_if_eaten(day: Day, missed: Map<Text, Int>) -> List<Int> {
  var left: Int = day.allowance - day.treats.sum(it => it.worth) - missed.values().sum()
  for meal in day.meals.filter(it => it.feeder() is not none) {
    left += (missed.get(meal.name) else 0) - max(meal.portion, meal.unclaimed_portion else 0)
  }

  var bowls = List.filled(day.meals.count(meal => meal.status is :waiting), 0)
  if bowls.is_empty() { return bowls }
  for turn in 0..left / 2 { bowls[turn % bowls.size] += 2 }

  bowls
}

fn note_misses(edit missed: Map<Text, Int>, day: Day) {
  for meal in day.meals.filter(it => it.status is :missed) {
    _ = missed.get_or_insert(meal.name, meal.portion)
  }
}

// A meal that wasn't recorded can get a new name, so this finds it by its row.
fn follow_renames(missed: Map<Text, Int>, before: Day, after: Day) -> Map<Text, Int> {
  noted = before.meals.filter(was => missed.has(was.name))
  Map.of(noted, was => (now_as(was, after).name, missed.get(was.name) else panic("it's noted")))
}

// If its row was replaced, it has the same name.
fn now_as(was: Meal, day: Day) -> Meal {
  day.meals.first_where(it => it.row_id == was.row_id)
    else (day.meals.first_where(it => it.name == was.name) else panic("a missed meal is lost"))
}

// An owner can correct a meal that wasn't recorded, by a new allowance or by moving it to a time
// that's still to come.
fn forget_corrected(edit missed: Map<Text, Int>, before: Day, after: Day) {
  for was in before.meals.filter(it => it.status is :missed and it.was_added_late) {
    meal = now_as(was, after)
    if after.allowance != before.allowance or (meal.status is :waiting and meal.time != was.time) {
      _ = missed.swap_remove(was.name)
    }
  }
}

test "whatever follows a miss, no meal is larger than if the missed one had been eaten" (
  sketch: Sketch,
  start: HalfHour,
  steps: List<Step>,
) {
  var now = start * 30, plan = sketch.plan()
  var day = first_day(plan, now), missed = Map<Text, Int>()
  note_misses(edit missed, day)
  for step in steps {
    now = minute_after(step, now)
    changed = after_step(day, plan, step, now) else continue
    if step is :replan(edited) { plan = edited.plan() }

    // The rules that every save is held to let each of these steps through.
    ann = Actor {
      id: "ann",
      is_owner: step is :replan(_) | :skip_any(_) | :unskip_any(_),
      now: Moment.epoch(),
    }

    expect ann.may_turn(day, changed) and ann.keeps_set_aside(day, changed)
    expect keeps_servings(day, changed) and leftovers_fit(changed)
    expect ann.skips_are_fair(day, changed)

    forget_corrected(edit missed, day, changed)
    missed = follow_renames(missed, day, changed)
    day = changed
    note_misses(edit missed, day)
    for name, portion in missed {
      expect day.meals.any(
        it => it.name == name and (it.feeder() is not none or it.portion == portion)
      )
    }

    limits = portions_if_eaten(day, missed)
    for i, meal in day.meals.filter(it => it.status is :waiting) {
      expect meal.portion <= limits[i]
      if missed.is_empty() { expect meal.portion == limits[i] }
    }
  }
}

test "however a day has gone, recording what was eaten enlarges no portion, nor what's left" (
  sketch: Sketch,
  start: HalfHour,
  steps: List<Step>,
) {
  var now = start * 30, plan = sketch.plan()
  var day = first_day(plan, now)
  for step in steps {
    now = minute_after(step, now)
    day = after_step(day, plan, step, now) else continue
    if step is :replan(edited) { plan = edited.plan() }

    // The less that was eaten, the likelier it is that there's food over.
    var entries: List<Step> = [:give(0)]
    for i in 0..day.meals.size { entries += [:record_any(u8(i), 1), :leave(u8(i), 12)] }
    for entry in entries {
      after = after_step(day, plan, entry, now) else continue
      expect after.totals().left <= day.totals().left
      for i, meal in after.meals {
        expect not meal.is_to_come() or meal.portion <= day.meals[i].portion
      }
    }
  }
}

// What each waiting meal gets if they share all that's left today.
fn even_shares(day: Day) -> List<Int> {
  unserved = day.meals.filter(meal => meal.status is :missed | :skipped(_))
  portions_if_eaten(day, Map.of(unserved, meal => (copy meal.name, Int(meal.portion))))
}

type MealCount = Int where 3 <= it <= 6

// A day on which the later meals have more than usual, which few drawn days reach by themselves.
// Its meals are three hours apart, and the allowance was raised once the first had been served.
data Morning { meals: MealCount, quarters: Quarters, raise: Worth }

const first_mealtime = 3 * 60

fn Morning.begin(self) -> (Plan, Day) {
  rows = List.filled_by(@meals, i => Row { id: i, name: MealName.all[i], slot: 6 + 6 * i })
  was = Sketch { quarters: @quarters, first: rows[0], others: rows[1..] }.plan()
  plan = Plan { ..was, allowance: was.allowance + @raise * 2 }
  claimed = claim_meal(Day(was), 0, first_mealtime, by("ann"))
  fed = confirm(claimed, 0, claimed.meals[0].portion, by("ann"))
  (plan, replanned(fed, was, plan, first_mealtime))
}

// Taking a skip back also takes back what that gave the other meals, so it's tried further down.
test "however a day has gone, a waiting meal only shrinks to its even share of what's left" (
  morning: Morning,
  steps: List<(Minutes, Step)>,
) {
  begun = morning.begin()
  var now = first_mealtime, plan = begun.0, day = begun.1
  for (minutes, step) in steps {
    now = minute_after(step, minute_after(:pass(minutes), now))
    before = day.as_of(now)
    day = after_step(before, plan, step, now) else before
    if step is :replan(edited) { plan = edited.plan() }
    if step is :unskip_any(_) { continue }

    shares = even_shares(day)
    for i, meal in day.meals.filter(it => it.status is :waiting) {
      was = before.meals.first_where(it => it.status is :waiting and it.shares_row(meal))
      expect meal.portion >= min(was?.portion else 0, shares[i])
    }
  }
}

test "however a day has gone, settling a missed meal or undoing an entry leaves the rest as they were" (
  morning: Morning,
  steps: List<(Minutes, Step)>,
  worth: Worth,
) {
  begun = morning.begin()
  var now = first_mealtime, plan = begun.0, day = begun.1
  for (minutes, step) in steps {
    day = after_step(day, plan, step, now) else day
    if step is :replan(edited) { plan = edited.plan() }
    now = minute_after(step, minute_after(:pass(minutes), now))
    day = day.as_of(now)

    had = waiting_portions(day)
    treated = day.with_treat(Treat { ..treat(worth), id: "latest" })
    for i, share in even_shares(treated) {
      expect waiting_portions(treated)[i] == min(had[i], share)
    }

    expect waiting_portions(treated.without_treat("latest")) == had

    for i, meal in day.meals {
      if meal.status is :waiting {
        expect waiting_portions(unskip_meal(skip_meal(day, i, by("ann")), i, now)) == had
      }

      if meal.status is not :missed { continue }
      expect waiting_portions(skip_meal(day, i, by("ann"))) == had
      if record_refusal(day, i, now) is not none { continue }
      for served in 2..=meal.portion by 2 {
        expect waiting_portions(record_unclaimed(day, i, now, served, by("ann"), "new")) == had
      }
    }
  }
}

test "on a day without skips, nothing after a miss raises a meal above its usual size or any so far" (
  morning: Morning,
  steps: List<(Minutes, Step)>,
) {
  begun = morning.begin()
  var now = first_mealtime, plan = begun.0, day = begun.1, largest = 0
  for (minutes, step) in steps {
    if step is :skip_any(_) { continue }
    now = minute_after(step, minute_after(:pass(minutes), now))
    day = day.as_of(now)
    largest = max(largest, waiting_portions(day).max() else 0)
    day = after_step(day, plan, step, now) else continue
    if step is :replan(edited) { plan = edited.plan() }

    if not day.meals.any(meal => meal.status is :missed) { continue }
    usual = (day.allowance / 2).ceil_div(day.meals.size) * 2
    expect waiting_portions(day).all(portion => portion <= max(usual, largest))
  }
}

// `twin` has the same skips, and no treats.
test "with any skips, a miss takes nothing from later meals, and undoing treats gives them no more" (
  sketch: Sketch,
  steps: List<(Minutes, Worth, u8, Bool)>,
) {
  plan = sketch.plan()
  var now = 0, day = Day(plan), twin = Day(plan)
  for (minutes, worth, n, is_skip) in steps {
    now = minute_after(:pass(minutes), now)
    day = day.with_treat(treat(worth)).as_of(now).without_treat("{worth}")
    twin = twin.as_of(now)
    step: Step = if is_skip { :skip_any(n) } else { :unskip_any(n) }
    day = after_step(day, plan, step, now) else day
    twin = after_step(twin, plan, step, now) else twin

    var missed = Map<Text, Int>()
    for meal in twin.meals.filter(it => it.status is not :waiting) {
      missed[meal.name] = meal.portion
    }

    expect waiting_portions(twin) == portions_if_eaten(twin, missed)
    expect waiting_portions(day) == waiting_portions(twin)
  }
}

fn waiting_portions(day: Day) -> List<Int> {
  day.meals.filter(meal => meal.status is :waiting).map(meal => Int(meal.portion))
}

// Names each row for its id, so that no row is ever renamed.
fn numbered(plan: Plan) -> Plan {
  Plan { ..plan, mealtimes: plan.mealtimes.map(row => Mealtime { ..row, name: "{row.id}" }) }
}

fn without_names(day: Day) -> List<Meal> { day.meals.map(meal => Meal { ..meal, name: "" }) }

// A name does matter if a row takes it from a meal that was claimed, served or missed, or if a new
// row takes it from one that's gone.
fn takes_over_a_name(was: Plan, plan: Plan, day: Day, twin: Day) -> Bool {
  for i, meal in day.meals {
    own_id = twin.meals[i].name.to_int() else panic("a twin's meals are numbered")
    row = plan.mealtimes.first_where(it => it.name == meal.name and it.id != own_id) else continue
    if meal.status is not :waiting and not meal.is_unrecorded() { return true }
    if plan.mealtimes.all(it => it.id != own_id) and was.mealtimes.all(it => it.id != row.id) {
      return true
    }
  }

  false
}

test "however its rows are edited, a day goes just as it would had they kept their names" (
  sketch: Sketch,
  start: HalfHour,
  steps: List<Step>,
) {
  var now = start * 30, plan = sketch.plan()
  var day = first_day(plan, now), twin = first_day(numbered(plan), now)
  for step in steps {
    now = minute_after(step, now)
    if step is :replan(edited) {
      if takes_over_a_name(plan, edited.plan(), day, twin) { continue }
      day = replanned(day, plan, edited.plan(), now)
      twin = replanned(twin, numbered(plan), numbered(edited.plan()), now)
      plan = edited.plan()
    } else {
      day = after_step(day, plan, step, now) else continue
      twin = after_step(twin, numbered(plan), step, now) else panic("the two were alike")
    }

    expect without_names(day) == without_names(twin)
  }
}

test "a day that was saved without its rows takes a new plan like any other" (
  sketch: Sketch,
  start: HalfHour,
  steps: List<Step>,
  last: Sketch,
) {
  var now = start * 30, plan = sketch.plan()
  var day = first_day(plan, now)
  for step in steps {
    now = minute_after(step, now)
    day = after_step(day, plan, step, now) else continue
    if step is :replan(edited) { plan = edited.plan() }

    changed = replanned(without_rows(day), plan, last.plan(), now)
    ann = Actor { id: "ann", is_owner: true, now: Moment.epoch() }
    expect ann.keeps_set_aside(with_rows(without_rows(day), plan), changed)

    // After an earlier edit, a meal's row can only be guessed.
    if day.meals.all(
      meal => plan.mealtimes.any(it => meal.row_id == it.id and meal.name == it.name)
    ) {
      expect changed == replanned(day, plan, last.plan(), now)
    }
  }
}
