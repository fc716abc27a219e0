// The portions of drawn days, against a plain model.
import ./day { Day, Treat, by, treat }
import ./drawn_days { Minutes, Morning, NewPet, Run, Sketch, Step, Worth, with_pauses }
import ./feeding { record_refusal, record_unclaimed, skip_meal, unskip_meal }

// What the waiting meals would get if each meal in `missed` had been eaten in full, at the size it
// had when it was missed. This deals out the food a quarter scoop at a time.
fn portions_if_eaten(day: Day, missed: Map<Text, Int>) -> List<Int> {
  var left: Int = day.allowance - day.treats.sum(it => it.worth) - missed.values().sum()
  for meal in day.meals.filter(it => it.feeder() is not none) {
    left += (missed.get(meal.name) else 0) - max(meal.portion, meal.unclaimed_portion else 0)
  }

  var bowls = List.filled(day.meals.count(meal => meal.status is :waiting), 0)
  if bowls.is_empty() { return bowls }
  for turn in 0..left / 2 { bowls[turn % bowls.size] += 2 }

  bowls
}

// What each waiting meal gets if they share all that's left today.
fn even_shares(day: Day) -> List<Int> {
  unserved = day.meals.filter(meal => meal.status is :missed | :skipped(_))
  portions_if_eaten(day, Map.of(unserved, meal => (copy meal.name, Int(meal.portion))))
}

fn waiting_portions(day: Day) -> List<Int> {
  day.meals.filter(meal => meal.status is :waiting).map(meal => Int(meal.portion))
}

fn note_misses(edit missed: Map<Text, Int>, day: Day) {
  for meal in day.meals.filter(it => it.status is :missed) {
    _ = missed.get_or_insert(meal.name, meal.portion)
  }
}

// A meal that wasn't recorded can get a new name, so this finds it by its row.
fn follow_renames(missed: Map<Text, Int>, before: Day, after: Day) -> Map<Text, Int> {
  noted = before.meals.filter(was => missed.has(was.name))
  Map.of(noted, was => (now_as(was, after).name, missed.get(was.name) else panic("it's noted")))
}

// If its row was replaced, it has the same name.
fn now_as(was: Meal, day: Day) -> Meal {
  day.meals.first_where(it => it.row_id == was.row_id)
    else (day.meals.first_where(it => it.name == was.name) else panic("a missed meal is lost"))
}

// An owner can correct a meal that wasn't recorded, by a new allowance or by moving it to a time
// that's still to come.
fn forget_corrected(edit missed: Map<Text, Int>, before: Day, after: Day) {
  for was in before.meals.filter(it => it.status is :missed and it.began_unrecorded) {
    meal = now_as(was, after)
    if after.allowance != before.allowance or (meal.status is :waiting and meal.time != was.time) {
      _ = missed.swap_remove(was.name)
    }
  }
}

test "whatever follows a miss, no meal is larger than if the missed one had been eaten" (
  pet: NewPet,
  steps: List<Step>,
) {
  start = pet.begin()
  var missed = Map<Text, Int>()
  note_misses(edit missed, start.day)
  for turn in start.play(steps) {
    day = turn.after.day
    forget_corrected(edit missed, turn.before, day)
    missed = follow_renames(missed, turn.before, day)
    note_misses(edit missed, day)
    for name, portion in missed {
      expect day.meals.any(
        it => it.name == name and (it.feeder() is not none or it.portion == portion)
      )
    }

    limits = portions_if_eaten(day, missed)
    for i, meal in day.meals.filter(it => it.status is :waiting) {
      expect meal.portion <= limits[i]
      if missed.is_empty() { expect meal.portion == limits[i] }
    }
  }
}

test "however a day has gone, recording what was eaten enlarges no portion, nor what's left" (
  pet: NewPet,
  steps: List<Step>,
) {
  for turn in pet.begin().play(steps) {
    day = turn.after.day

    // The less that was eaten, the likelier it is that there's food over.
    var entries: List<Step> = [:give(0)]
    for i in 0..day.meals.size { entries += [:record_any(u8(i), 1), :leave(u8(i), 12)] }
    for entry in entries {
      after = turn.after.step(entry)?.day else continue
      expect after.totals().left <= day.totals().left
      for i, meal in after.meals {
        expect not meal.is_to_come() or meal.portion <= day.meals[i].portion
      }
    }
  }
}

// Taking a skip back also takes back what that gave the other meals, so it's tried further down.
test "however a day has gone, a waiting meal only shrinks to its even share of what's left" (
  morning: Morning,
  steps: List<(Minutes, Step)>,
) {
  for turn in morning.begin().play(with_pauses(steps)) {
    if turn.step is :unskip_any(_) { continue }
    shares = even_shares(turn.after.day)
    for i, meal in turn.after.day.meals.filter(it => it.status is :waiting) {
      was = turn.before.meals.first_where(it => it.status is :waiting and it.shares_row(meal))
      expect meal.portion >= min(was?.portion else 0, shares[i])
    }
  }
}

test "however a day has gone, settling a missed meal or undoing an entry leaves the rest as they were" (
  morning: Morning,
  steps: List<(Minutes, Step)>,
  worth: Worth,
) {
  for turn in morning.begin().play(with_pauses(steps)) {
    (day, now) = (turn.after.day, turn.after.now)
    had = waiting_portions(day)
    treated = day.with_treat(Treat { ..treat(worth), id: "latest" })
    for i, share in even_shares(treated) {
      expect waiting_portions(treated)[i] == min(had[i], share)
    }

    expect waiting_portions(treated.without_treat("latest")) == had

    for i, meal in day.meals {
      if meal.status is :waiting {
        expect waiting_portions(unskip_meal(skip_meal(day, i, by("ann")), i, now)) == had
      }

      if meal.status is not :missed { continue }
      expect waiting_portions(skip_meal(day, i, by("ann"))) == had
      if record_refusal(day, i, now) is not none { continue }
      for served in 2..=meal.portion by 2 {
        expect waiting_portions(record_unclaimed(day, i, now, served, by("ann"), "new")) == had
      }
    }
  }
}

test "on a day without skips, nothing after a miss raises a meal above its usual size or any so far" (
  morning: Morning,
  steps: List<(Minutes, Step)>,
) {
  var largest = 0
  for turn in morning.begin().play(with_pauses(steps).filter(step => step is not :skip_any(_))) {
    if turn.step is :pass(_) { continue }
    largest = max(largest, waiting_portions(turn.before).max() else 0)
    day = turn.after.day
    if not day.meals.any(meal => meal.status is :missed) { continue }
    usual = (day.allowance / 2).ceil_div(day.meals.size) * 2
    expect waiting_portions(day).all(portion => portion <= max(usual, largest))
  }
}

// `twin` has the same skips, and no treats.
test "with any skips, a miss takes nothing from later meals, and undoing treats gives them no more" (
  sketch: Sketch,
  steps: List<(Minutes, Worth, u8, Bool)>,
) {
  start = Run { day: Day(sketch.plan()), plan: sketch.plan(), now: 0 }
  var run = copy start, twin = copy start
  for (minutes, worth, n, is_skip) in steps {
    step: Step = if is_skip { :skip_any(n) } else { :unskip_any(n) }
    run = run.after_all([:give(worth), :pass(minutes), :take_back(0), step])
    twin = twin.after_all([:pass(minutes), step])

    var missed = Map<Text, Int>()
    for meal in twin.day.meals.filter(it => it.status is not :waiting) {
      missed[meal.name] = meal.portion
    }

    expect waiting_portions(twin.day) == portions_if_eaten(twin.day, missed)
    expect waiting_portions(run.day) == waiting_portions(twin.day)
  }
}
