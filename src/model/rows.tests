import ../../share/plans { Mealtime, three_meals }
import ../../share/scoops { figure }
import ./day { without_rows }
import ./day_changes { Actor }
import ./drawn_days { NewPet, Run, Sketch, Step }
import ./replanning { added_at, after_breakfast, changed_at, plan_of, replanned }

fn starting_with(id: Int, name: Str, time: Str) -> Plan {
  plan_of([(id, name, time), (2, "Lunch", "13:00"), (3, "Dinner", "18:00")])
}

// A meal is in brackets unless it's waiting.
fn menu(day: Day) -> Text {
  day.meals
    .map(meal => {
      entry = "{meal.name.trim()} {figure(meal.portion)}"
      if meal.status is :waiting { entry } else { "[{entry}]" }
    })
    .join(", ")
}

test "a meal that wasn't recorded follows its row to a new name and time" {
  (time, brunch) = each(("08:00", "[Brunch 1]"), ("07:00", "[Brunch 1]"), ("11:00", "Brunch 1"))
  expect menu(changed_at("10:30", added_at("10:00"), starting_with(1, "Brunch", time)))
    == "{brunch}, Lunch 1, Dinner 1"
}

test "a row that's added again under the same name is the same meal" {
  again = starting_with(9, each("Breakfast", "Breakfast "), "11:00")
  moved = changed_at("10:30", added_at("10:00"), again)
  expect menu(moved) == "Breakfast 1, Lunch 1, Dinner 1"
  ann = Actor { id: "ann", is_owner: true, now: Moment.epoch() }
  expect ann.keeps_set_aside(added_at("10:00"), moved)

  served = changed_at("09:00", after_breakfast(), again)
  expect menu(changed_at("09:05", served, starting_with(9, "Brunch", "11:00"), from: again))
    == "[Breakfast 1], Lunch 1, Dinner 1"
}

test "an added row that's within a served meal's hour is offered once it's moved" {
  too_soon = starting_with(9, "Snack", "08:30")
  day = changed_at("09:00", after_breakfast(), too_soon)
  expect menu(day) == "[Breakfast 1], Lunch 1, Dinner 1"
  expect menu(changed_at("09:05", day, starting_with(9, "Snack", "10:30"), from: too_soon))
    == "[Breakfast 1], Snack ¾, Lunch ¾, Dinner ½"
}

test "a waiting meal isn't offered for as long as it has a served one's name" {
  mistaken = plan_of([(2, "Breakfast", "13:00"), (3, "Dinner", "18:00")])
  day = changed_at("09:00", after_breakfast(), mistaken)
  expect menu(day) == "[Breakfast 1], Dinner 2"
  expect changed_at("09:05", day, mistaken, from: mistaken) == day
  expect changed_at("09:10", day, three_meals(), from: mistaken) == after_breakfast()
}

test "no meal is lost or enlarged by taking the name of one that wasn't recorded" {
  shifted = plan_of([(2, "Breakfast", "13:00"), (3, "Lunch", "18:00")])
  expect menu(changed_at("10:30", added_at("10:00"), shifted))
    == "[Breakfast (old) 1], Breakfast 1, Lunch 1"

  crowded = plan_of([(2, "Breakfast", "13:00"), (3, "Breakfast (old)", "18:00")])
  expect menu(changed_at("10:30", added_at("10:00"), crowded))
    == "[Breakfast (old) (old) 1], Breakfast 1, Breakfast (old) 1"
}

test "two meals that weren't recorded can swap names" {
  swapped = plan_of([(1, "Lunch", "16:00"), (2, "Breakfast", "13:00"), (3, "Dinner", "18:00")])
  expect menu(changed_at("15:30", added_at("15:00"), swapped)) == "[Breakfast 1], Lunch 1, Dinner 1"
}

test "a served meal that was saved without its row is known by its name, or else its hour" {
  (name, time) = each(("Breakfast", "08:00"), ("Breakfast", "10:00"), ("Morning", "08:30"))
  (was, plan) = (starting_with(1, name, time), starting_with(1, "Brunch", "11:00"))
  expect changed_at("09:00", without_rows(after_breakfast()), plan, from: was) == after_breakfast()
}

// Names each row for its id, so that no row is ever renamed.
fn numbered(plan: Plan) -> Plan {
  Plan { ..plan, mealtimes: plan.mealtimes.map(row => Mealtime { ..row, name: "{row.id}" }) }
}

fn without_names(day: Day) -> List<Meal> { day.meals.map(meal => Meal { ..meal, name: "" }) }

// A name does matter if a row takes it from a meal that was claimed, served or missed, or if a new
// row takes it from one that's gone.
fn takes_over_a_name(was: Plan, plan: Plan, day: Day, twin: Day) -> Bool {
  for i, meal in day.meals {
    own_id = twin.meals[i].name.to_int() else panic("a twin's meals are numbered")
    row = plan.mealtimes.first_where(it => it.name == meal.name and it.id != own_id) else continue
    if meal.status is not :waiting and not meal.is_unrecorded() { return true }
    if plan.mealtimes.all(it => it.id != own_id) and was.mealtimes.all(it => it.id != row.id) {
      return true
    }
  }

  false
}

test "however its rows are edited, a day goes just as it would had they kept their names" (
  pet: NewPet,
  steps: List<Step>,
) {
  var run = pet.begin()
  var twin = Run.first_day(numbered(run.plan), run.now)
  for step in steps {
    after = run.step(step) else continue
    if step is :replan(edited) {
      if takes_over_a_name(run.plan, edited.plan(), run.day, twin.day) { continue }
      plan = numbered(edited.plan())
      twin = Run { ..twin, day: replanned(twin.day, twin.plan, plan, twin.now), plan }
    } else {
      twin = twin.step(step) else panic("the two were alike")
    }

    run = after
    expect without_names(run.day) == without_names(twin.day)
  }
}

test "a day that was saved without its rows takes a new plan like any other" (
  pet: NewPet,
  steps: List<Step>,
  last: Sketch,
) {
  for turn in pet.begin().play(steps) {
    Run { day, plan, now } = turn.after
    changed = replanned(without_rows(day), plan, last.plan(), now)
    ann = Actor { id: "ann", is_owner: true, now: Moment.epoch() }
    expect ann.keeps_set_aside(with_rows(without_rows(day), plan), changed)

    // After an earlier edit, a meal's row can only be guessed.
    if day.meals.all(
      meal => plan.mealtimes.any(it => meal.row_id == it.id and meal.name == it.name)
    ) {
      expect changed == replanned(day, plan, last.plan(), now)
    }
  }
}
