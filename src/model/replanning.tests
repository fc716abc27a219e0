import ../../share/plans { Allowance, Mealtime, at, three_meals }
import ./day { by, minute, sizes, treat, without_peaks }
import ./feeding { claim_meal, claim_refusal, confirm, skip_meal }

pub fn after_breakfast() -> Day {
  confirm(claim_meal(Day(three_meals()), 0, minute("08:00"), by("ann")), 0, 8, by("ann"))
}

pub fn added_at(time: Str) -> Day { first_day(three_meals(), minute(time)) }

// In `three_meals`, rows 1 to 3 are Breakfast, Lunch and Dinner.
pub fn plan_of(rows: [(Int, Str, Str)]) -> Plan {
  mealtimes = rows.map(((id, name, time)) => Mealtime { id, name, time: at(time) })
  Plan { ..three_meals(), mealtimes }
}

pub fn changed_at(time: Str, day: Day, plan: Plan, from: Plan = three_meals()) -> Day {
  replanned(day.as_of(minute(time)), from, plan, minute(time))
}

test "a pet that's added in the afternoon doesn't get the whole day's food at dinner" {
  day = added_at("17:00")
  expect sizes(day) == "1 1 1" and day.totals().left == 8
  expect day.meals.map(meal => meal.began_unrecorded) == [true, true, false]
  expect sizes(changed_at("17:05", day, Plan { ..three_meals(), allowance: 12 })) == "½ ½ ½"
}

test "a meal that wasn't recorded stays set aside when it's replaced or dropped" {
  replaced = plan_of([(4, "Morning", "07:00"), (2, "Lunch", "13:00"), (3, "Dinner", "18:00")])
  dropped = plan_of([(2, "Lunch", "13:00"), (3, "Dinner", "18:00")])
  day = changed_at("12:05", added_at("12:00"), each(replaced, dropped))
  expect sizes(day) == "1 1 1" and day.totals().left == 16
  expect day == added_at("12:00")
}

test "more mealtimes take nothing from a meal that wasn't recorded" {
  time = each("08:00", "06:00")
  plan = plan_of([
    (1, "Breakfast", time),
    (2, "Lunch", "13:00"),
    (3, "Dinner", "18:00"),
    (7, "Supper", "22:00"),
  ])
  day = changed_at("12:05", added_at("12:00"), plan)
  expect sizes(day) == "1 ¾ ¾ ½" and day.meals[0].time == at(time)
  expect sizes(changed_at("12:10", day, Plan { ..plan, allowance: 22 })) == "1 ¾ ½ ½"
}

test "a meal that wasn't recorded takes its share of a new allowance, and gives it back" {
  (allowance, portions) = each((8, "½ ¼ ¼"), (22, "1 1 ¾"), (50, "2¼ 2 2"))
  day = changed_at("12:05", added_at("12:00"), Plan { ..three_meals(), allowance })
  expect sizes(day) == portions
  expect changed_at("12:10", day, three_meals()) == added_at("12:00")
}

test "a dinner that was put in the morning by mistake is served once that's put right" {
  mistaken = plan_of([(1, "Breakfast", "08:00"), (2, "Lunch", "13:00"), (3, "Dinner", "06:00")])
  day = changed_at("12:00", after_breakfast(), mistaken)
  expect day.totals().left == 8
  expect changed_at("12:05", day, three_meals()) == after_breakfast()
}

test "a meal that wasn't recorded stays set aside when it's moved onto one that was claimed" {
  day = claim_meal(added_at("12:00"), 1, minute("12:00"), by("ann"))
  expect changed_at("12:05", day, plan_of([(1, "Breakfast", "13:30"), (3, "Dinner", "18:00")]))
    == day
}

test "a new allowance counts what has been eaten" {
  day = after_breakfast().with_treat(treat(4))
  expect sizes(changed_at("09:00", day, Plan { ..three_meals(), allowance: 16 })) == "1 ¼ ¼"
  expect sizes(changed_at("09:00", day, Plan { ..three_meals(), allowance: 6 })) == "1 0 0"
}

test "a meal that was served isn't offered again when it's moved or renamed" {
  first = each((1, "Breakfast", "10:00"), (4, "Morning", "08:30"))
  plan = plan_of([first, (2, "Lunch", "13:00"), (3, "Dinner", "18:00")])
  expect changed_at("09:00", after_breakfast(), plan) == after_breakfast()
}

test "a skipped meal stays on the day, whether its row is dropped, moved or renamed" {
  day = skip_meal(after_breakfast(), 1, by("ann"))
  others: List<(Int, Str, Str)> = [(1, "Breakfast", "08:00"), (3, "Dinner", "18:00")]
  plan = plan_of(each(others, others + [(2, "Lunch", "15:00")], others + [(6, "Tea", "13:30")]))
  expect changed_at("09:00", day, plan) == day
}

test "a missed meal stays missed, and set aside, through a change of plan" {
  plan = plan_of([(2, "Lunch", "13:00"), (3, "Dinner", "18:00")])
  day = changed_at("10:30", Day(three_meals()), plan)
  expect day == Day(three_meals()).as_of(minute("10:30"))
}

fn with_allowance(allowance: Allowance) -> Plan { Plan { ..three_meals(), allowance } }

test "after a miss, a new plan only cuts a meal to its even share, and only raises it to its usual one" {
  raised = changed_at("09:00", after_breakfast(), with_allowance(48))
  day = changed_at("15:30", raised, with_allowance(48))
  expect sizes(day) == "1 2½ 2½"
  expect sizes(changed_at("15:30", day, with_allowance(56))) == "1 2½ 2½"
  expect sizes(changed_at("15:30", day, with_allowance(72))) == "1 2½ 3"
  expect sizes(changed_at("15:30", day, with_allowance(46))) == "1 2½ 2¼"

  cut = changed_at("15:30", day, with_allowance(40))
  expect sizes(cut) == "1 2½ 1½"
  expect sizes(changed_at("15:30", cut, with_allowance(48))) == "1 2½ 2"

  edited = changed_at("15:30", day.with_treat(treat(1)), with_allowance(48))
  expect sizes(edited.without_treat("1")) == "1 2½ 2½"
}

test "after a miss, a day that was saved without its peaks gets back what a treat took" {
  day = without_peaks(changed_at("09:00", after_breakfast(), with_allowance(48)))
  treated = day.as_of(minute("15:30")).with_treat(treat(1))
  expect sizes(treated) == "1 2½ 2¼" and sizes(treated.without_treat("1")) == "1 2½ 2½"
}

test "a meal that's due is missed, with its portion, if a new plan ends its hours" {
  (breakfast, lunch) = each(("07:00", "13:00"), ("08:00", "10:30"))
  plan = plan_of([(1, "Breakfast", breakfast), (2, "Lunch", lunch), (3, "Dinner", "18:00")])
  day = changed_at("09:30", Day(three_meals()).with_treat(treat(12)), plan)
  expect day.meals[0].status is :missed and not day.meals[0].is_unrecorded()
  expect sizes(day) == "½ ½ ½"
}

test "a new mealtime shares in today's food only if it can still be served" {
  plan = plan_of([
    (1, "Breakfast", "08:00"), (5, "Snack", "11:00"), (2, "Lunch", "13:00"), (3, "Dinner", "18:00"),
  ])
  expect sizes(changed_at("09:00", after_breakfast(), plan)) == "1 ¾ ¾ ½"
  expect sizes(changed_at("12:00", after_breakfast(), plan)) == "1 1 1"
}

type Hour = Int where 0 <= it <= 23
type Wait = Int where 0 <= it <= 240
data Change { hours: (Hour, Hour, Hour), wait: Wait, claims: Bool }

test "through any changes of plan, a day keeps its claims, and its meals stay distinct and in order" (
  changes: List<Change>,
) {
  var plan = three_meals(), day = Day(three_meals()), now = 0
  for change in changes {
    (a, b, c) = change.hours
    if a == b or b == c or a == c { continue }  // No plan can have two meals at one time.
    now = min(now + change.wait, minute("23:59"))
    day = day.as_of(now)
    for i in 0..day.meals.size {
      if change.claims and claim_refusal(day, i, now) is none {
        day = claim_meal(day, i, now, by("ann"))
      }
    }

    times = [a, b, c].map(hour => "{hour.zero_pad(2)}:00")
    claimed = day.meals.count(meal => meal.feeder() is not none)
    edited = plan_of([(1, "Breakfast", times[0]), (6, "Tea", times[1]), (3, "Dinner", times[2])])
    day = replanned(day, plan, edited, now)
    plan = edited
    expect day.meals.count(meal => meal.feeder() is not none) == claimed
    expect Set.of(day.meals.map(meal => copy meal.name)).size == day.meals.size
      and not day.meals.is_empty()
    for i in 1..day.meals.size { expect day.meals[i - 1].time < day.meals[i].time }
  }
}
