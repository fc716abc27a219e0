import ../../share/plans { at, minute_of, three_meals }
import ../../share/scoops { figure }

pub fn minute(text: Str) -> Int { minute_of(at(text)) }

pub fn by(user_id: Str) -> Stamp { Stamp { user_id, at: Moment.epoch() } }

pub fn treat(worth: TreatWorth) -> Treat {
  Treat { id: "{worth}", name: "Treat", worth, stamp: by("ann") }
}

pub fn sizes(day: Day) -> Text { day.meals.map(meal => figure(meal.portion)).join(" ") }

// The day as an earlier release would have saved it.
pub fn without_rows(day: Day) -> Day {
  Day { ..day, meals: day.meals.map(meal => Meal { ..meal, row_id: none }) }
}

pub fn without_peaks(day: Day) -> Day {
  Day { ..day, meals: day.meals.map(meal => Meal { ..meal, peak: 0 }) }
}

test "treats come out of the meals in whole quarters, from the last meal back" {
  day = Day(three_meals())
  expect sizes(day) == "1 1 1"
  expect sizes(day.with_treat(treat(1))) == "1 1 ¾"
  expect sizes(day.with_treat(treat(2))) == "1 1 ¾"
  expect sizes(day.with_treat(treat(3))) == "1 ¾ ¾"
  expect day.with_treat(treat(3)).without_treat("3") == day
}

test "treats can go over the allowance, and then there's nothing for meals" {
  day = Day(three_meals()).with_treat(treat(27))
  expect sizes(day) == "0 0 0"
  expect day.totals()
    == Totals { allowance: 24, meals: 0, treats: 27, set_aside: 0, left: 0, over: 3 }
}

test "a meal is missed two hours after its time, and its portion is set aside" {
  expect Day(three_meals()).as_of(minute("09:59")).meals[0].status is :waiting
  day = Day(three_meals()).as_of(minute("10:00"))
  expect day.meals[0].status is :missed and sizes(day) == "1 1 1"
  expect day.totals()
    == Totals { allowance: 24, meals: 0, treats: 0, set_aside: 8, left: 16, over: 0 }
}

test "a missed meal doesn't pay for later treats" {
  expect sizes(Day(three_meals()).as_of(minute("10:00")).with_treat(treat(8))) == "1 ½ ½"
}

test "later meals don't make up for a missed one when a treat is taken back" {
  day = Day(three_meals()).with_treat(treat(18)).as_of(minute("10:00"))
  expect sizes(day) == "¼ ¼ ¼"
  expect sizes(day.without_treat("18")) == "¼ 1 1"
}

test "later meals don't make up for a missed one when the usual portions are uneven" {
  usual = Day(Plan { ..three_meals(), allowance: 8 })
  expect sizes(usual) == "½ ¼ ¼"
  (worth, portions) = each((1, "¼ ¼ ¼"), (8, "0 ¼ ¼"))
  day = usual.with_treat(treat(worth)).as_of(minute("10:00"))
  expect sizes(day.without_treat("{worth}")) == portions
}

type Quarters = Int where 3 <= it <= 80

test "no meal is larger after a missed breakfast than after an eaten one" (
  quarters: Quarters,
  early: TreatWorth,
  late: TreatWorth,
  is_taken_back: Bool,
) {
  morning = Day(Plan { ..three_meals(), allowance: quarters * 2 }).with_treat(treat(early))
  var meals = copy morning.meals
  meals[0].status = :fed(by("ann"))
  var days = [morning.as_of(minute("10:00")), Day { ..morning, meals }]
  for edit day in days {
    day = day.with_treat(Treat { ..treat(late), id: "late" })
    if is_taken_back { day = day.without_treat("{early}") }
  }

  for i in 1..3 { expect days[0].meals[i].portion <= days[1].meals[i].portion }
}
