import ../../share/plans { three_meals }
import ./day { Totals, by, minute, sizes, treat }
import ./drawn_days { Run, Step }
import ./replanning { added_at }

fn claimed(day: Day, index: Int, time: Str) -> Day {
  claim_meal(day.as_of(minute(time)), index, minute(time), by("ann"))
}

test "a second claim is told who has the meal, before and after it's confirmed" {
  day = claimed(Day(three_meals()), 0, "08:00")
  expect claim_meal(day, 0, minute("08:00"), by("bo")) fails e and e == :being_fed(by("ann"))
  expect confirm(day, 0, 8, by("bo")) fails e and e == :being_fed(by("ann"))
  fed = confirm(day, 0, 8, by("ann"))
  expect claim_meal(fed, 0, minute("08:00"), by("bo")) fails e and e == :already_fed(by("ann"))
}

test "a meal can be claimed from two hours early until the next one opens" {
  day = Day(three_meals())
  expect claimed(day, 0, "05:59") fails :too_early
  expect sizes(claimed(day, 0, each("06:00", "10:59"))) == "1 1 1"
  expect claimed(day, 0, "11:00") fails :too_late
}

test "a meal isn't confirmed without a claim, or claimed without food" {
  expect confirm(Day(three_meals()), 0, 8, by("ann")) fails :not_claimed
  expect claimed(Day(three_meals()).with_treat(treat(23)), 0, "08:00") fails :nothing_left
}

test "treats only shrink a claimed portion once the later meals are used up" {
  day = claimed(Day(three_meals()), 0, "08:00")
  expect sizes(day.with_treat(treat(12))) == "1 ¼ ¼"
  squeezed = day.with_treat(treat(19))
  expect sizes(squeezed) == "½ 0 0"
  expect confirm(squeezed, 0, 8, by("ann")) fails :portion_changed(4)
  expect sizes(squeezed.without_treat("19")) == "1 1 1"
}

test "recording more of one meal cuts another that's claimed" {
  day = claimed(claimed(Day(three_meals()), 0, "08:00"), 1, "13:00").with_treat(treat(12))
  expect sizes(day) == "1 ½ 0"
  fed = record_more(day, 1, 8, by("ann"))
  expect sizes(fed) == "½ 1 0" and fed.totals().over == 0
  expect confirm(fed, 0, 8, by("ann")) fails :portion_changed(4)
}

test "a claim that's given up late is a missed meal, and enlarges no other" {
  day = reopen(claimed(Day(three_meals()), 0, "08:00"), 0, minute("10:30"))
  expect day.meals[0].status is :missed and sizes(day) == "1 1 1"
}

test "a late meal that's given back or undone sets aside all that it did before" {
  missed = Day(three_meals()).as_of(minute("10:00")).with_treat(treat(16)).with_treat(treat(4))
  late = claimed(missed, 0, "10:30")
  expect sizes(missed) == "1 0 0" and sizes(late) == "½ 0 0"

  day = reopen(
    each(late, confirm(late, 0, 4, by("ann")), record_more(late, 0, 6, by("ann"))),
    0,
    minute("10:35"),
  )
  expect sizes(day.without_treat("16")) == "1 ¾ ¾"
  expect day == missed
}

test "a claim that's given up late takes nothing from the later meals" {
  small = Day(three_meals()).with_treat(treat(18))
  day = claimed(small, 0, each("08:00", "10:15")).without_treat("18")
  expect sizes(day) == "¼ 1½ 1¼" and sizes(reopen(day, 0, minute("10:30"))) == "¼ 1½ 1¼"
}

test "a missed meal can't be claimed late if treats have since left nothing for it" {
  missed = Day(three_meals()).as_of(minute("10:00"))
  expect claimed(missed.with_treat(treat(23)), 0, "10:30") fails :nothing_left
  expect sizes(claimed(missed.with_treat(treat(22)), 0, "10:30")) == "¼ 0 0"
}

fn recorded(day: Day, index: Int, time: Str, served: Int) -> Day {
  record_unclaimed(day.as_of(minute(time)), index, minute(time), served, by("ann"), time)
}

test "recording more than a meal's portion shrinks the rest, and recording less enlarges none" {
  (served, portions, set_aside, left, over) =
    each((4, "½ 1 1", 4, 16, 0), (12, "1½ ¾ ¾", 0, 12, 0), (160, "20 0 0", 0, 0, 136))
  day = recorded(Day(three_meals()), 0, each("06:00", "12:00"), served)
  totals = day.totals()
  expect sizes(day) == portions
  expect (totals.meals, totals.set_aside, totals.left, totals.over)
    == (served, set_aside, left, over)
}

test "a meal isn't recorded early, at an odd size, or over someone's claim or serving" {
  day = Day(three_meals())
  expect recorded(day, 0, "05:59", 8) fails :too_early
  expect recorded(day, 0, "08:00", each(-2, 0, 7, 162)) fails :outside_range(2, 160)
  expect recorded(claimed(day, 0, "08:00"), 0, "12:00", 8) fails :being_fed(_)
  expect recorded(recorded(day, 0, "08:00", 8), 0, "12:00", 8) fails :already_fed(_)
}

test "a missed meal that's recorded goes on holding the later ones to their usual size" {
  missed = Day(three_meals()).with_treat(treat(20)).as_of(minute("11:00"))
  expect sizes(recorded(missed.without_treat("20"), 0, "11:00", 2)) == "¼ 1 1"
  expect sizes(recorded(missed, 0, "11:00", 2).without_treat("20")) == "¼ 1 1"
}

test "undoing a recorded meal leaves the day as if it had never been recorded" {
  day = each(Day(three_meals()), added_at("10:00"))
  (first, then) = each(("09:00", "09:59"), ("09:00", "10:00"), ("10:15", "10:30"))
  fed = recorded(day, 0, first, each(2, 8, 40))
  expect reopen(fed, 0, minute(then)) == day.as_of(minute(then))
}

test "leftovers are set aside, even on a day whose portions would be spread differently now" {
  // Breakfast is small, so the rest grow when the treat is taken back. Then lunch is missed.
  small = confirm(claimed(Day(three_meals()).with_treat(treat(20)), 0, "08:00"), 0, 2, by("ann"))
  day = small.without_treat("20").as_of(minute("15:00"))
  noted = note_leftovers(day, 0, 2, by("bo"))
  expect sizes(day) == "¼ 1½ 1¼" and sizes(noted) == sizes(day)
  expect noted.totals() == Totals { ..day.totals(), meals: 0, set_aside: 14 }
  expect note_leftovers(noted, 0, none, by("bo")) == day
}

test "leftovers are whole quarters of a served meal, and go when it's undone" {
  (day, fed) = (Day(three_meals()), recorded(Day(three_meals()), 0, "08:00", 12))
  unserved = each(day, claimed(day, 0, "08:00"), day.as_of(minute("12:00")))
  expect note_leftovers(unserved, 0, 2, by("bo")) fails :not_served
  expect note_leftovers(fed, 0, each(-2, 0, 3, 14), by("bo")) fails :outside_range(2, 12)
  expect reopen(note_leftovers(fed, 0, 12, by("bo")), 0, minute("09:00")) == day
}

fn skipped(day: Day, index: Int, time: Str) -> Day {
  skip_meal(day.as_of(minute(time)), index, by("owner"))
}

test "a skipped meal's share goes to the waiting ones, until that's taken back in its hours" {
  day = skipped(Day(three_meals()), 0, "07:00")
  expect sizes(day) == "0 1½ 1½" and day.totals() == Day(three_meals()).totals()
  expect day.as_of(minute("10:00")) == day
  expect unskip_meal(day, 0, minute(each("00:00", "09:59"))) == Day(three_meals())
  expect unskip_meal(day, 0, minute("10:00")) fails :hours_over
  expect unskip_meal(day, 1, minute("07:00")) fails :not_skipped
}

test "a skipped meal isn't claimed or skipped again, and one that someone has isn't skipped" {
  (day, held) = (skipped(Day(three_meals()), 0, "05:00"), claimed(Day(three_meals()), 0, "08:00"))
  expect claimed(day, 0, each("05:00", "08:00", "12:00")) fails e and e == :skipped(by("owner"))
  expect skipped(day, 0, "08:00") fails :skipped(_)
  expect skipped(held, 0, "08:00") fails :being_fed(_)
  expect skipped(confirm(held, 0, 8, by("ann")), 0, "08:00") fails :already_fed(_)
  expect sizes(skipped(held, 1, "08:00")) == "1 0 2"
}

test "a skipped meal can be recorded once it has opened, and is skipped again if that's undone" {
  day = skipped(Day(three_meals()), 0, "05:00")
  expect recorded(day, 0, "05:59", 4) fails :too_early
  fed = recorded(day, 0, "06:00", 4)
  expect sizes(fed) == "½ 1¼ 1¼" and fed.totals().set_aside == 0
  expect unskip_meal(fed, 0, minute("08:00")) fails :already_fed(_)
  expect reopen(fed, 0, minute(each("08:00", "12:00"))) == day
}

test "skipping a meal that's already over hands its portion to no other" {
  over = each(Day(three_meals()).as_of(minute("10:00")), added_at("10:00"))
  day = skipped(over, 0, "10:30")
  expect sizes(day) == "1 1 1" and day.totals() == over.totals()
  expect reopen(recorded(day, 0, "10:30", each(2, 40)), 0, minute("10:30")) == day
  expect unskip_meal(day, 0, minute("09:00")) == over  // The clock has been moved back.

  small = Day(three_meals()).with_treat(treat(18))
  expect sizes(skipped(small, 0, "10:30").without_treat("18")) == "¼ 1 1"
}

test "after a miss, a skipped meal's share still goes to the later ones, and the missed one's doesn't" {
  day = skipped(Day(three_meals()), 1, "10:30")
  expect sizes(day) == "1 0 2" and sizes(recorded(day, 1, "13:00", 4)) == "1 ½ 1½"
  expect sizes(unskip_meal(day, 1, minute("10:30"))) == "1 1 1"

  small = Day(three_meals()).with_treat(treat(18))
  expect sizes(skipped(small, 1, "10:30").without_treat("18")) == "¼ 0 2"
}

test "later meals don't make up for what a missed one would have gained by a skip" {
  day = skipped(Day(three_meals()), 1, "07:00").with_treat(treat(20)).as_of(minute("10:00"))
  expect sizes(day.without_treat("20")) == "¼ 0 1½"
  expect sizes(unskip_meal(day.without_treat("20"), 1, minute("10:00"))) == "¼ ¾ ¾"
}

// Skips, records and new plans can rightly make a meal larger, or take a pet over its allowance.
type EverydayStep = Step
  where it is :pass(_) | :give(_) | :take_back(_) | :claim_open | :confirm_any(_) | :reopen_any(_)

test "whatever people do, no meal is over its usual size or takes the pet over its allowance" (
  steps: List<EverydayStep>,
) {
  start = Run { day: Day(three_meals()), plan: three_meals(), now: minute("06:00") }
  var is_taken_back = false
  for turn in start.play(steps.map(step => copy step)) {
    Run { day, now, .. } = turn.after
    expect [0, 1, 2].count(i => claim_refusal(day, i, now) is none) <= 1
    if turn.step is :confirm_any(_) { expect day.totals().over == 0 }

    // Taking a treat back after a small meal rightly leaves more for the later ones.
    if turn.step is :take_back(_) { is_taken_back = true }
    expect day.meals.all(meal => meal.portion <= 8) or is_taken_back
  }
}
