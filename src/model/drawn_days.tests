// Whole days, on which anything may happen in any order. A test draws a start and some steps, and
// checks each turn that `Run.play` gives it.
import time { TimeOfDay }
import ../../share/plans { Mealtime, Plan }
import ./day { Day, by, treat }
import ./feeding {
  claim_meal, claim_refusal, confirm, note_leftovers, record_more, record_refusal, record_unclaimed,
  reopen, skip_meal, skip_refusal, unskip_meal, unskip_refusal,
}
import ./replanning { first_day, replanned }

// There are few names and rows, so that two plans often share one.
type RowId = Int where 0 <= it < 8
type MealName = breakfast | morning | lunch | tea | dinner | supper
type HalfHour = Int where 0 <= it < 48
type Quarters = Int where 6 <= it <= 30
pub type Minutes = Int where 0 <= it <= 400
type Served = Int where 1 <= it <= 12
pub type Worth = Int where 0 <= it <= 32

data Row { id: RowId, name: MealName, slot: HalfHour }
pub data Sketch { quarters: Quarters, first: Row, others: List<Row> }

// Leaves out each mealtime that clashes with an earlier one.
pub fn Sketch.plan(self) -> Plan {
  var chosen = List<Row>()
  for row in [@first] + @others {
    if chosen.all(
      it => it.id != row.id and it.name != row.name and (it.slot - row.slot).abs() >= 2
    ) {
      chosen.push(row)
    }
  }

  mealtimes = chosen.map(row => Mealtime {
    id: row.id,
    name: row.name.name,
    time: TimeOfDay.from_ms_since_midnight(row.slot * 1_800_000),
  })

  Plan { allowance: @quarters * 2, mealtimes, treat_kinds: [] }
}

pub type Step =
  | pass(Minutes)
  | turn_clock_back
  | give(Worth)
  | take_back(u8)
  | claim_open
  | confirm_any(u8)
  | record_whole
  | record_any(u8, Served)
  | leave(u8, Served)
  | reopen_any(u8)
  | skip_any(u8)
  | unskip_any(u8)
  | replan(Sketch)

// A day that's under way, with the plan that it's on and the minute that it has reached.
pub data Run { day: Day, plan: Plan, now: Int }

// A step that applied, the day before it, and where it led.
pub data Turn { step: Step, before: Day, after: Run }

// Takes the steps in order, leaving out those that don't apply.
pub fn Run.play(self, steps: [Step]) -> List<Turn> {
  var run = copy self, turns = List<Turn>()
  for step in steps {
    after = run.step(step) else continue
    turns.push(Turn { step, before: run.day, after })
    run = after
  }

  turns
}

pub fn Run.after_all(self, steps: [Step]) -> Run { @play(steps).last()?.after else self }

// Gives none if the step doesn't apply to this day.
pub fn Run.step(self, step: Step) -> Run? {
  now = match step {
    :pass(minutes) => min(@now + minutes, 23 * 60 + 59)
    :turn_clock_back => max(0, @now - 60)
    else => @now
  }

  plan = if step is :replan(sketch) { sketch.plan() } else { @plan }
  Run { day: try day_after(@day, @plan, step, now), plan, now }
}

fn day_after(day: Day, plan: Plan, step: Step, now: Int) -> Day? {
  places = List.filled_by(day.meals.size, i => i)
  match step {
    :pass(_) | :turn_clock_back => day.as_of(now)
    :give(worth) => day.with_treat(treat(worth))
    :take_back(n) => day.without_treat(try day.treats.get(n % max(1, day.treats.size))?.id)
    :claim_open => {
      index = try places.find_where(i => claim_refusal(day, i, now) is none)
      claim_meal(day, index, now, by("ann"))
    }
    :confirm_any(n) => {
      held = places.filter(i => day.meals[i].status is :claimed(_) and day.meals[i].portion > 0)
      index = try held.get(n % max(1, held.size))
      confirm(day, index, day.meals[index].portion, by("ann"))
    }
    :record_whole => {
      index =
        try day.meals.find_where(it => it.status is :claimed(held) and held.portion > it.portion)
      :claimed(whole) = day.meals[index].status else panic("it was just found")
      record_more(day, index, whole.portion, by("ann"))
    }
    :record_any(n, quarters) => {
      free = places.filter(i => record_refusal(day, i, now) is none)
      index = try free.get(n % max(1, free.size))
      record_unclaimed(day, index, now, quarters * 2, by("ann"), "{now}")
    }
    :leave(n, quarters) => {
      served = places.filter(i => day.meals[i].status is :fed(_))
      index = try served.get(n % max(1, served.size))
      note_leftovers(day, index, min(quarters * 2, day.meals[index].portion), by("ann"))
    }
    :reopen_any(n) => {
      taken = places.filter(i => day.meals[i].feeder() is not none)
      reopen(day, try taken.get(n % max(1, taken.size)), now)
    }
    :skip_any(n) => {
      free = places.filter(i => skip_refusal(day.meals[i]) is none)
      skip_meal(day, try free.get(n % max(1, free.size)), by("ann"))
    }
    :unskip_any(n) => {
      skipped = places.filter(i => unskip_refusal(day, i, now) is none)
      unskip_meal(day, try skipped.get(n % max(1, skipped.size)), now)
    }
    :replan(sketch) => replanned(day, plan, sketch.plan(), now)
  }
}

// The day on which a pet is added, at any time.
pub data NewPet { sketch: Sketch, slot: HalfHour }

pub fn NewPet.begin(self) -> Run { Run.first_day(@sketch.plan(), @slot * 30) }

pub fn Run.first_day(plan: Plan, now: Int) -> Run { Run { day: first_day(plan, now), plan, now } }

type MealCount = Int where 3 <= it <= 6

// A day on which the later meals have more than usual, which few drawn days reach by themselves.
// Its meals are three hours apart, and the allowance was raised once the first had been served.
pub data Morning { meals: MealCount, quarters: Quarters, raise: Worth }

const first_mealtime = 3 * 60

pub fn Morning.begin(self) -> Run {
  rows = List.filled_by(@meals, i => Row { id: i, name: MealName.all[i], slot: 6 + 6 * i })
  was = Sketch { quarters: @quarters, first: rows[0], others: rows[1..] }.plan()
  plan = Plan { ..was, allowance: was.allowance + @raise * 2 }
  claimed = claim_meal(Day(was), 0, first_mealtime, by("ann"))
  fed = confirm(claimed, 0, claimed.meals[0].portion, by("ann"))
  Run { day: replanned(fed, was, plan, first_mealtime), plan, now: first_mealtime }
}

// Lets time pass before each step, so that more meals are missed.
pub fn with_pauses(steps: [(Minutes, Step)]) -> List<Step> {
  steps.flat_map(((minutes, step)) => [Step.pass(minutes), step])
}
