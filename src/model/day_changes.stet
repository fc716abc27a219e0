// What one person's change may do to a day. `State.rules` holds every mutation to these. They're
// written apart from the checks that the mutations make, so that one slip can't get past both.
import ./day { Day }
import ./meal { Meal }

pub data Actor { id: Text, is_owner: Bool, now: Moment }

// A day is none before it's first saved, and after it's removed.
pub fn Actor.may_turn(self, before: Day?, after: Day?) -> Bool {
  if after is some(day) {
    if not claims_are_fair(before, day, @id) { return false }
    if not @notes_are_fair(before, day) { return false }
    if not new_treats_are_own(before, day, @id) { return false }
  }

  earlier = before else return true
  @is_owner or keeps_others_deeds(earlier, after, @id, @now)
}

fn meal_in(day: Day?, name: Str) -> read Meal? {
  (try day).meals.first_where(meal => meal.name == name)
}

// Each meal that's newly claimed or recorded is the user's own, and nobody had it. Each new
// confirmation is of their own claim.
fn claims_are_fair(before: Day?, after: Day, user_id: Str) -> Bool {
  after.meals.all(meal => {
    feeder = meal.feeder() else return true
    earlier = meal_in(before, meal.name)?.status else :waiting
    earlier == meal.status
      or (feeder.user_id == user_id and match (earlier, meal.status) {
        (:waiting | :missed, :claimed(_)) => true
        (:waiting | :missed | :skipped(_), :fed(_)) => meal.unclaimed_portion is not none
        (:claimed(held), :fed(_)) => held.stamp.user_id == user_id
        else => false
      })
  })
}

// Each new note of leftovers is the user's own. Unless they're an owner, another person's is still
// there, or its meal has been undone.
fn Actor.notes_are_fair(self, before: Day?, after: Day) -> Bool {
  after.meals.all(meal => {
    earlier = meal_in(before, meal.name)?.leftovers
    if meal.leftovers == earlier { return true }
    if meal.leftovers is some(note) and note.stamp.user_id != @id { return false }
    replaced = earlier else return true
    replaced.stamp.user_id == @id or @is_owner or meal.status is not :fed(_)
  })
}

// Only an owner skips a meal, in their own name and if nobody has it, or takes a skip back.
// Otherwise a skip stays on the day, even while its meal is recorded.
pub fn Actor.skips_are_fair(self, before: Day?, after: Day) -> Bool {
  if before is some(day)
      and day.meals.any(
        was => was.skipper() is not none and not after.meals.any(meal => meal.name == was.name)
      ) {
    return false
  }

  after.meals.all(meal => {
    was = meal_in(before, meal.name)
    if meal.skipper() == was?.skipper() { return true }
    @is_owner and match (was?.status else :waiting, meal.status) {
      (:waiting | :missed, :skipped(stamp)) => stamp.user_id == @id
      (:skipped(_), :waiting | :missed) => true
      else => false
    }
  })
}

// Only a served meal has leftovers, and no more than was served.
pub fn leftovers_fit(day: Day) -> Bool {
  day.meals.all(meal => {
    note = meal.leftovers else return true
    meal.status is :fed(_) and 0 < note.amount <= meal.portion
  })
}

fn new_treats_are_own(before: Day?, after: Day, user_id: Str) -> Bool {
  after.treats.all(
    treat => treat.stamp.user_id == user_id or (before is some(day) and day.treats.has(treat))
  )
}

// Other people's meals and treats are still there, apart from a claim that has stalled.
fn keeps_others_deeds(before: Day, after: Day?, user_id: Str, now: Moment) -> Bool {
  day = after else return false
  before.treats.all(treat => treat.stamp.user_id == user_id or day.treats.has(treat))
    and before.meals.all(meal => {
      feeder = meal.feeder() else return true
      feeder.user_id == user_id
        or meal.is_stalled(now)
        or meal_in(after, meal.name)?.status == meal.status
    })
}

// A meal is recorded at no more than it was claimed with, or else remembers the portion that it
// had. It stays so until it's undone.
pub fn keeps_servings(before: Day, after: Day) -> Bool {
  after.meals.all(meal => {
    if meal.status is not :fed(_) { return true }
    was = before.meals.first_where(it => it.name == meal.name) else return false
    match was.status {
      :claimed(held) => meal.portion <= held.portion and meal.unclaimed_portion is none
      :fed(_) => meal.portion == was.portion and meal.unclaimed_portion == was.unclaimed_portion
      :waiting | :missed | :skipped(_) => meal.portion > 0 and meal.unclaimed_portion == was.portion
    }
  })
}

// What was set aside for a missed meal still is, even if it's being served late. If it wasn't
// recorded, an owner may rename it, resize it by a new allowance, or move it to a time at which
// it's waiting.
pub fn Actor.keeps_set_aside(self, before: Day, after: Day) -> Bool {
  before.meals.all(was => {
    if set_aside(was) is none { return true }
    if not @is_owner or not was.is_unrecorded() {
      return after.meals.any(meal => meal.name == was.name and set_aside(meal) == set_aside(was))
    }

    successors(was, after).any(
      meal => set_aside(meal) == set_aside(was) or match meal.status {
        :missed => after.allowance != before.allowance
        :waiting => meal.time != was.time
        else => false
      }
    )
  })
}

// What a meal may have become. If it hasn't kept its row, it has kept its name or its time.
fn successors(was: Meal, day: Day) -> List<Meal> {
  if day.meals.first_where(meal => meal.shares_row(was)) is some(found) { return [found] }
  day.meals.filter(meal => meal.is_called(was.name) or meal.time == was.time)
}

fn set_aside(meal: Meal) -> Int? {
  if meal.status is :missed { return meal.portion }
  if meal.status is :skipped(_) and meal.missed_portion is not none { return meal.portion }
  try meal.missed_portion
}
