// What one pet has had on one day, and what it has still to come.
import server/store
import ../../share/plans { Allowance, Plan, TreatWorth }
import ../../share/scoops { Amount, even_part, quarter }
import ./meal { Leftovers, Meal, Stamp, are_distinct, are_in_order, closing_minute }
import ./miss_limit { has_miss, has_no_skips, usual_share }
import ./portions { are_even, claims_come_first, due, promised, shortfall, spent }

// A treat keeps the name and the worth that its kind had when it was given.
pub data Treat { id: Text, name: Text, worth: TreatWorth, stamp: Stamp }

// No Day can be made or saved whose portions are over its remainder or uneven, or that has the same
// meal twice.
pub type Day {
  pub readonly allowance: Allowance,
  pub readonly meals: List<Meal>,
  pub readonly treats: List<Treat>,
} where promised(meals) <= max(0, allowance - total_worth(treats) - spent(meals))
  // allow(slow-guard): meals are an hour apart, so a day has at most 24.
  claim are_in_order(@meals)
    and are_distinct(@meals)
    and are_even(@meals)
    and claims_come_first(@meals)

pub Day is store.Row

pub fn total_worth(treats: [Treat]) -> Int { treats.sum(treat => treat.worth) }

// A day on which nothing has happened yet.
pub fn Day.new(plan: Plan) -> Day { portioned(plan.allowance, usual_meals(plan), []) }

pub fn usual_meals(plan: Plan) -> List<Meal> {
  claim are_in_order(result) and are_distinct(result)

  // They're the plan's mealtimes, and nothing has happened to them.
  claim result.size == plan.mealtimes.size
  claim every i, meal in result {
    meal.portion == even_part(plan.allowance / quarter, result.size, i) * quarter
  }

  claim every meal in result {
    plan.mealtimes.any(
      it => meal == Meal { name: it.name, time: it.time, portion: meal.portion, row_id: it.id }
    )
  }

  claim every it in plan.mealtimes {
    result.any(meal => meal.name == it.name and meal.time == it.time and meal.row_id == it.id)
  }

  plan.usual_portions().map(((usual, portion)) => Meal {
    name: usual.name,
    time: usual.time,
    portion,
    row_id: usual.id,
  })
}

// Makes a day of these, with new portions for the meals that are still to come. The portions and
// peaks that the waiting ones come with matter, since the limit after a miss goes by them. So pass
// them as they stood, or as a `before_` function in miss_limit.stet gives them.
pub fn portioned(allowance: Allowance, take meals: List<Meal>, take treats: List<Treat>) -> Day {
  proved require are_in_order(meals) and are_distinct(meals)
  claim never panics
  claim result.allowance == allowance and result.treats == old treats
  claim result.is_shared_out()
  claim result.has_meals(old meals)
  claim result.follows(old meals)

  // While the pet is still to get anything, its meals and treats are within its allowance, even
  // counting the meals that it missed.
  claim if result.meals.any(meal => meal.status is :waiting | :claimed(_) and meal.portion > 0) {
    result.meals.sum(meal => meal.portion) + result.treats.sum(treat => treat.worth) <= allowance
  }

  // Whatever has been missed, a waiting meal only shrinks to its even share of what's left.
  claim every i, was in old meals {
    if was.status is :waiting {
      result.meals[i].portion
        >= min(was.portion, due(allowance - total_worth(result.treats), result.meals, i))
    }
  }

  // After a miss, no meal that's waiting is larger than on a day when nothing goes wrong, unless
  // skips have had a part in it, or a waiting meal has already had that much.
  claim every i, meal in result.meals {
    if has_no_skips(result.meals)
        and meal.status is :waiting
        and result.meals.any(other => other.counts_as_miss()) {
      meal.portion <= even_part(allowance / quarter, result.meals.size, i) * quarter
        or (old meals).any(
          was => was.status is :waiting and meal.portion <= max(was.portion, was.peak)
        )
    }
  }

  spec before = meals
  settled = miss_limit.spread_within_limit(allowance, total_worth(treats), meals)

  proof miss_limit.same_usual_shares(allowance, before, settled)
  proof portions.same_dues(allowance - total_worth(treats), before, settled)
  prove settled.sum(meal => meal.portion) <= promised(settled) + spent(settled)
  prove every i in 0..before.size {
    if has_no_skips(settled) and settled[i].status is :waiting {
      usual_share(allowance, settled, i)
        <= even_part(allowance / quarter, settled.size, i) * quarter
    }
  } by {
    if has_no_skips(settled) and settled[i].status is :waiting {
      miss_limit.usual_without_skips(allowance, settled, i)
    }
  }

  Day { allowance, meals: settled, treats }
}

// It has just these meals, though those that are to come may have other portions.
pub spec fn Day.has_meals(self, meals: [Meal]) -> Bool {
  @meals.size == meals.size and every i in 0..meals.size { @meals[i].continues(meals[i]) }
}

// Its portions and peaks are the fair ones for these meals.
pub spec fn Day.follows(self, meals: [Meal]) -> Bool {
  miss_limit.follows(@allowance, total_worth(@treats), meals, @meals)
}

// Every meal has its fair portion.
pub spec fn Day.is_shared_out(self) -> Bool {
  miss_limit.is_shared_out(@allowance, @treats.sum(treat => treat.worth), @meals)
}

// However a day has come about, no waiting meal is larger than it would be if the missed ones had
// been eaten.
pub proof fn misses_enlarge_no_meal(day: Day, stamp: Stamp) {
  spec eaten = day.meals.map(meal => if meal.status is :missed {
    Meal { ..meal, status: :fed(stamp), unclaimed_portion: none }
  } else {
    Meal { ..meal, missed_portion: none }
  })

  spec other = portioned(day.allowance, eaten, day.treats)

  claim every i in 0..day.meals.size {
    if day.meals[i].status is :waiting { day.meals[i].portion <= other.meals[i].portion }
  }

  spec budget = day.allowance - total_worth(day.treats)
  portions.same_dues(budget, day.meals, other.meals)
  prove every i in 0..day.meals.size {
    if day.meals[i].status is :waiting { day.meals[i].portion <= due(budget, day.meals, i) }
  } by {
    portions.even_is_within_due(budget, day.meals, i)
  }
}

// A waiting meal has no more than is due to it, on this day or one that counts the same.
pub proof fn dues_cover_portions(day: Day, meals: [Meal]) {
  require meals.size == day.meals.size
  require every i, was in day.meals { portions.spends_alike(was, meals[i]) }

  spec budget = day.allowance - total_worth(day.treats)
  claim every i, was in day.meals {
    if was.status is :waiting { was.portion <= due(budget, meals, i) }
  }

  portions.same_totals(day.meals, meals)
  prove every i, was in day.meals {
    if was.status is :waiting { was.portion <= due(budget, meals, i) }
  } by {
    portions.same_totals(day.meals[..i], meals[..i])
    if was.status is :waiting { portions.even_is_within_due(budget, day.meals, i) }
  }
}

// The day as it stands at this minute. Nothing is saved when a meal is missed, so whatever reads or
// changes a day calls this first.
pub fn Day.as_of(self, minute: Int) -> Day {
  // Missing a meal changes no portion.
  claim result.allowance == @allowance and result.treats == @treats
  claim result.meals.size == @meals.size
  claim every i in 0..@meals.size { result.meals[i].portion == @meals[i].portion }

  // A meal that nobody has claimed is missed just when its hours are over.
  claim every i in 0..@meals.size {
    if @meals[i].status is :waiting {
      result.meals[i]
        == if minute >= closing_minute(@meals, i) {
          Meal { ..@meals[i], status: :missed }
        } else {
          @meals[i]
        }
    }
  }

  // Time never takes a meal from the person who claimed or fed it.
  claim every i in 0..@meals.size { @meals[i].status is :waiting or result.meals[i] == @meals[i] }

  Day { ..self, meals: mark_missed(@meals, minute) }
}

pub fn mark_missed(meals: [Meal], minute: Int) -> List<Meal> {
  claim result.size == meals.size
  claim every i, meal in meals {
    result[i]
      == if meal.status is :waiting and minute >= closing_minute(meals, i) {
        Meal { ..meal, status: :missed }
      } else {
        meal
      }
  }

  var marked = List<Meal>()
  for i, meal in meals {
    is_missed = meal.status is :waiting and minute >= closing_minute(meals, i)
    marked.push(if is_missed { Meal { ..meal, status: :missed } } else { meal })
  }

  marked
}

pub fn Day.with_served(self, index: Int, stamp: Stamp) -> Day {
  proved require 0 <= index < @meals.size and @meals[index].status is :claimed(_)

  var meals = copy @meals
  meals[index].status = :fed(stamp)
  Day { ..self, meals }
}

pub fn Day.with_leftovers(self, index: Int, leftovers: Leftovers?) -> Day {
  proved require 0 <= index < @meals.size and @meals[index].status is :fed(_)

  var meals = copy @meals
  meals[index].leftovers = leftovers
  Day { ..self, meals }
}

// Makes a meal that row's, unless the row already has one.
pub fn Day.attach(edit self, index: Int, row_id: Int) {
  proved require 0 <= index < @meals.size

  if not @meals.any(meal => meal.row_id == row_id) { @meals[index].row_id = row_id }
}

pub fn Day.rename(edit self, index: Int, name: Str) {
  proved require 0 <= index < @meals.size and not @meals.any(meal => meal.is_called(name))

  @meals[index].name = name
}

pub fn Day.with_treat(self, treat: Treat) -> Day {
  claim result.treats == @treats + [treat]
  claim result.totals().left <= @totals().left
  claim result.allowance == @allowance and result.has_meals(@meals) and result.is_shared_out()

  // It shrinks a waiting meal only to its even share of what's left.
  claim every i, was in @meals {
    if was.status is :waiting {
      result.meals[i].portion
        >= min(was.portion, due(@allowance - total_worth(result.treats), result.meals, i))
    }
  }

  // After a miss, the meal can go back up to what it had, and is allowed no more than it was.
  claim every i, was in @meals {
    if was.status is :waiting and has_miss(@meals) {
      was.portion <= max(usual_share(@allowance, @meals, i), result.meals[i].peak)
        and if @is_shared_out() {
          result.meals[i].portion <= was.portion and result.meals[i].peak == was.peak
        }
    }
  }

  noted = miss_limit.before_treat(@allowance, @meals)
  proof miss_limit.same_usual_shares(@allowance, @meals, noted)
  proof if @is_shared_out() {
    prove noted == @meals
    spec budget = @allowance - total_worth(@treats)
    portions.less_is_due(budget, budget - treat.worth, @meals)
  }

  treated = portioned(@allowance, noted, @treats + [treat])
  proof portions.same_totals(@meals, treated.meals)
  treated
}

pub fn Day.without_treat(self, id: Str) -> Day {
  // Just that treat goes, and only the meals to come get its food back.
  claim result.treats == @treats.filter(treat => treat.id != id)
  claim result.allowance == @allowance and result.has_meals(@meals) and result.is_shared_out()
  claim result.follows(@meals)

  portioned(@allowance, @meals, @treats.filter(treat => treat.id != id))
}

pub proof fn taking_back_undoes_a_treat(day: Day, treat: Treat) {
  require every other in day.treats { other.id != treat.id }

  spec undone = day.with_treat(treat).without_treat(treat.id)

  // However a day has come about, no waiting meal is any the worse.
  claim every i, was in day.meals {
    if was.status is :waiting { undone.meals[i].portion >= was.portion }
  }

  claim if day.is_shared_out() { undone == day }

  if day.with_treat(treat) returns treated and treated.without_treat(treat.id) returns after {
    prove after.treats == day.treats and after.has_meals(day.meals)
    miss_limit.same_usual_shares(day.allowance, day.meals, treated.meals)
    miss_limit.same_usual_shares(day.allowance, day.meals, after.meals)
    portions.same_dues(day.allowance - total_worth(day.treats), day.meals, treated.meals)
    dues_cover_portions(day, treated.meals)
    prove every i, was in day.meals {
      if was.status is :waiting { after.meals[i].portion >= was.portion }
    }

    if not day.is_shared_out() { return }
    if has_miss(day.meals) {
      miss_limit.limits_stay(day.allowance, day.meals, treated.meals)
    }

    prove every i in 0..day.meals.size { after.meals[i].portion == day.meals[i].portion }
    prove every i in 0..day.meals.size { after.meals[i] == day.meals[i] }
  }
}

// Whether there's a quarter scoop that no meal will get, as when a treat is taken back after a
// miss.
pub fn Day.has_spare_food(self) -> Bool { @totals().left - promised(@meals) >= quarter }

// Where the allowance has gone. `set_aside` is what earlier meals hold of it, but wasn't eaten.
pub data Totals { allowance: Int, meals: Int, treats: Int, set_aside: Int, left: Int, over: Int }

pub fn Day.totals(self) -> Totals {
  claim result.meals + result.treats + result.set_aside + result.left == @allowance + result.over
  claim promised(@meals) <= result.left
  claim result.treats == @treats.sum(treat => treat.worth)

  // What the pet left isn't eaten, and can't take it over its allowance.
  claim result.meals == @meals.sum(meal => match (meal.status, meal.leftovers) {
    (:fed(_), some(note)) => meal.portion - note.amount
    (:fed(_), none) => meal.portion
    else => 0
  })

  claim result.over == max(0, result.meals + result.treats - @allowance)
  claim result.left == max(
    0,
    @allowance
      - result.treats
      - @meals.sum(meal => if meal.status is :fed(_) | :missed | :skipped(_) {
        meal.portion
      } else {
        0
      })
      - shortfall(@meals),
  )

  meals = @meals.sum(meal => meal.eaten())
  treats = total_worth(@treats)
  uneaten = @allowance - meals - treats
  left = max(0, @allowance - treats - spent(@meals))
  Totals {
    allowance: @allowance,
    meals,
    treats,
    set_aside: max(0, uneaten) - left,
    left,
    over: max(0, -uneaten),
  }
}
