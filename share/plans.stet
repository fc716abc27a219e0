// What an owner decides about a pet's food. A form shows the message that follows each `where`.
import time { TimeOfDay }
import ./names { Name }
import ./scoops { Portion, max_allowance, quarter, scoop }

pub const max_mealtimes = 8
pub const max_treat_kinds = 12
pub const max_treat_worth = 4 * scoop

pub type Allowance = Int
  where quarter <= it <= max_allowance and it % quarter == 0, "Choose from ¼ to 20 scoops."

pub type TreatWorth = Int where 0 <= it <= max_treat_worth, "Choose up to 4 scoops."

pub data Mealtime { key id: Int, name: Name, time: TimeOfDay }
pub data TreatKind { key id: Int, name: Name, worth: TreatWorth = quarter }

pub data Plan { allowance: Allowance, mealtimes: List<Mealtime>, treat_kinds: List<TreatKind> }
  where 1 <= mealtimes.size <= max_mealtimes, "Have from 1 to 8 mealtimes.",
    are_distinct(mealtimes.map(meal => (meal.id, meal.name))), "Give each meal its own name.",
    are_spaced(mealtimes), "Keep mealtimes at least an hour apart.",
    allowance >= mealtimes.size * quarter, "Allow at least ¼ scoop for each meal.",
    treat_kinds.size <= max_treat_kinds, "Have at most 12 kinds of treat.",
    are_distinct(treat_kinds.map(kind => (kind.id, kind.name))), "Give each treat its own name."

// Whether no two rows have the same id, or the same name.
fn are_distinct(rows: [(Int, Text)]) -> Bool {
  rows.all(row => rows.count(other => other.0 == row.0 or other.1.trim() == row.1.trim()) == 1)
}

fn are_spaced(mealtimes: [Mealtime]) -> Bool {
  mealtimes.all(meal => mealtimes.count(other => are_close(meal.time, other.time)) == 1)
}

pub fn are_close(a: TimeOfDay, b: TimeOfDay) -> Bool { (minute_of(a) - minute_of(b)).abs() < 60 }

pub fn minute_of(time: TimeOfDay) -> Int { time.hour * 60 + time.minute }

pub fn Plan.has_row(self, id: Int?) -> Bool { @mealtimes.any(row => id == row.id) }

// The mealtimes in order, each with what it gets on a day without treats.
pub fn Plan.usual_portions(self) -> List<(Mealtime, Portion)> {
  claim every i, usual in result {
    usual.1 == scoops.even_part(@allowance / quarter, @mealtimes.size, i) * quarter
  }

  claim is_permutation(result.map(usual => usual.0), @mealtimes)
  claim every j in 0..result.size {
    every i in 0..j {
      result[i].0.time <= result[j].0.time and are_apart(result[i].0, result[j].0)
    }
  }

  proof mealtimes_are_apart(self)
  var portions = List<(Mealtime, Portion)>(), left: scoops.Amount = @allowance
  in_order = @mealtimes.sorted_by(meal => meal.time)
  for i, mealtime in in_order {
    invariant portions.map(usual => usual.0) == in_order[..i]

    proof scoops.deals_in_turn(@allowance / quarter, @mealtimes.size, left, @mealtimes.size - i)
    portion = scoops.first_share(left, @mealtimes.size - i)
    portions.push((mealtime, portion))
    left -= portion
  }

  portions
}

pub spec fn are_apart(a: Mealtime, b: Mealtime) -> Bool {
  a.id != b.id and a.name.trim() != b.name.trim() and not are_close(a.time, b.time)
}

proof fn mealtimes_are_apart(plan: Plan) {
  spec all = plan.mealtimes
  claim every j in 0..all.size {
    every i in 0..j { are_apart(all[i], all[j]) }
  }
}
