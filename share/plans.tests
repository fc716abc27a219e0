pub fn at(text: Str) -> TimeOfDay { TimeOfDay.parse(text) else panic("not a time") }

pub const biscuit = 1
pub const chew = 2
pub const bone = 3

// Three scoops, over meals at 8:00, 13:00 and 18:00. A biscuit counts for ⅛, a chew for ½, and a
// bone for 2½.
pub fn three_meals() -> Plan {
  Plan {
    allowance: 3 * scoop,
    mealtimes: [
      Mealtime { id: 3, name: "Dinner", time: at("18:00") },
      Mealtime { id: 1, name: "Breakfast", time: at("08:00") },
      Mealtime { id: 2, name: "Lunch", time: at("13:00") },
    ],
    treat_kinds: [
      TreatKind { id: biscuit, name: "Biscuit", worth: 1 },
      TreatKind { id: chew, name: "Chew", worth: 4 },
      TreatKind { id: bone, name: "Bone", worth: 20 },
    ],
  }
}

test "the usual portions are in order of time, however the mealtimes were entered" {
  plan = Plan { ..three_meals(), allowance: 10 * quarter }
  expect plan.usual_portions().map(((meal, portion)) => "{meal.name} {scoops.figure(portion)}")
    == ["Breakfast 1", "Lunch ¾", "Dinner ¾"]
}

test "mealtimes may be an hour apart, but no closer" {
  expect not are_close(at("08:00"), at("09:00"))
  expect are_close(at("08:59"), at("08:00")) and are_close(at("08:00"), at("08:59"))
}

test "rows can't share an id or a name" {
  expect are_distinct([(1, "Tea"), (2, "Supper")])
  expect not are_distinct([(1, "Tea"), (1, "Supper")])
  expect not are_distinct([(1, "Tea"), (2, "Tea ")])
}
