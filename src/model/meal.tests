import ../../share/plans { at }

// Gives each meal's opening, closing and last call.
fn hours(times: [Str]) -> List<Text> {
  meals = times.map(time => Meal { name: "Meal", time: at(time), portion: 2 })
  List.filled_by(meals.size, i => {
    minutes = [opening_minute(meals, i), closing_minute(meals, i), last_call_minute(meals, i)]
    minutes.map(minute => "{minute / 60}:{(minute % 60).zero_pad(2)}").join(" ")
  })
}

test "a meal is open for two hours on either side, and can be late until the next one opens" {
  expect hours(["08:00", "18:00"]) == ["6:00 10:00 16:00", "16:00 20:00 24:00"]
}

test "meals that are close together share the time between them" {
  expect hours(["08:00", "09:00"]) == ["6:00 8:30 8:30", "8:30 11:00 24:00"]
}

test "a meal near midnight stays within its own day" {
  expect hours(["00:00", "23:59"]) == ["0:00 2:00 21:59", "21:59 24:00 24:00"]
}
