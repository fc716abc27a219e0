// These tests break each rule on purpose. The mutations never do, so nothing else would notice if
// one were weakened.
import time
import ../share/places { Place }
import ../share/plans { Allowance, Plan, at, three_meals }
import ../share/scoops { Portion }
import ./model/day { Treat, portioned, without_rows }
import ./model/household { Invitation }
import ./model/meal { Claim, Leftovers, Meal, Stamp, Status }
import ./model/replanning { first_day }
import ./scenes { dog, family }

const today = time.Date { year: 2027, month: 3, day: 1 }
const yesterday = time.Date { year: 2027, month: 2, day: 28 }
const tomorrow = time.Date { year: 2027, month: 3, day: 2 }

// Ann owns the household and Bo is family. Sam is sitting, and Sid's stay is over.
fn sample_state() -> State {
  var sample = State {}, people = Map<Text, Place>()
  people["ann"] = Place { role: :owner }
  people["bo"] = Place { role: :family }
  people["sam"] = Place { role: :sitter, last_day: today }
  people["sid"] = Place { role: :sitter, last_day: yesterday }
  sample.households.insert("elm", Household { name: "Elm", time_zone: "UTC", members: people })
  change_elm(edit sample, home => { home.invitations["open"] = invitation(24h) })
  change_elm(edit sample, home => { home.invitations["expired"] = invitation(1h) })
  sample.pets.insert("rex", pet_of("elm"))
  sample
}

fn change_elm(edit db: State, change: fn(edit Household)) {
  _ = db.households.update("elm", change)
}

fn invitation(lasting: Duration) -> Invitation {
  Invitation {
    label: "Gran",
    place: family,
    invited_by: "ann",
    expires: today.start_of_day() + lasting,
  }
}

fn pet_of(household_id: Str) -> Private<Pet> {
  Private(household_id, Pet { profile: dog("Rex"), added_on: today })
}

fn is_allowed(user_id: Str, before: State = sample_state(), make_edit: fn(edit State)) -> Bool {
  var after = copy before, tx = saved_state.fake_tx(user_id, today.start_of_day() + 9h)
  make_edit(edit after)
  saved_state.run_rules(before, after, edit tx)
  tx.broken_rule is none
}

// Lists who may make the edit. Mal is a stranger.
fn who_may(before: State = sample_state(), make_edit: fn(edit State)) -> Text {
  ["ann", "bo", "sam", "sid", "mal"].filter(id => is_allowed(id, before, make_edit)).join(" ")
}

test "nobody sets someone else's name" { expect who_may(db => db.names.put("bo", "Bo")) == "bo" }

test "only an owner changes or deletes a household" {
  expect who_may(db => {
    _ = db.households.update("elm", home => { home.name = "Oak" })
  }) == "ann"

  expect who_may(db => {
    db.remove_pet("rex")
    db.households.remove("elm")
  }) == "ann"
}

test "only an owner invites people, gives roles or removes someone else" {
  expect who_may(db => change_elm(edit db, home => { home.invitations["new"] = invitation(24h) }))
    == "ann"
  expect who_may(db => change_elm(edit db, home => { home.members["sid"] = family })) == "ann"
  expect who_may(db => change_elm(edit db, home => { _ = home.members.swap_remove("bo") }))
    == "ann bo"
}

fn lets_stranger_join(code: Str, place: Place) -> Bool {
  is_allowed("mal", db => change_elm(edit db, home => {
    _ = home.invitations.swap_remove(code)
    home.members["mal"] = place
  }))
}

test "a stranger only gets in by using up an open invitation, in the place that it offers" {
  expect lets_stranger_join("open", family)
  expect not lets_stranger_join("open", Place { role: :owner })
  expect not lets_stranger_join(each("expired", "made up"), family)
}

test "only an owner adds, changes or removes a pet" {
  expect who_may(db => db.pets.put("fido", pet_of("elm"))) == "ann"
  expect who_may(db => db.pets.put("rex", Private("elm", Pet {
    profile: dog("Max"),
    added_on: today,
  }))) == "ann"

  expect who_may(db => db.pets.remove("rex")) == "ann"
  expect who_may(db => db.pets.put("rex", pet_of("oak"))) == ""
}

test "only a household's people change its pets' days" {
  expect who_may(db => db.days.put(("rex", today), Private("elm", Day(three_meals()))))
    == "ann bo sam"
}

// Rex's day, with this status for his breakfast, and a treat from each of `givers`.
fn day_with(status: Status, givers: [Str] = []) -> Private<Day> {
  var meals = copy Day(three_meals()).meals
  meals[0].status = status
  treats = givers.map(id => Treat { id, name: "Carrot", worth: 0, stamp: stamp(id) })
  Private("elm", portioned(24, meals, treats))
}

fn stamp(user_id: Str, ago: Duration = 0s) -> Stamp {
  Stamp { user_id, at: today.start_of_day() + 9h - ago }
}

fn claimed_by(user_id: Str, ago: Duration = 0s) -> Status {
  :claimed(Claim { stamp: stamp(user_id, ago), portion: 8 })
}

fn who_may_turn(from: Private<Day>, into: Private<Day>) -> Text {
  var before = sample_state()
  before.days.put(("rex", today), from)
  who_may(before, db => db.days.put(("rex", today), into))
}

test "a meal has one claimer, who alone confirms it" {
  expect who_may_turn(day_with(:waiting), day_with(claimed_by("bo"))) == "bo"
  expect who_may_turn(day_with(claimed_by("bo")), day_with(:fed(stamp("bo")))) == "bo"
  expect who_may_turn(day_with(claimed_by("bo")), day_with(claimed_by("ann"))) == ""
  expect who_may_turn(day_with(claimed_by("bo")), day_with(:fed(stamp("ann")))) == ""
  expect who_may_turn(day_with(:fed(stamp("bo"))), day_with(claimed_by("ann"))) == ""
  expect who_may_turn(day_with(:waiting), day_with(:fed(stamp("bo")))) == ""
}

test "nobody logs a treat in another's name" {
  expect who_may_turn(day_with(:waiting), day_with(:waiting, ["bo"])) == "bo"
}

test "only an owner undoes someone else's meal or treat, unless it's a stalled claim" {
  expect who_may_turn(day_with(:waiting, ["bo"]), day_with(:waiting)) == "ann bo"
  expect who_may_turn(day_with(:fed(stamp("bo", 1h))), day_with(:waiting)) == "ann bo"
  expect who_may_turn(day_with(claimed_by("bo", 14m)), day_with(:waiting)) == "ann bo"
  expect who_may_turn(day_with(claimed_by("bo", 15m)), day_with(:waiting)) == "ann bo sam"
}

fn served_by(user_id: Str, portion: Portion, allowance: Allowance = 24) -> Private<Day> {
  var meals = copy Day(three_meals()).meals
  meals[0].status = :fed(stamp(user_id))
  meals[0].portion = portion
  Private("elm", portioned(allowance, meals, []))
}

test "nobody shrinks a breakfast that was served" {
  expect who_may_turn(served_by("ann", 8), served_by("ann", 2)) == ""
}

test "nobody saves a day of 6 scoops while the plan says 3" {
  expect who_may_turn(served_by("ann", 8), served_by("ann", 8, allowance: 48)) == ""
}

type Quarters = Int where 1 <= it <= 6

test "a meal is recorded at no more than its claim, and then keeps that size" (
  first: Quarters,
  second: Quarters,
) {
  (recorded, resized) = (served_by("bo", first * 2), served_by("bo", second * 2))
  expect who_may_turn(day_with(claimed_by("bo")), recorded) == if first <= 4 { "bo" } else { "" }
  expect second == first or who_may_turn(recorded, resized) == ""
}

fn with_breakfast(change: fn(edit Meal)) -> Private<Day> {
  var meals = copy Day(three_meals()).meals
  change(edit meals[0])
  Private("elm", portioned(24, meals, []))
}

// `had` is the portion that the breakfast is said to have had before.
fn recorded_by(user_id: Str, portion: Portion, had: Portion = 8) -> Private<Day> {
  with_breakfast(meal => {
    meal = Meal { ..meal, status: :fed(stamp(user_id)), portion, unclaimed_portion: had }
  })
}

test "a meal is recorded without a claim in one's own name, and only if nobody has it" {
  expect who_may_turn(day_with(:waiting), recorded_by("bo", each(2, 160))) == "bo"
  taken = each(claimed_by("bo"), claimed_by("ann"), claimed_by("bo", 1h), :fed(stamp("bo")))
  expect who_may_turn(day_with(taken), recorded_by("ann", 8)) == ""
}

test "a recorded meal keeps its size, and none of its portion goes to the later ones" {
  expect who_may_turn(day_with(:waiting), each(recorded_by("bo", 2, had: 2), recorded_by("bo", 0)))
    == ""
  expect who_may_turn(recorded_by("bo", 2), each(recorded_by("bo", 4), served_by("bo", 2))) == ""

  // This one has forgotten that it was missed.
  expect who_may_turn(day_with(:missed), recorded_by("bo", 2)) == ""
}

fn noted_by(user_id: Str, amount: Portion, status: Status = :fed(stamp("bo"))) -> Private<Day> {
  with_breakfast(meal => {
    meal = Meal { ..meal, status, leftovers: Leftovers { amount, stamp: stamp(user_id) } }
  })
}

test "leftovers are noted in one's own name, and only an owner changes another's note" {
  (served, noted) = (served_by("bo", 8), noted_by("sam", 4))
  expect who_may_turn(served, noted) == "sam"
  expect who_may_turn(noted, noted_by("sam", 2)) == "sam"
  expect who_may_turn(noted, noted_by("ann", 2)) == "ann"
  expect who_may_turn(noted, noted_by("bo", 2)) == ""
  expect who_may_turn(noted, served) == "ann sam"
  expect who_may_turn(noted, day_with(:waiting)) == "ann bo"
}

test "a pet only leaves what it was served" {
  expect who_may_turn(served_by("bo", 8), noted_by("bo", each(0, 10))) == ""
  expect who_may_turn(noted_by("bo", 4), noted_by("bo", 4, status: :waiting)) == ""
}

fn skipped_by(user_id: Str) -> Private<Day> {
  with_breakfast(meal => {
    meal = Meal { ..meal, status: :skipped(stamp(user_id)), portion: 0 }
  })
}

test "only an owner skips a meal, in their own name, and never over a claim or a serving" {
  expect who_may_turn(day_with(:waiting), skipped_by("ann")) == "ann"
  expect who_may_turn(day_with(:waiting), skipped_by("bo")) == ""
  expect who_may(db => db.days.put(("rex", today), skipped_by("ann"))) == "ann"
  taken = each(claimed_by("bo"), claimed_by("ann"), claimed_by("bo", 1h), :fed(stamp("ann")))
  expect who_may_turn(day_with(taken), skipped_by("ann")) == ""
}

test "only an owner takes a skip back, and nobody claims or drops a skipped meal" {
  expect who_may_turn(skipped_by("ann"), day_with(:waiting)) == "ann"
  expect who_may_turn(skipped_by("ann"), day_with(claimed_by(each("ann", "bo")))) == ""
  expect who_may_turn(
    skipped_by("ann"),
    Private("elm", portioned(24, Day(three_meals()).meals[1..], [])),
  ) == ""
}

test "a skip outlasts the recording of its meal, and the undoing of that" {
  recorded = with_breakfast(meal => {
    meal = Meal {
      ..meal,
      status: :fed(stamp("bo")),
      unclaimed_portion: 0,
      earlier_skip: stamp("ann"),
    }
  })

  expect who_may_turn(skipped_by("ann"), recorded) == "bo"
  expect who_may_turn(skipped_by("ann"), recorded_by("bo", 8, had: 0)) == ""
  expect who_may_turn(recorded, skipped_by("ann")) == "ann bo"
  expect who_may_turn(recorded, day_with(:waiting)) == ""
}

test "a missed meal that's skipped keeps its portion" {
  missed = Day(three_meals()).as_of(10 * 60)
  skipped = Meal { ..missed.meals[0], status: :skipped(stamp("ann")), missed_portion: 8 }
  expect who_may_replace_breakfast(missed, [skipped]) == "ann"
  expect who_may_replace_breakfast(missed, [Meal { ..skipped, portion: 0 }]) == ""
  expect who_may_turn(Private("elm", missed), skipped_by("ann")) == ""
}

fn set_plan(edit db: State, allowance: Allowance) {
  var profile = dog("Rex")
  profile.plan.allowance = allowance
  stored = db.pets.get("rex") else panic("there's no Rex")
  was = stored.read(private_rows.read_as("elm")) else panic("Rex has moved")
  db.pets.put("rex", Private("elm", was.with_profile(profile, today)))
}

fn set_day(edit db: State, date: time.Date, allowance: Allowance) {
  db.days.put(("rex", date), Private("elm", Day(Plan { ..three_meals(), allowance })))
}

test "a day begins with its plan's allowance, and isn't begun before its pet was added" {
  (date, allowance) = (each(yesterday, today, tomorrow), each(12, 24, 48))
  expect who_may(db => set_day(edit db, date, allowance))
    == if date != yesterday and allowance == 24 { "ann bo sam" } else { "" }
}

const week_ago = time.Date { year: 2027, month: 2, day: 22 }

fn with_older_rex() -> State {
  var sample = sample_state()
  sample.pets.put("rex", Private("elm", Pet { profile: dog("Rex"), added_on: week_ago }))
  sample
}

test "of the days that are over, only yesterday is begun, and with the allowance that it had" {
  var before = with_older_rex()
  set_plan(edit before, 48)
  (age, allowance) = (each(1, 2), each(12, 24, 48))
  date = today.plus_days(-age) else panic("there's such a day")
  expect who_may(before, db => set_day(edit db, date, allowance))
    == if age == 1 and allowance == 24 { "ann bo sam" } else { "" }
}

test "a new plan doesn't become yesterday's" {
  var forgetful = Pet { profile: dog("Rex"), added_on: week_ago }
  forgetful.profile.plan.allowance = 48
  expect who_may(with_older_rex(), db => db.pets.put("rex", Private("elm", forgetful))) == ""
  expect who_may(with_older_rex(), db => set_plan(edit db, 48)) == "ann"
}

type Event = midnight | new_allowance(Quarters)

test "a pet remembers the plan that yesterday ended with, and only a few others" (
  events: List<Event>,
) {
  var pet = Pet { profile: dog("Rex"), added_on: week_ago }
  var date = today
  var ended_with = three_meals()
  for event in events {
    match event {
      :midnight => {
        date = date.plus_days(1) else panic("there's such a day")
        ended_with = pet.profile.plan
      }
      :new_allowance(quarters) => {
        var profile = dog("Rex")
        profile.plan.allowance = 20 + quarters * 2
        pet = pet.with_profile(profile, date)
      }
    }

    expect pet.plan_on(date.plus_days(-1) else panic("there's such a day")) == ended_with
    expect pet.past_plans.size <= 3
  }
}

test "a day's allowance follows the plan's, until the day is over on the household's clock" {
  (time_zone, local_date) = each(("UTC", today), ("Pacific/Honolulu", yesterday))
  (date, planned, saved) = (each(yesterday, today, tomorrow), each(12, 24, 48), each(12, 24, 48))
  var before = sample_state()
  change_elm(edit before, home => { home.time_zone = time_zone })
  set_day(edit before, date, 24)
  is_let_through = is_allowed("ann", before, db => {
    set_plan(edit db, planned)
    set_day(edit db, date, saved)
  })

  expect is_let_through == (saved == if date < local_date { 24 } else { planned })
}

test "nobody hands a missed meal's portion to the later ones" {
  missed = each(Day(three_meals()).as_of(10 * 60), first_day(three_meals(), 10 * 60))
  breakfast = missed.meals[0]
  late = Meal { ..breakfast, status: claimed_by("bo") }
  expect who_may_turn(Private("elm", missed), Private("elm", missed.as_of(15 * 60))) == "ann bo sam"
  expect who_may_replace_breakfast(missed, [Meal { ..late, missed_portion: 8 }]) == "bo"
  expect who_may_replace_breakfast(missed, [late]) == ""
  expect who_may_replace_breakfast(missed, []) == ""
  expect who_may_replace_breakfast(missed, [Meal { ..breakfast, portion: 6 }]) == ""
  expect who_may_replace_breakfast(missed, [Meal { ..breakfast, status: :waiting }]) == ""
}

test "an owner can move a meal that wasn't recorded to later, but not a missed one" {
  (day, people) =
    each((first_day(three_meals(), 10 * 60), "ann"), (Day(three_meals()).as_of(10 * 60), ""))
  moved = Meal { name: "Breakfast", time: at("11:00"), portion: 8 }
  expect who_may_replace_breakfast(day, [moved]) == people
}

test "only an owner renames a meal that wasn't recorded, and another row can't take its place" {
  unrecorded = first_day(three_meals(), 10 * 60)
  day = each(unrecorded, without_rows(unrecorded))
  renamed = Meal { ..unrecorded.meals[0], name: "Brunch" }
  moved = Meal { name: "Brunch", time: at("11:00"), portion: 8, row_id: 1 }
  expect who_may_replace_breakfast(day, [each(renamed, moved)]) == "ann"
  expect who_may_replace_breakfast(day, [Meal { ..renamed, portion: 6 }]) == ""
  expect who_may_replace_breakfast(day, [Meal { ..moved, row_id: 9 }]) == ""
  expect who_may_replace_breakfast(Day(three_meals()).as_of(10 * 60), [moved]) == ""
}

fn who_may_replace_breakfast(day: Day, meals: [Meal]) -> Text {
  who_may_turn(Private("elm", day), Private("elm", portioned(24, meals + day.meals[1..], [])))
}

test "no pet is left without its household, and no day without its pet" {
  expect who_may(db => db.households.remove("elm")) == ""
  expect who_may(db => db.days.put(("fido", today), day_with(:waiting))) == ""
  var before = sample_state()
  before.days.put(("rex", today), day_with(:waiting))
  expect who_may(before, db => db.pets.remove("rex")) == ""
}
