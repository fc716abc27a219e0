// The sentences that the board says about a day.
import locale
import ../../share/scoops
import ../../src/diary { Deed, Serving, ShownDay, ShownMeal }

pub type Tone = good | busy | warning | bad | calm | quiet

pub data Answer { tone: Tone, headline: Text, detail: Text }

// The meal that someone means when they ask whether the pet has eaten: one that's being served, or
// else the latest to have opened or been claimed.
pub fn meal_in_question(day: ShownDay) -> ShownMeal? {
  serving = day.meals.find_last_where(is_being_fed)
  latest = day.meals.find_last_where(
    meal => meal.has_opened or meal.phase is :claimed(_) | :fed(_) | :refused(_)
  )
  day.meals.get(serving else (latest else 0))
}

pub fn is_being_fed(meal: ShownMeal) -> Bool { meal.phase is :claimed(_) and not meal.is_stalled }

pub fn answer(pet: Str, meal: ShownMeal) -> Answer {
  time = locale.time(meal.time)
  match meal.phase {
    :upcoming(_) | :due => Answer(:calm, "Not yet", "{meal.name} is at {time}.")
    :claimed(_) if meal.portion == 0 =>
      Answer(:warning, "Don't fill the bowl", "There's no longer anything left for {meal.name}.")
    :claimed(held) if held.by.is_you and not meal.is_stalled => Answer(
      :busy,
      "Serve {pet} {scoops.text(meal.portion)}",
      "{meal.name} is yours. Confirm when the bowl is down.",
    )
    :claimed(held) if meal.is_stalled => Answer(
      :warning,
      if held.by.is_you { "Did you feed {pet}?" } else { "Maybe. Ask {held.by.name}" },
      "{meal.name} was claimed by {byline(held.by)}, and isn't confirmed.",
    )
    :claimed(held) => Answer(
      :busy,
      "{held.by.name} is feeding {pet} now",
      "{meal.name} was claimed at {locale.time(held.by.time)}.",
    )
    :fed(serving) => Answer(:good, "Yes, {pet} has eaten", served_by(meal, serving))
    :refused(serving) => Answer(:bad, "No, {pet} refused {meal.name}", served_by(meal, serving))
    :missed => Answer(:bad, "No, {pet} missed a meal", "{meal.name} was due at {time}.")
    :skipped(by) => Answer(:quiet, "{meal.name} is skipped", "It was skipped by {byline(by)}.")
    :not_needed => Answer(:warning, "No meal for now", "There's not enough left for {meal.name}.")
    :unrecorded =>
      Answer(:quiet, "Not recorded", "{meal.name} was over before it was on the board.")
  }
}

fn Answer.new(tone: Tone, headline: Str, detail: Str) -> Answer {
  Answer { tone, headline, detail }
}

pub fn status(meal: ShownMeal) -> Text {
  match meal.phase {
    :upcoming(opens) if meal.portion > 0 => "Can be claimed from {locale.time(opens)}"
    :upcoming(_) | :not_needed => "Nothing left for it"
    :due => "Ready to be claimed"
    :claimed(held) => "Claimed by {byline(held.by)}"
    :fed(serving) => "Fed by {feeder(meal, serving)}"
    :refused(serving) => "Refused. Served by {feeder(meal, serving)}"
    :missed => "Missed"
    :skipped(by) => "Skipped by {byline(by)}"
    :unrecorded => "Not recorded"
  }
}

pub fn cut_notice(meal: ShownMeal) -> Text? {
  "{meal.name} has been cut from {scoops.text(try meal.cut_from)} to {scoops.text(meal.portion)}."
}

pub fn leftovers(meal: ShownMeal) -> Text? {
  (:fed(serving) | :refused(serving)) = meal.phase else return none
  note = try serving.bowl.note
  eaten = if note.amount == meal.portion {
    "none"
  } else {
    scoops.figure(meal.portion - note.amount)
  }

  "Ate {eaten} of {scoops.text(meal.portion)}, noted by {whom(note.written)}"
}

fn served_by(meal: ShownMeal, serving: Serving) -> Text {
  served = "{meal.name} was served by {feeder(meal, serving)}."
  if leftovers(meal) is some(line) { "{served} {line}." } else { served }
}

fn feeder(meal: ShownMeal, serving: Serving) -> Text {
  line = byline(serving.bowl.served)
  if meal.was_recorded_later { "{line}, recorded later" } else { line }
}

pub fn byline(deed: Deed) -> Text { "{whom(deed)} at {locale.time(deed.time)}" }

pub fn whom(deed: Deed) -> Text {
  if deed.is_you { "you" } else { deed.name }
}
