// The meals outside the banner that were missed, refused, or claimed and never confirmed, or that
// can be claimed. Yesterday's are here too, since a late meal is only missed at midnight.
import time { Date }
import ../../src/board { PetCard }
import ../../src/diary { ShownMeal }
import ./meal_buttons { FeedButtons, Measured, is_offered }
import ./wording { Tone, byline, meal_in_question }

pub view LooseEnds(pet: PetCard, edit measured: Measured) {
  live has_eaten_today = pet.today.meals.any(meal => meal.phase is :fed(_))
  live in_banner = meal_in_question(pet.today)?.name

  for meal in pet.today.meals if meal.name != @in_banner {
    <LooseEnd
      pet={pet}
      date={pet.today.date}
      meal={meal}
      title={meal.name}
      measured={edit @measured}
    />
  }
  if pet.yesterday is :logged(day) {
    for meal in day.meals if meal.phase is :claimed(_) or not @has_eaten_today {
      <LooseEnd
        pet={pet}
        date={day.date}
        meal={meal}
        title="Yesterday's {meal.name}"
        measured={edit @measured}
      />
    }
  } else if not pet.is_new and not @has_eaten_today {
    <div class="loose-end tone-bad"><p>"No meals were logged yesterday."</p></div>
  }
}

view LooseEnd(pet: PetCard, date: Date, meal: ShownMeal, title: Str, edit measured: Measured) {
  (tone, sentence) = match meal.phase {
    :missed => (Tone.bad, "{title} was missed. Later meals won't make up for it.")
    :refused(_) => (Tone.bad, "{title} was refused. Later meals won't make up for it.")
    :claimed(held) =>
      (Tone.warning, "{title} was claimed by {byline(held.by)}, and isn't confirmed.")
    else => if is_offered(pet, meal) { (Tone.calm, "{title} can be claimed now.") } else { return }
  }

  <div class="loose-end tone-{tone.name}">
    <p>
      {sentence}
      if wording.cut_notice(meal) is some(notice) { " " <strong>{notice}</strong> }
    </p>
    <FeedButtons pet={pet} date={date} meal={meal} measured={edit @measured}/>
  </div>
}
