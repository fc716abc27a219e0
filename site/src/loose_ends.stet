// The earlier meals that were missed, refused, or claimed and never confirmed. Yesterday's are here
// too, since a late meal is only missed at midnight.
import time { Date }
import ../../src/board { PetCard }
import ../../src/diary { ShownMeal }
import ./meal_buttons { FeedButtons, Measured }
import ./wording { byline, meal_in_question }

pub view LooseEnds(pet: PetCard, edit measured: Measured) {
  live has_eaten_today = pet.today.meals.any(meal => meal.phase is :fed(_))
  live in_banner = meal_in_question(pet.today)?.name

  for meal in pet.today.meals if meal.name != @in_banner {
    <LooseEnd
      pet_id={pet.id}
      date={pet.today.date}
      meal={meal}
      title={meal.name}
      measured={edit @measured}
    />
  }
  if pet.yesterday is some(day) {
    for meal in day.meals if meal.phase is :claimed(_) or not @has_eaten_today {
      <LooseEnd
        pet_id={pet.id}
        date={day.date}
        meal={meal}
        title="Yesterday's {meal.name}"
        measured={edit @measured}
      />
    }
  } else if not pet.is_new and not @has_eaten_today {
    <div class="loose-end tone-bad"><p>"No meals were logged yesterday."</p></div>
  }
}

view LooseEnd(pet_id: Text, date: Date, meal: ShownMeal, title: Str, edit measured: Measured) {
  if meal.phase is :missed | :refused(_) {
    fate = if meal.phase is :missed { "missed" } else { "refused" }
    <div class="loose-end tone-bad">
      <p>"{title} was {fate}. Later meals won't make up for it."</p>
    </div>
  }
  if meal.phase is :claimed(by) {
    <div class="loose-end tone-warning">
      <p>
        "{title} was claimed by {byline(by)}, and isn't confirmed."
        if wording.cut_notice(meal) is some(notice) { " " <strong>{notice}</strong> }
      </p>
      <FeedButtons pet_id={pet_id} date={date} meal={meal} measured={edit @measured}/>
    </div>
  }
}
