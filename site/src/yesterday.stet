// What's left over from yesterday. Without this, a late meal that was missed would go from the
// board at the very moment that it was missed.
import ../../src/board { PetCard }
import ./meal_buttons { FeedButtons }
import ./wording { byline }

pub view Yesterday(pet: PetCard) {
  live has_eaten_since = pet.today.meals.any(meal => meal.phase is :fed(_))

  if pet.yesterday is some(day) {
    for meal in day.meals {
      if meal.phase is :missed and not @has_eaten_since {
        <div class="yesterday tone-bad"><p>"Yesterday's {meal.name} was missed."</p></div>
      }
      if meal.phase is :claimed(by) {
        <div class="yesterday tone-warning">
          <p>"Yesterday's {meal.name} was claimed by {byline(by)}, and isn't confirmed."</p>
          <FeedButtons pet_id={pet.id} date={day.date} meal={meal}/>
        </div>
      }
    }
  } else if not pet.is_new and not @has_eaten_since {
    <div class="yesterday tone-bad"><p>"No meals were logged yesterday."</p></div>
  }
}
