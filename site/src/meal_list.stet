// A day's meals, and what has become of each.
import icons { Icon }
import locale
import time { Date }
import ../../share/scoops
import ../../src/diary { Phase, ShownDay, ShownMeal }
import ./leftovers_button { LeftoversButton }
import ./meal_buttons { SkipButton, UndoButton }
import ./record_button { RecordButton }
import ./wording { Tone }

// A blank day's meals aren't called missed until something is logged on it.
pub view MealList(pet_id: Text, day: ShownDay, is_blank: Bool = false) {
  <ul class="list meals" aria-label="Meals">
    for meal in day.meals {
      <MealRow pet_id={pet_id} date={day.date} meal={meal} is_blank={is_blank}/>
    }
  </ul>
}

view MealRow(pet_id: Text, date: Date, meal: ShownMeal, is_blank: Bool) {
  (tone, icon) = mark(if is_blank { :unrecorded } else { meal.phase })

  <li>
    <span class="mark tone-{tone.name}"><Icon name={icon}/></span>
    <div>
      <span>"{meal.name}, {locale.time(meal.time)}"</span>
      <small class.danger={tone is :bad}>
        if is_blank { "Nothing logged" } else { {wording.status(meal)} }
      </small>
      if wording.leftovers(meal) is some(line) { <small>{line}</small> }
    </div>
    if meal.may_reopen and meal.phase is :fed(_) | :refused(_) {
      <UndoButton pet_id={pet_id} date={date} meal={meal}/>
    }
    <span
      class="amount"
      class.unserved={meal.phase is :missed | :refused(_) | :skipped(_) | :unrecorded}
    >
      {scoops.text(meal.portion)}
    </span>
    <footer>
      <RecordButton pet_id={pet_id} date={date} meal={meal}/>
      <SkipButton pet_id={pet_id} date={date} meal={meal}/>
      if meal.phase is :fed(serving) | :refused(serving) {
        <LeftoversButton key={date} pet_id={pet_id} date={date} meal={meal} bowl={serving.bowl}/>
      }
    </footer>
  </li>
}

table mark(phase: Phase) -> (Tone, icons.Drawing) {
  :upcoming(_)               => (:quiet, icons.clock)
  :due                       => (:calm, icons.bell)
  :claimed(_)                => (:busy, icons.hand)
  :fed(_)                    => (:good, icons.check)
  :missed or :refused(_)     => (:bad, icons.x)
  :skipped(_)                => (:quiet, icons.skip_forward)
  :not_needed or :unrecorded => (:quiet, icons.minus)
}
