// One day's meals and treats, wherever they're shown apart from today's card.
import icons { Icon }
import ../../share/days { Found }
import ../../share/plans { TreatKind }
import ../../src/board { PetCard }
import ../../src/diary { ShownDay }
import ./meal_list { MealList }
import ./treat_views { LateTreatButton, TreatButtons, TreatList }

pub view DayLog(pet_id: Text, kinds: List<TreatKind>, found: Found<ShownDay>) {
  if found is not :logged(_) { <p class="muted">"No meals or treats were logged."</p> }

  (:logged(day) | :blank(day)) = found else return

  <MealList pet_id={pet_id} day={day} is_blank={found is :blank(_)}/>
  <TreatList pet_id={pet_id} day={day}/>
  if day.age is :today { <TreatButtons pet_id={pet_id} kinds={kinds}/> }
  if day.age is :yesterday {
    <LateTreatButton pet_id={pet_id} kinds={kinds} date={day.date}/>
  }
}

pub view Yesterday(pet: PetCard) {
  var is_open = false

  if pet.yesterday is :absent { return }
  <div class="yesterday stack">
    <button class="ghost" aria-expanded={@is_open} on.click={@is_open = not @is_open}>
      <Icon name={if @is_open { icons.chevron_down } else { icons.chevron_right }}/>"Yesterday"
    </button>
    if @is_open {
      <DayLog pet_id={pet.id} kinds={pet.profile.plan.treat_kinds} found={pet.yesterday}/>
    }
  </div>
}
