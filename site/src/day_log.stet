// One day's meals and treats, wherever they're shown apart from today's card.
import icons { Icon }
import ../../share/plans { TreatKind }
import ../../src/board { PetCard }
import ../../src/diary { ShownDay }
import ./meal_list { MealList }
import ./treat_views { LateTreatButton, TreatButtons, TreatList }

// If nothing was `logged`, there may be a `blank` day to fill in.
pub view DayLog(pet_id: Text, kinds: List<TreatKind>, logged: ShownDay?, blank: ShownDay?) {
  if logged is none { <p class="muted">"No meals or treats were logged."</p> }

  day = logged else (blank else return)

  <MealList pet_id={pet_id} day={day} is_blank={logged is none}/>
  <TreatList pet_id={pet_id} day={day}/>
  if day.age is :today { <TreatButtons pet_id={pet_id} kinds={kinds}/> }
  if day.age is :yesterday {
    <LateTreatButton pet_id={pet_id} kinds={kinds} date={day.date}/>
  }
}

pub view Yesterday(pet: PetCard) {
  var is_open = false

  if pet.yesterday is none and pet.blank_yesterday is none { return }
  <div class="yesterday stack">
    <button class="ghost" aria-expanded={@is_open} on.click={@is_open = not @is_open}>
      <Icon name={if @is_open { icons.chevron_down } else { icons.chevron_right }}/>"Yesterday"
    </button>
    if @is_open {
      <DayLog
        pet_id={pet.id}
        kinds={pet.profile.plan.treat_kinds}
        logged={pet.yesterday}
        blank={pet.blank_yesterday}
      />
    }
  </div>
}
