// The fields of a pet's profile and plan.
import editing { Draft }
import icons { Icon }
import ../../share/plans { Plan, max_mealtimes, max_treat_kinds, max_treat_worth }
import ../../share/profiles { Profile, Species }
import ../../share/scoops { max_allowance, quarter }
import ./layout { Field }

pub view PetFields(edit pet: Draft<Profile>) {
  <div class="card stack">
    <div class="pair">
      <Field label="Pet's name" value={edit @pet.name} required/>
      <label>
        "Kind of animal"
        <select value={edit @pet.species}>
          for species in Species.all { <option value={species.name}>{species.title}</option> }
        </select>
      </label>
    </div>
    <label>
      "Instructions for whoever feeds"
      <textarea
        value={edit @pet.instructions}
        placeholder="The food is under the sink. Add a splash of warm water."
      ></textarea>
    </label>
  </div>
  <MealFields plan={edit @pet.plan}/>
  <TreatFields plan={edit @pet.plan}/>
}

view MealFields(edit plan: Draft<Plan>) {
  live portions = if @plan.value() is some(valid) { valid.usual_portions() } else { [] }

  <div class="card stack">
    <h2>"Meals"</h2>
    <label>
      "Daily allowance"
      <select value={edit @plan.allowance}>
        for quarters in 1..=max_allowance / quarter {
          <option value="{quarters * quarter}">{scoops.text(quarters * quarter)}</option>
        }
      </select>
    </label>
    <p class="muted">
      "That's meals and treats together. On a day with no treats, it's split like this."
    </p>
    for i, meal in @plan.mealtimes {
      <div class="line meal">
        <div>
          <input
            aria-label="Name of meal {i + 1}"
            placeholder="Lunch"
            value={edit @plan.mealtimes[i].name}
            required
          />
        </div>
        <div>
          <input
            type="time"
            aria-label="Time of meal {i + 1}"
            value={edit @plan.mealtimes[i].time}
            required
          />
        </div>
        <output>
          if @portions.first_where(usual => meal.id.value() == usual.0.id) is some((_, portion)) {
            {scoops.text(portion)}
          }
        </output>
        <RemoveButton
          aria-label="Remove meal {i + 1}"
          disabled={@plan.mealtimes.size == 1}
          on.click={_ = @plan.mealtimes.remove(i)}
        />
      </div>
    }
    if @plan.mealtimes.size < max_mealtimes {
      <button type="button" class="add" on.click={@plan.mealtimes.add().id.set(new_row_id())}>
        <Icon name={icons.plus}/>"Add a mealtime"
      </button>
    }
  </div>
}

view TreatFields(edit plan: Draft<Plan>) {
  <div class="card stack">
    <h2>"Treats"</h2>
    <p class="muted">"Say how much of the allowance one of each counts for."</p>
    for i, kind in @plan.treat_kinds {
      <div class="line">
        <div>
          <input
            aria-label="Name of treat {i + 1}"
            placeholder="Dental chew"
            value={edit @plan.treat_kinds[i].name}
            required
          />
        </div>
        <select aria-label="What treat {i + 1} counts for" value={edit @plan.treat_kinds[i].worth}>
          for worth in 0..=max_treat_worth { <option value="{worth}">{scoops.text(worth)}</option> }
        </select>
        <RemoveButton aria-label="Remove treat {i + 1}" on.click={_ = @plan.treat_kinds.remove(i)}/>
      </div>
    }
    if @plan.treat_kinds.size < max_treat_kinds {
      <button type="button" class="add" on.click={@plan.treat_kinds.add().id.set(new_row_id())}>
        <Icon name={icons.plus}/>"Add a kind of treat"
      </button>
    }
  </div>
}

view RemoveButton(...button) {
  <button type="button" class="ghost icon" ...><Icon name={icons.x}/></button>
}

// It's random so that rows which two owners add at once can be told apart.
fn new_row_id() -> Int { Random.below(1 << 50) }
