// Recording a meal that was fed without a claim.
import calls
import locale
import time { Date, TimeOfDay }
import ../../share/scoops { max_allowance }
import ../../src/diary { ShownMeal, Suggestion }
import ../../src/meals { Slot }
import ./entry_dialog { EntryDialog, PortionField }
import ./layout { Field }

pub view RecordButton(pet_id: Text, date: Date, meal: ShownMeal) {
  // The form keeps its date over midnight. If someone takes the meal, it stays open to say who.
  var asking: (Slot, Suggestion)? = none

  if meal.suggestion is some(suggested) {
    <button
      class="small"
      aria-label="I fed {meal.name} on {locale.weekday_name(date.weekday())}"
      on.click={@asking = (Slot { pet_id, date, name: meal.name }, suggested)}
    >
      "I fed {meal.name}"
    </button>
  }
  if @asking is some((slot, suggested)) {
    <RecordForm slot={slot} suggested={suggested} on.close={@asking = none}/>
  }
}

view RecordForm(slot: Slot, suggested: Suggestion, on.close) {
  var portion = suggested.portion
  var given_at: TimeOfDay? = suggested.time

  <EntryDialog
    title="Record {slot.name}"
    detail="It will count for {locale.date(slot.date, :full)}, even if that takes the day over its allowance."
    accept="Record it"
    on.save={
      await Server.meals.record(slot, @portion, @given_at else fail calls.invalid("Enter a time."))
    }
    on.close={on.close()}
  >
    <PortionField label="What you served" most={max_allowance} portion={edit @portion}/>
    <Field label="When" type="time" name="given_at" value={edit @given_at} required/>
  </EntryDialog>
}
