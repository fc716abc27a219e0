// Logging a one-off treat, or any treat for yesterday.
import calls
import locale
import time { Date, TimeOfDay }
import ../../share/names { Name }
import ../../share/plans { TreatKind, TreatWorth, max_treat_worth }
import ../../share/scoops { quarter }
import ../../src/treats { Given, Logged, When }
import ./entry_dialog { EntryDialog }
import ./layout { Field }

// With no `date`, the treat has just been given.
pub view TreatForm(pet_id: Text, kinds: List<TreatKind>, date: Date?, on.close) {
  var kind_id: Int? = none
  var name = ""
  var worth: TreatWorth = quarter
  var given_at: TimeOfDay? = none

  fn given() -> Given {
    if @kind_id is some(id) { return :kind(id) }
    valid = Name.of(@name.trim())
      else fail calls.invalid("Enter a name of up to 40 characters.", field: "name")
    :one_off(valid, @worth)
  }

  fn when() -> When? {
    When { date: try date, time: @given_at else fail calls.invalid("Enter a time.") }
  }

  <EntryDialog
    title="Log a treat"
    detail={
      if date is some(earlier) {
        "It will count for {locale.date(earlier, :full)}."
      } else {
        "A one-off counts for today, and doesn't join the plan."
      }
    }
    accept="Log it"
    on.save={_ = await Server.treats.record(pet_id, given(), when())}
    on.close={on.close()}
  >
    if date is not none and not kinds.is_empty() {
      <label>
        "Kind of treat"
        <select value={edit @kind_id}>
          <option value="">"A one-off"</option>
          for kind in kinds {
            <option value="{kind.id}">"{kind.name}, {scoops.text(kind.worth)}"</option>
          }
        </select>
      </label>
    }
    if @kind_id is none {
      <Field label="What it was" name="name" placeholder="Toast crust" value={edit @name} required/>
      <label>
        "What it counts for"
        <select value={edit @worth}>
          for choice in 0..=max_treat_worth {
            <option value="{choice}">{scoops.text(choice)}</option>
          }
        </select>
      </label>
    }
    if date is not none {
      <Field label="When" type="time" name="given_at" value={edit @given_at} required/>
    }
  </EntryDialog>
}
