// Noting how much of a served meal the pet left.
import calls
import locale
import time { Date }
import ../../share/scoops { quarter }
import ../../src/diary { Bowl, ShownMeal }
import ../../src/meals { Slot }
import ./entry_dialog { EntryDialog, PortionField }

pub view LeftoversButton(pet_id: Text, date: Date, meal: ShownMeal, bowl: Bowl) {
  // If someone else writes a note first, the form stays open to say who.
  var is_asking = false

  if meal.may_note {
    label = if bowl.note is none { "Note leftovers" } else { "Change leftovers" }
    <button
      class="small"
      aria-label="{label} of {meal.name} on {locale.weekday_name(date.weekday())}"
      on.click={@is_asking = true}
    >
      {label}
    </button>
  }
  if @is_asking {
    <LeftoversForm
      slot={Slot { pet_id, date, name: meal.name }}
      bowl={bowl}
      may_note={meal.may_note}
      on.close={@is_asking = false}
    />
  }
}

view LeftoversForm(slot: Slot, bowl: Bowl, may_note: Bool, on.close) {
  var amount = bowl.note?.amount else quarter
  live decision = calls.deciding_on(bowl)

  fn save(left: Int?) {
    // allow(unchecked-edit): if the note has become another's, the server refuses, and says whose.
    seen = if may_note { @decision.seen } else { calls.Seen.of(bowl) }
    await Server.meals.note_leftovers(slot, seen, left)
  }

  <EntryDialog
    title="How much of {slot.name} was left?"
    detail="It was {scoops.text(bowl.portion)}. What was left won't count as eaten, or go to a later meal."
    accept="Note it"
    on.save={await save(@amount)}
    on.close={on.close()}
  >
    if bowl.note is some(note) and not note.written.is_you {
      <p>"{note.written.name} has noted {scoops.text(note.amount)}."</p>
    }
    <PortionField label="What was left" most={bowl.portion} portion={edit @amount}/>
    if bowl.note is not none {
      <button
        type="button"
        on.click={
          await save(none)
          await on.close()
        }
      >
        "Remove the note"
      </button>
    }
  </EntryDialog>
}
