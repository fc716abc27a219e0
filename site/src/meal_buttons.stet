// The buttons that claim, confirm, skip and give back a meal.
import calls { Seen }
import icons { Icon }
import time { Date }
import widgets/dialog
import ../../share/portion_codes
import ../../share/scoops { quarter }
import ../../src/board { PetCard }
import ../../src/diary { Phase, ShownMeal }
import ../../src/meals { Slot }
import ./entry_dialog { EntryDialog, PortionField }
import ./wording { is_being_fed }

// For each of the person's claims, by when it was made, the portion that they were first asked to
// serve, or were last stopped over.
pub type Measured = Map<Moment, Int>

pub view FeedButtons(pet: PetCard, date: Date, meal: ShownMeal, edit measured: Measured) {
  live slot = Slot { pet_id: pet.id, date, name: meal.name }

  <div class="buttons">
    if is_offered(pet, meal) {
      <button class="primary" on.click={await Server.meals.claim_meal(@slot)}>
        <Icon name={icons.hand}/>
        if meal.phase is :due { "Claim {meal.name}" } else { "Claim {meal.name} late" }
      </button>
    }
    if meal.may_confirm and meal.phase is :claimed(held) {
      <ConfirmButton
        key={held.at}
        slot={@slot}
        claimed_at={held.at}
        portion={meal.portion}
        measured={edit @measured}
      />
    }
    if meal.may_record_more and meal.cut_from is some(cut_from) {
      <ServedMoreButton key={meal.name} slot={@slot} cut_from={cut_from} cut_to={meal.portion}/>
    }
    if meal.may_reopen and meal.phase is :claimed(held) {
      <button on.click={await reopen(@slot, meal)}>
        if held.by.is_you { "Give it back" } else { "Release the claim" }
      </button>
    }
  </div>
}

// No other meal is offered while someone is feeding the pet, even if they began before midnight.
pub fn is_offered(pet: PetCard, meal: ShownMeal) -> Bool {
  meal.may_claim
    and not pet.today.meals.any(is_being_fed)
    and not (pet.yesterday is :logged(day) and day.meals.any(is_being_fed))
}

// The feeder is looking at the bowl, so they may not notice that the portion has changed. If it
// has, the first press tells them.
view ConfirmButton(slot: Slot, claimed_at: Moment, portion: Int, edit measured: Measured) {
  task remember { _ = @measured.get_or_insert(claimed_at, portion) }

  <button
    class="primary"
    on.click={await Server.meals.confirm(slot, @measured.get(claimed_at) else portion) catch error {
      if portion_codes.portion_in(error.code else "") is some(told) { @measured[claimed_at] = told }
      fail error
    }}
  >
    <Icon name={icons.check}/>"I served {scoops.text(portion)}"
  </button>
}

// This can take the pet over its allowance, so it asks first.
view ServedMoreButton(slot: Slot, cut_from: Int, cut_to: Int) {
  var is_asking = false
  var served = cut_from

  <button on.click={@is_asking = true}>"I had already served more"</button>
  if @is_asking {
    <EntryDialog
      name="Record {slot.name}"
      title="How much had you served?"
      detail="It will count as {slot.name}, even if that takes the day over its allowance."
      accept="Record it"
      on.save={await Server.meals.record_more(slot, @served)}
      on.close={@is_asking = false}
    >
      <PortionField
        label="What you served"
        least={cut_to + quarter}
        most={cut_from}
        portion={edit @served}
      />
    </EntryDialog>
  }
}

pub view SkipButton(pet_id: Text, date: Date, meal: ShownMeal) {
  live slot = Slot { pet_id, date, name: meal.name }

  if meal.may_skip {
    <button class="small" on.click={await skip_meal(@slot, meal.phase)}>"Skip {meal.name}"</button>
  }
  if meal.may_unskip {
    <button class="small" on.click={await Server.meals.unskip_meal(@slot)}>
      "Don't skip {meal.name}"
    </button>
  }
}

// Once a meal's hours are over, its skip can't be taken back, so this asks first.
fn skip_meal(slot: Slot, phase: Phase) {
  detail = "Its hours are over, so this can't be taken back, and later meals won't make up for it."
  if phase is not :missed | :unrecorded
      or await dialog.confirm("Skip {slot.name}?", detail: detail, accept: "Skip it") {
    await Server.meals.skip_meal(slot)
  }
}

pub view UndoButton(pet_id: Text, date: Date, meal: ShownMeal) {
  <button
    class="ghost icon small"
    aria-label="Undo {meal.name}"
    title="Undo"
    on.click={await reopen(Slot { pet_id, date, name: meal.name }, meal)}
  >
    <Icon name={icons.undo_2}/>
  </button>
}

// Reopening a meal that was served gets it served twice, so this asks first, unless the person is
// giving back their own claim.
fn reopen(slot: Slot, meal: ShownMeal) {
  is_own_claim = meal.phase is :claimed(held) and held.by.is_you
  detail = "Only go on if you're sure, since someone could then serve it again."
  if is_own_claim
      or await dialog.confirm(
        "Was {slot.name} not served?",
        detail: detail,
        accept: "It wasn't served",
      ) {
    // allow(unchecked-edit): this is the meal as it was shown when the button was pressed.
    await Server.meals.reopen(slot, Seen.of(meal.phase))
  }
}
