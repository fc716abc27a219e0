// Claiming, confirming, recording or skipping a meal, and taking that back. Mutations run one at a
// time, so of two claims that arrive together, the second finds the first.
import calls { CallError, Seen }
import time { Date, TimeOfDay }
import server/backend { Tx, User }
import ../share/portion_codes { code_for }
import ../share/scoops
import ./access { IfBlank, Viewer }
import ./diary { Bowl, Phase, Serving }
import ./model/day { Day }
import ./model/feeding { Refusal }
import ./model/meal { Meal }
import ./state { State }
import ./account

// Names one meal. It has the date so that a screen that was left open overnight can't claim the
// next day's.
pub data Slot { pet_id: Text, date: Date, name: Text }

export mutation claim_meal(user: User, edit db: State, edit tx: Tx, slot: Slot) {
  // The reply to a second claim names whoever has the meal.
  claim if find(old db, user, old tx.now, slot) returns (_, found, place) {
    if found.meals[place].feeder() is some(winner) {
      fails CallError(reply) and names_winner(reply.message, old db, user.id, winner.user_id)
    }
  }

  // If the meal is skipped, the reply names whoever skipped it.
  claim if find(old db, user, old tx.now, slot) returns (_, found, place) {
    if found.meals[place].status is :skipped(owner) {
      fails CallError(reply) and names_winner(reply.message, old db, user.id, owner.user_id)
    }
  }

  (viewer, day, index) = find(db, user, tx.now, slot)
  claimed = feeding.claim_meal(
    day,
    index,
    viewer.minute_on(slot.date),
    viewer.stamp(),
  ) catch refusal {
    fail explain(db, viewer, slot.name, refusal)
  }

  viewer.save_day(edit db, slot.pet_id, slot.date, claimed)
}

spec fn names_winner(message: Str, db: State, loser_id: Str, winner_id: Str) -> Bool {
  if winner_id == loser_id { return message.starts_with("You have already ") }
  name = db.names.row(winner_id) else return true
  message.starts_with("{name} has already ")
}

// `portion` is the one that the feeder was shown, and so has measured.
export mutation confirm(user: User, edit db: State, edit tx: Tx, slot: Slot, portion: Int) {
  (viewer, day, index) = find(db, user, tx.now, slot)
  fed = feeding.confirm(day, index, portion, viewer.stamp()) catch refusal {
    fail explain(db, viewer, slot.name, refusal)
  }

  viewer.save_day(edit db, slot.pet_id, slot.date, fed)
}

// `portion` is what the feeder had already served when the meal was cut to less.
export mutation record_more(user: User, edit db: State, edit tx: Tx, slot: Slot, portion: Int) {
  (viewer, day, index) = find(db, user, tx.now, slot)
  fed = feeding.record_more(day, index, portion, viewer.stamp()) catch refusal {
    fail explain(db, viewer, slot.name, refusal)
  }

  viewer.save_day(edit db, slot.pet_id, slot.date, fed)
}

// Records a meal that was fed without a claim.
export mutation record(
  user: User,
  edit db: State,
  edit tx: Tx,
  slot: Slot,
  portion: Int,
  given_at: TimeOfDay,
) {
  claim if find(old db, user, old tx.now, slot, if_blank: :begin) returns (_, found, place) {
    if found.meals[place].feeder() is some(winner) {
      fails CallError(reply) and names_winner(reply.message, old db, user.id, winner.user_id)
    }
  }

  (viewer, day, index) = find(db, user, tx.now, slot, if_blank: :begin)
  minute = viewer.minute_on(slot.date)

  // If someone has the meal, that matters more than a mistake in the time.
  if feeding.record_refusal(day, index, minute) is some(refusal) {
    fail explain(db, viewer, slot.name, refusal)
  }

  stamp = viewer.stamp_at(slot.date, given_at)
  fed = feeding.record_unclaimed(day, index, minute, portion, stamp, tx.new_id()) catch refusal {
    fail explain(db, viewer, slot.name, refusal)
  }

  viewer.save_day(edit db, slot.pet_id, slot.date, fed)
}

// Notes how much of a served meal the pet left. If `amount` is none, this removes the note.
export mutation note_leftovers(
  user: User,
  edit db: State,
  edit tx: Tx,
  slot: Slot,
  seen: Seen<Bowl>,
  amount: Int?,
) {
  (viewer, day, index) = find(db, user, tx.now, slot)
  viewer.check_may_note(db, day.meals[index])
  noted = feeding.note_leftovers(day, index, amount, viewer.stamp()) catch refusal {
    fail explain(db, viewer, slot.name, refusal)
  }

  :fed(served) = day.meals[index].status else panic("it was served")
  seen.check_unchanged(diary.bowl_of(db, viewer, day.meals[index], served))
  viewer.save_day(edit db, slot.pet_id, slot.date, noted)
}

// Releases a claim, or undoes a serving.
export mutation reopen(user: User, edit db: State, edit tx: Tx, slot: Slot, seen: Seen<Phase>) {
  // It only erases the serving that its sender saw.
  claim if succeeds and find(old db, user, old tx.now, slot) returns (_, found, place) {
    if found.meals[place].status is :fed(_) {
      seen.value is :fed(shown) | :refused(shown) and is_serving(shown, found.meals[place])
    }
  }

  (viewer, day, index) = find(db, user, tx.now, slot)
  seen.check_unchanged(
    diary.phase_of(db, viewer, slot.date, day, index),
    message: "{slot.name} has changed since you saw it, so nothing was undone. Please look again.",
  )

  viewer.check_may_reopen(day.meals[index])
  reopened = feeding.reopen(day, index, viewer.minute_on(slot.date))
  viewer.save_day(edit db, slot.pet_id, slot.date, reopened)
}

// It's the same entry, and has the same time, amount and leftovers.
spec fn is_serving(shown: Serving, meal: Meal) -> Bool {
  meal.status is :fed(stamp)
    and shown.record_id == meal.record_id
    and shown.at == stamp.at
    and shown.bowl.portion == meal.portion
    and shown.bowl.note?.amount == meal.leftovers?.amount
}

export mutation skip_meal(user: User, edit db: State, edit tx: Tx, slot: Slot) {
  // Only an owner can, and only for today. If someone has the meal, the owner is told who.
  claim if find(old db, user, old tx.now, slot) returns (asker, found, place) {
    if not asker.is_owner() or slot.date != asker.now.date {
      fails
    } else if found.meals[place].feeder() is some(winner) {
      fails CallError(reply) and names_winner(reply.message, old db, user.id, winner.user_id)
    }
  }

  (viewer, day, index) = find(db, user, tx.now, slot)
  viewer.check_may_skip(slot.date)
  skipped = feeding.skip_meal(day, index, viewer.stamp()) catch refusal {
    fail explain(db, viewer, slot.name, refusal)
  }

  viewer.save_day(edit db, slot.pet_id, slot.date, skipped)
}

export mutation unskip_meal(user: User, edit db: State, edit tx: Tx, slot: Slot) {
  claim if find(old db, user, old tx.now, slot) returns (asker, _, _) { asker.is_owner() or fails }

  (viewer, day, index) = find(db, user, tx.now, slot)
  viewer.check_may_skip(slot.date)
  restored = feeding.unskip_meal(day, index, viewer.minute_on(slot.date)) catch refusal {
    fail explain(db, viewer, slot.name, refusal)
  }

  viewer.save_day(edit db, slot.pet_id, slot.date, restored)
}

// Gives the meal's day, and its index there.
fn find(
  db: State,
  user: User,
  now: Moment,
  slot: Slot,
  if_blank: IfBlank = :refuse,
) -> (Viewer, Day, Int) {
  (viewer, pet) = access.pet(db, user, now, slot.pet_id)
  day = viewer.day_to_change(db, slot.pet_id, pet, slot.date, if_blank)
  index = day.meals.find_where(meal => meal.name == slot.name)
    else fail calls.invalid("That meal is no longer on the plan.")
  (viewer, day, index)
}

fn explain(db: State, viewer: Viewer, meal: Str, refusal: Refusal) -> CallError {
  claim if refusal is :being_fed(winner) | :already_fed(winner) | :skipped(winner) {
    names_winner(result.message, db, viewer.id, winner.user_id)
  }

  error = calls.invalid(match refusal {
    :being_fed(stamp) => "{who_has(db, viewer, stamp.user_id)} already claimed {meal}."
    :already_fed(stamp) => "{who_has(db, viewer, stamp.user_id)} already served {meal}."
    :skipped(stamp) => "{who_has(db, viewer, stamp.user_id)} already skipped {meal}."
    :too_early => "It's too early for {meal}."
    :too_late => "It's too late for {meal}. Please wait for the next meal."
    :nothing_left => "There's nothing left for {meal}, so please don't serve it."
    :not_claimed => "Nobody has a claim on {meal}. Claim it first, and then confirm."
    :portion_changed(portion) =>
      "The portion has just changed to {scoops.text(portion)}. Adjust the bowl, and confirm again."
    :not_cut => "{meal} has its whole portion, so confirm it as usual."
    :not_served => "{meal} hasn't been served, so it has no leftovers."
    :not_skipped => "{meal} isn't skipped."
    :hours_over => "The hours for {meal} are over, so it stays skipped."
    :outside_range(least, most) =>
      "Choose from {scoops.figure(least)} to {scoops.text(most)}, in whole quarters."
  })

  if refusal is :portion_changed(portion) { error.with_code(code_for(portion)) } else { error }
}

fn who_has(db: State, viewer: Viewer, user_id: Str) -> Text {
  if user_id == viewer.id { "You have" } else { "{account.name_of(db, user_id)} has" }
}
