// src/state.tests breaks each of these rules on purpose.
import ./drawn_days { NewPet, Step }

test "the rules that every save is held to let each step of a day through" (
  pet: NewPet,
  steps: List<Step>,
) {
  for turn in pet.begin().play(steps) {
    (before, after) = (turn.before, turn.after.day)
    ann = Actor {
      id: "ann",
      is_owner: turn.step is :replan(_) | :skip_any(_) | :unskip_any(_),
      now: Moment.epoch(),
    }

    expect ann.may_turn(before, after) and ann.keeps_set_aside(before, after)
    expect keeps_servings(before, after) and leftovers_fit(after)
    expect ann.skips_are_fair(before, after)
  }
}
