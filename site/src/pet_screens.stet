// Where an owner adds a pet, and changes or removes one.
import editing { Draft }
import router
import time { TimeOfDay }
import widgets/dialog
import ../../share/plans { Mealtime, Plan, TreatKind }
import ../../share/profiles { Profile }
import ../../share/scoops { scoop }
import ../../src/pets
import ./layout { Shell }
import ./pet_fields { PetFields }

fn suggested_plan() -> Plan {
  Plan {
    allowance: 2 * scoop,
    mealtimes: [
      Mealtime {
        id: 1,
        name: "Breakfast",
        time: TimeOfDay { hour: 7, minute: 30, second: 0, ms: 0 },
      },
      Mealtime { id: 2, name: "Dinner", time: TimeOfDay { hour: 18, minute: 0, second: 0, ms: 0 } },
    ],
    treat_kinds: [TreatKind { id: 1, name: "Biscuit", worth: 1 }],
  }
}

view NewPet(household_id: Text) at "/household/new-pet/{household_id}" in Shell {
  var draft = Draft<Profile>.blank().preset((edit new) => {
    new.species.set(:dog)
    new.plan.set(suggested_plan())
  })

  <title>"Add a pet"</title>
  <h1>"Add a pet"</h1>
  <form
    class="long-form"
    edits={edit @draft}
    key={household_id}
    on.submit={
      _ = await Server.pets.add(household_id, form)
      router.push("/")
    }
  >
    <PetFields pet={edit @draft}/>
    <footer>
      <button class="primary">"Add the pet"</button>
      <button type="button" on.click={router.push("/")}>"Cancel"</button>
    </footer>
  </form>
}

view EditPet(id: Text) at "/household/pets/{id}" in Shell {
  live saved = await Server.pets.profile(id)
  var draft = Draft.of(@saved)

  action remove() {
    skip if running

    detail = "Its plan and its whole history will be deleted."
    if await dialog.confirm(
      "Remove {@saved.name}?",
      detail: detail,
      accept: "Remove for good",
      is_destructive: true,
    ) {
      await Server.pets.remove(id)
      router.replace("/household")
    }
  }

  <title>"Edit {@saved.name}"</title>
  <hgroup>
    <h1>"Edit {@saved.name}"</h1>
    <p>
      "Changes apply at once, to the meals that are still to come. "
      "If a meal was claimed, served or missed today, its new name and time start tomorrow."
    </p>
  </hgroup>
  <form
    class="long-form"
    edits={edit @draft}
    key={id}
    on.submit={
      await Server.pets.update(id, form)
      router.push("/")
    }
  >
    <PetFields pet={edit @draft}/>
    <footer>
      <button class="primary">"Save"</button>
      <button type="button" on.click={router.push("/")}>"Cancel"</button>
      <button type="button" class="ghost danger end" on.click={remove()}>
        "Remove {@saved.name}"
      </button>
    </footer>
  </form>
}
