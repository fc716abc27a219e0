// The forms that start a household and change its settings.
import locale
import ../../share/names { Name }
import ../../src/households { Settings }
import ./layout { Field }

pub view NewHouseholdForm() {
  action create(name: Name) {
    skip if running

    _ = await Server.households.create(Settings { name, time_zone: locale.zone_name() else "UTC" })
  }

  <form class="card short-form" on.submit={create(form)}>
    <hgroup>
      <h1>"Start your household"</h1>
      <p>"You'll be its owner. To join someone else's, ask them for an invitation link."</p>
    </hgroup>
    <Field label="Household name" name="name" placeholder="The Okafors" required/>
    <button class="primary">"Start the household"</button>
  </form>
}
