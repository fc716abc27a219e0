// The forms that start a household and change its settings.
import editing { Draft }
import locale
import router
import text_search
import widgets/combobox
import widgets/dialog
import ../../share/names { Name }
import ../../src/households { Settings }
import ./layout { Field }

pub view NewHouseholdForm() {
  action create(name: Name) {
    skip if running

    id = await Server.households.create(Settings { name, time_zone: locale.zone_name() else "UTC" })
    router.push("/household?id={id}")
  }

  <form class="card short-form" on.submit={create(form)}>
    <hgroup>
      <h1>"Start your household"</h1>
      <p>"You'll be its owner. To join someone else's, ask them for an invitation link."</p>
    </hgroup>
    <Field label="Household name" name="name" placeholder="The Okafors" required/>
    <button class="primary">"Start the household"</button>
  </form>
}

pub view SettingsDialog(id: Text, settings: Settings, on.close) {
  var draft = Draft.of(settings)

  action delete() {
    skip if running

    detail = "Its pets and their history will be deleted, for everyone."
    if await dialog.confirm(
      "Delete {settings.name}?",
      detail: detail,
      accept: "Delete for good",
      is_destructive: true,
    ) {
      await Server.households.delete(id)
    }
  }

  <dialog.Dialog aria-label="Household settings" on.close={on.close()}>
    <form
      edits={edit @draft}
      key={id}
      on.submit={
        await Server.households.update(id, form)
        on.close()
      }
    >
      <h2>"Household settings"</h2>
      <Field label="Household name" value={edit @draft.name} required/>
      <TimeZoneField zone={edit @draft.time_zone}/>
      <footer>
        <button class="primary">"Save"</button>
        <button type="button" on.click={on.close()}>"Cancel"</button>
        <button type="button" class="ghost danger end" on.click={delete()}>
          "Delete household"
        </button>
      </footer>
    </form>
  </dialog.Dialog>
}

view TimeZoneField(edit zone: Draft<Text>) {
  live names = Server.households.time_zones()
  live typed = @zone.text()
  live matches =
    (@names else []).filter(name => text_search.contains(name, @typed.replace(" ", "_")))

  <div class="stack zone-field">
    <label for="time-zone">"Time zone"</label>
    <combobox.Combobox
      id="time-zone"
      placeholder="Type a city, such as Chicago"
      text={@typed}
      options={@matches}
      mode={:auto_highlight}
      on.input={@zone.set(value)}
      on.pick={@zone.set(value)}
    >
      view row(name) { {name} }
    </combobox.Combobox>
  </div>
}
