// The people of a household, and those who have been invited.
import avatar { Avatar }
import calls
import icons { Icon }
import widgets/dialog
import widgets/menus
import ../../src/households { Overview, Person }
import ../../src/people
import ./invitation_views { InviteDialog, InvitedRow }
import ./place_fields { PlaceFields, describe }

pub view People(home: Overview) {
  var is_inviting = false

  <section class="card stack">
    <header>
      <h2>"People"</h2>
      if home.is_owner {
        <button on.click={@is_inviting = true}>
          <Icon name={icons.user_plus}/>"Invite someone"
        </button>
      }
    </header>
    <ul class="list people">
      for person in home.people { <PersonRow home={home} person={person}/> }
      for invited in home.invited { <InvitedRow household_id={home.id} invited={invited}/> }
    </ul>
    if @is_inviting {
      <InviteDialog household_id={home.id} on.close={@is_inviting = false}/>
    }
  </section>
}

view PersonRow(home: Overview, person: Person) {
  var is_changing = false

  action remove() {
    skip if running

    if await dialog.confirm(
      "Remove {person.name}?",
      detail: "The meals and treats that they logged will stay.",
      accept: "Remove them",
      is_destructive: true,
    ) {
      await Server.people.remove(home.id, person.id)
    }
  }

  action leave() {
    skip if running

    if await dialog.confirm(
      "Leave {home.settings.name}?",
      detail: "You'll need a new invitation to come back.",
      accept: "Leave",
      is_destructive: true,
    ) {
      await Server.people.leave(home.id)
    }
  }

  <li>
    <Avatar name={person.name}/>
    <div>
      <span>
        {person.name} if person.is_you { " (you)" }
      </span>
      <small>
        {describe(person.place)} if person.has_ended { " (ended)" }
      </small>
    </div>
    if home.is_owner or person.is_you {
      <menus.Menu class="ghost icon" aria-label="Options for {person.name}">
        view label() { <Icon name={icons.ellipsis}/> }
        if home.is_owner {
          <menus.MenuItem on.click={@is_changing = true}>"Change role"</menus.MenuItem>
        }
        if person.is_you {
          <menus.MenuItem on.click={leave()}>"Leave the household"</menus.MenuItem>
        } else {
          <menus.MenuItem on.click={remove()}>"Remove"</menus.MenuItem>
        }
      </menus.Menu>
    }
    if @is_changing {
      <PlaceDialog household_id={home.id} person={person} on.close={@is_changing = false}/>
    }
  </li>
}

view PlaceDialog(household_id: Text, person: Person, on.close) {
  live decision = calls.deciding_on(person.place)

  <dialog.Dialog aria-label="{person.name}'s role" on.close={on.close()}>
    <form
      on.submit={
        await Server.people.set_place(household_id, person.id, @decision.seen, form)
        on.close()
      }
    >
      <hgroup><h2>"{person.name}'s role"</h2><p>"Now: {describe(person.place)}"</p></hgroup>
      <PlaceFields initial={person.place}/>
      <footer>
        <button class="primary">"Save"</button>
        <button type="button" on.click={on.close()}>"Cancel"</button>
      </footer>
    </form>
  </dialog.Dialog>
}
