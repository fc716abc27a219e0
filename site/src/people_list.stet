// The people of a household, and those who have been invited.
import avatar { Avatar }
import icons { Icon }
import ../../src/households { Overview, Person }
import ./invitation_views { InviteDialog, InvitedRow }
import ./place_fields { describe }

pub view People(home: Overview) {
  var is_inviting = false

  <section>
    <header>
      <h2>"People"</h2>
      if home.is_owner {
        <button on.click={@is_inviting = true}>
          <Icon name={icons.user_plus}/>"Invite someone"
        </button>
      }
    </header>
    <ul class="list people">
      for person in home.people { <PersonRow person={person}/> }
      for invited in home.invited { <InvitedRow household_id={home.id} invited={invited}/> }
    </ul>
    if @is_inviting {
      <InviteDialog household_id={home.id} on.close={@is_inviting = false}/>
    }
  </section>
}

view PersonRow(person: Person) {
  <li>
    <Avatar name={person.name}/>
    <div>
      <span>
        {person.name} if person.is_you { " (you)" }
      </span>
      <small>
        {describe(person.place)} if person.has_ended { " (ended)" }
      </small>
    </div>
  </li>
}
