// How an owner makes an invitation's link, and passes it on.
import browser { window }
import icons { Icon }
import locale
import widgets/dialog
import widgets/menus
import widgets/toasts
import ../../share/places { Place }
import ../../src/households { Invited }
import ../../src/invitations
import ./layout { Field }
import ./place_fields { PlaceFields, describe }

pub view InviteDialog(household_id: Text, on.close) {
  var code: Text? = none

  <dialog.Dialog aria-label="New invitation" on.close={on.close()}>
    if @code is some(code) {
      <div class="stack">
        <h2>"Send them this link"</h2>
        <p class="muted">"It works once, for whoever opens it, and runs out in a week."</p>
        <input aria-label="Invitation link" readonly value={link(code)}/>
        <div class="row">
          <button class="primary" autofocus on.click={await copy_link(code)}>
            "Copy the link"
          </button>
          <button on.click={on.close()}>"Done"</button>
        </div>
      </div>
    } else {
      <form on.submit={@code = await Server.invitations.create(household_id, form)}>
        <h2>"Invite someone"</h2>
        <Field label="Who is it for?" name="label" required autocomplete="off"/>
        <PlaceFields initial={Place { role: :family }}/>
        <footer>
          <button class="primary">"Make a link"</button>
          <button type="button" on.click={on.close()}>"Cancel"</button>
        </footer>
      </form>
    }
  </dialog.Dialog>
}

pub view InvitedRow(household_id: Text, invited: Invited) {
  <li>
    <span class="avatar"><Icon name={icons.mail}/></span>
    <div>
      <span>"{invited.label} (invited)"</span>
      <small>
        "{describe(invited.place)}. The link runs out on {locale.date(invited.expires_on, :month_and_day)}."
      </small>
    </div>
    <menus.Menu class="ghost icon" aria-label="Options for {invited.label}'s invitation">
      view label() { <Icon name={icons.ellipsis}/> }
      <menus.MenuItem on.click={await copy_link(invited.code)}>"Copy the link"</menus.MenuItem>
      <menus.MenuItem on.click={await Server.invitations.withdraw(household_id, invited.code)}>
        "Withdraw"
      </menus.MenuItem>
    </menus.Menu>
  </li>
}

// A browser doesn't send what follows the # to any server, so the code stays out of access logs.
fn link(code: Str) -> Text { "{window.origin}/join#{code}" }

fn copy_link(code: Str) {
  if await Clipboard.write(link(code)) {
    toasts.show("The link is copied.", kind: :success)
  } else {
    toasts.show("Your browser wouldn't copy it. The link is {link(code)}", duration: 0s)
  }
}
