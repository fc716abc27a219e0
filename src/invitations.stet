// An owner makes a link, and whoever opens it first can join the household.
import calls
import server/backend { Now, Tx, User }
import ../share/names { Name }
import ../share/places { Place }
import ./access
import ./account
import ./households
import ./model/household { Invitation }
import ./state { State }

const lifetime = 24h * 7
const max_people = 30

// What someone is shown before they accept.
pub data Offer { household: Text, invited_by: Text, place: Place }

// Returns the link's code. `label` reminds the owners whom it's for.
export mutation create(
  user: User,
  edit db: State,
  edit tx: Tx,
  household_id: Text,
  label: Name,
  place: Place,
) -> Text {
  viewer = access.owner(db, user, tx.now, household_id)
  households.check_not_ended(place, viewer.now.date)
  var home = copy viewer.household
  home.invitations.retain((_, earlier) => viewer.household.honors(earlier, tx.now))
  if home.members.size + home.invitations.size >= max_people {
    fail calls.invalid("A household can have up to {max_people} people, counting invitations.")
  }

  code = tx.new_id()
  home.invitations[code] = Invitation {
    label,
    place,
    invited_by: user.id,
    expires: tx.now + lifetime,
  }

  db.households.put(household_id, home)
  code
}

export mutation withdraw(user: User, edit db: State, edit tx: Tx, household_id: Text, code: Text) {
  var home = copy access.owner(db, user, tx.now, household_id).household
  if not home.invitations.has(code) {
    fail calls.invalid("That invitation has already been used or withdrawn.")
  }

  home.invitations.retain((other, _) => other != code)
  db.households.put(household_id, home)
}

export query offer(_: User, db: State, now: Now, code: Text) -> Offer {
  (_, home, invitation) = access.invitation(db, now, code)
  invited_by = account.name_of(db, invitation.invited_by)
  Offer { household: home.name, invited_by, place: invitation.place }
}

export mutation accept(user: User, edit db: State, edit tx: Tx, code: Text) {
  (id, saved, invitation) = access.invitation(db, tx.now, code)
  if saved.lets_in(user.id, tx.now) {
    fail calls.invalid("You're already in {saved.name}. Send this link to the person it's for.")
  }

  households.check_room_for_another(db, user, user.id, tx.now)
  var home = copy saved
  home.invitations.retain((other, _) => other != code)
  home.members[user.id] = invitation.place
  db.households.put(id, home)
}
