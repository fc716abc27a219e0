// What the server saves, and the rules that every change has to follow.
import time { Date }
import server/members
import server/private_rows { Private }
import server/saved_state
import server/store
import ../share/names { Name }
import ../share/profiles { Profile }
import ./model/day { Day }
import ./model/household { Household, is_own_move }

pub data HouseholdIndexes { member: store.Index<Text>, invitation: store.Index<Text> }

pub HouseholdIndexes is store.Indexes<Text, Household> {
  fn add_keys(edit self, _id: Text, home: Household) {
    for user_id, _ in home.members { @member.add(user_id) }
    for code, _ in home.invitations { @invitation.add_unique(code) }
  }
}

pub data Pet { profile: Profile, added_on: Date }

pub data PetIndexes { household: store.Index<Text> }

pub PetIndexes is store.Indexes<Text, Private<Pet>> {
  fn add_keys(edit self, _id: Text, pet: Private<Pet>) { @household.add(pet.owner) }
}

// A private row's owner is its household's id.
pub type State {
  pub names: store.Table<Text, Name> = store.Table(),  // by user id
  pub households: store.Table<Text, Household, store.InMemory, HouseholdIndexes> = store.Table(),
  pub pets: store.Table<Text, Private<Pet>, store.InMemory, PetIndexes> = store.Table(),

  // By pet id and date. A day is only saved once something has been done on it.
  pub days: store.Table<(Text, Date), Private<Day>> = store.Table(),
}

pub State is store.Tables

pub const database = saved_state.Database<State>.new()

// Users sign in with an email address that they've shown is theirs. Their session is in a cookie.
pub const store_options: saved_state.Options = saved_state.Options {
  members: members.Options { token_transport: :cookie, names: :confirmed_emails },
}

pub State is saved_state.Stored {
  keeps_members = true
  keeps_jobs = true

  // This runs after every change. If a rule is broken, nothing is saved.
  fn rules(before: State, after: State, edit tx: saved_state.Tx) {
    State { names, households, pets, days } = after
    (user_id, now) = (copy tx.user_id, tx.now)

    only_own_name = names.all_changes(before.names, (id, _, _) => id == user_id)
    kept_names = tx.keeps_rule("nobody sets someone else's name", only_own_name)
    proved require kept_names

    only_owners = households.all_changes(before.households, (_, old_home, new_home) => {
      was = old_home else return true
      was.is_owner(user_id) or (new_home is some(home) and is_own_move(was, home, user_id, now))
    })

    kept_households =
      tx.keeps_rule("others than owners can only leave, or accept an invitation", only_owners)
    proved require kept_households

    only_owners_pets = pets.all_old_rows(before.pets, pet => before.has_owner(pet.owner, user_id))
      and pets.all_new_values(before.pets, pet => pet.owner, id => before.has_owner(id, user_id))
    kept_pets = tx.keeps_rule("only an owner adds, changes or removes a pet", only_owners_pets)
    proved require kept_pets

    only_members = days.all_old_rows(before.days, day => before.lets_in(day.owner, user_id, now))
      and days.all_new_values(before.days, day => day.owner, id => before.lets_in(id, user_id, now))
    kept_days = tx.keeps_rule("only a household's people change its pets' days", only_members)
    proved require kept_days
  }
}

fn State.has_owner(self, household_id: Str, user_id: Str) -> Bool {
  @households.get(household_id) is some(home) and home.is_owner(user_id)
}

fn State.lets_in(self, household_id: Str, user_id: Str, now: Moment) -> Bool {
  @households.get(household_id) is some(home) and home.lets_in(user_id, now)
}

pub fn State.remove_pet(edit self, id: Str) {
  for key in @days.all().under(id).keys() { @days.remove(key) }
  @pets.remove(id)
}
