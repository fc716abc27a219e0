// What the server saves, and the rules that every change has to follow.
import time { Date }
import server/members
import server/private_rows { Private, Reader }
import server/saved_state
import server/store
import ../share/names { Name }
import ../share/plans { Plan }
import ../share/profiles { Profile }
import ./model/day { Day }
import ./model/day_changes { Actor, keeps_servings, leftovers_fit }
import ./model/household { Household, is_own_move }
import ./model/rows { with_rows }

part rules

pub data HouseholdIndexes { member: store.Index<Text>, invitation: store.Index<Text> }

pub HouseholdIndexes is store.Indexes<Text, Household> {
  fn add_keys(edit self, _id: Text, home: Household) {
    for user_id, _ in home.members { @member.add(user_id) }
    for code, _ in home.invitations { @invitation.add_unique(code) }
  }
}

// The plan that a pet began a day with, if it was changed on that day.
pub data PastPlan { plan: Plan, changed_on: Date }

pub data Pet { profile: Profile, added_on: Date, past_plans: List<PastPlan> = [] }

// The plan of a recent day on which nothing was saved, or none if the pet hadn't been added. A
// change of plan saves its day, so such a day only had the one.
pub fn Pet.plan_on(self, date: Date) -> Plan? {
  if date < @added_on { return none }
  @past_plans.first_where(past => date < past.changed_on)?.plan else @profile.plan
}

pub fn Pet.with_profile(self, profile: Profile, today: Date) -> Pet {
  // Only yesterday's plan is needed, but a change of time zone can move the date back by two days.
  var past_plans = @past_plans.filter(past => time.days_between(past.changed_on, today) <= 2)
  if profile.plan != @profile.plan and past_plans.all(past => past.changed_on < today) {
    past_plans.push(PastPlan { plan: @profile.plan, changed_on: today })
  }

  Pet { ..self, profile, past_plans }
}

pub data PetIndexes { household: store.Index<Text> }

pub PetIndexes is store.Indexes<Text, Private<Pet>> {
  fn add_keys(edit self, _id: Text, pet: Private<Pet>) { @household.add(pet.owner) }
}

// A private row's owner is its household's id.
pub type State {
  pub names: store.Table<Text, Name> = store.Table(),  // by user id
  pub households: store.Table<Text, Household, store.InMemory, HouseholdIndexes> = store.Table(),
  pub pets: store.Table<Text, Private<Pet>, store.InMemory, PetIndexes> = store.Table(),

  // By pet id and date. A day is only saved once something has been done on it.
  pub days: store.Table<(Text, Date), Private<Day>> = store.Table(),
}

pub State is store.Tables

pub const database = saved_state.Database<State>.new()

// Users sign in with an email address that they've shown is theirs. Their session is in a cookie.
pub const store_options: saved_state.Options = saved_state.Options {
  members: members.Options { token_transport: :cookie, names: :confirmed_emails },
}

pub State is saved_state.Stored {
  keeps_members = true
  keeps_jobs = true

  // This runs after every change. If a rule is broken, nothing is saved. Each is in rules.stet.
  fn rules(before: State, after: State, edit tx: saved_state.Tx) {
    // A new table won't compile until it's listed here, so give it a rule.
    State { names: _, households: _, pets: _, days: _ } = after
    change = Change { before, after, user_id: tx.user_id, now: tx.now }

    kept_names = tx.keeps_rule("nobody sets someone else's name", change.sets_only_own_name())
    proved require kept_names

    kept_households = tx.keeps_rule(
      "others than owners can only leave, or accept an invitation",
      change.leaves_households_to_owners(),
    )
    proved require kept_households

    kept_pets =
      tx.keeps_rule("only an owner adds, changes or removes a pet", change.leaves_pets_to_owners())
    proved require kept_pets

    kept_days = tx.keeps_rule(
      "only a household's people change its pets' days",
      change.leaves_days_to_members(),
    )
    proved require kept_days

    tx.guard_rule(
      "nobody takes, forges or wrongly undoes another's meal or treat",
      change.has_fair_deeds(),
    )
    tx.guard_rule(
      "only an owner skips a meal that's free, or takes a skip back",
      change.has_fair_skips(),
    )
    tx.guard_rule("a missed meal's portion stays set aside", change.keeps_misses_set_aside())
    tx.guard_rule("a served meal is within any claim, and keeps its size", change.keeps_sizes())
    tx.guard_rule("a pet only leaves what it was served", change.has_leftovers_that_fit())
    tx.guard_rule(
      "a day only takes the allowance that its plan had then",
      change.takes_allowances_from_plans(),
    )
    tx.guard_rule("a pet's plan for yesterday doesn't change", change.keeps_yesterdays_plans())
    tx.guard_rule("a plan's new allowance applies at once", change.applies_new_allowances())
  }

  fn invariants(before: State, after: State, edit checks: saved_state.Checks) {
    State { households, pets, days, .. } = after
    pets_have_homes = pets.all_new_values(before.pets, pet => pet.owner, id => households.has(id))
      and households.all_changes(
        before.households,
        (id, _, _) => households.has(id) or pets.count_by(it => it.household, id) == 0,
      )
    checks.guard_rule("every pet has a household", pets_have_homes)

    days_have_pets = days.all_changes(
      before.days,
      ((id, _), _, day) => day is none or day?.owner == pets.get(id)?.owner,
    ) and pets.all_changes(before.pets, (id, _, _) => pets.has(id) or days.count_under(id) == 0)
    checks.guard_rule("every day is for a pet of its household", days_have_pets)
  }
}

pub fn State.remove_pet(edit self, id: Str) {
  for (_, date) in @days.all().under(id).keys() {
    invariant @has_same_days_except(old self, id)

    @days.remove((id, date))
  }

  @pets.remove(id)
}

pub spec fn State.has_same_days_except(self, other: State, pet_id: Str) -> Bool {
  every key: (Text, Date) {
    key.0 == pet_id or identical(@days.row(key), other.days.row(key))
  }
}
