// What the server saves, and the rules that every change has to follow.
import time { Date }
import server/members
import server/private_rows { Private, Reader }
import server/saved_state
import server/store
import ../share/names { Name }
import ../share/plans { Plan }
import ../share/profiles { Profile }
import ./model/day { Day }
import ./model/day_changes { Actor, keeps_servings, leftovers_fit }
import ./model/household { Household, is_own_move }
import ./model/rows { with_rows }

pub data HouseholdIndexes { member: store.Index<Text>, invitation: store.Index<Text> }

pub HouseholdIndexes is store.Indexes<Text, Household> {
  fn add_keys(edit self, _id: Text, home: Household) {
    for user_id, _ in home.members { @member.add(user_id) }
    for code, _ in home.invitations { @invitation.add_unique(code) }
  }
}

// The plan that a pet began a day with, if it was changed on that day.
pub data PastPlan { plan: Plan, changed_on: Date }

pub data Pet { profile: Profile, added_on: Date, past_plans: List<PastPlan> = [] }

// The plan of a recent day on which nothing was saved, or none if the pet hadn't been added. A
// change of plan saves its day, so such a day only had the one.
pub fn Pet.plan_on(self, date: Date) -> Plan? {
  if date < @added_on { return none }
  @past_plans.first_where(past => date < past.changed_on)?.plan else @profile.plan
}

pub fn Pet.with_profile(self, profile: Profile, today: Date) -> Pet {
  // Only yesterday's plan is needed, but a change of time zone can move the date back by two days.
  var past_plans = @past_plans.filter(past => time.days_between(past.changed_on, today) <= 2)
  if profile.plan != @profile.plan and past_plans.all(past => past.changed_on < today) {
    past_plans.push(PastPlan { plan: @profile.plan, changed_on: today })
  }

  Pet { ..self, profile, past_plans }
}

pub data PetIndexes { household: store.Index<Text> }

pub PetIndexes is store.Indexes<Text, Private<Pet>> {
  fn add_keys(edit self, _id: Text, pet: Private<Pet>) { @household.add(pet.owner) }
}

// A private row's owner is its household's id.
pub type State {
  pub names: store.Table<Text, Name> = store.Table(),  // by user id
  pub households: store.Table<Text, Household, store.InMemory, HouseholdIndexes> = store.Table(),
  pub pets: store.Table<Text, Private<Pet>, store.InMemory, PetIndexes> = store.Table(),

  // By pet id and date. A day is only saved once something has been done on it.
  pub days: store.Table<(Text, Date), Private<Day>> = store.Table(),
}

pub State is store.Tables

pub const database = saved_state.Database<State>.new()

// Users sign in with an email address that they've shown is theirs. Their session is in a cookie.
pub const store_options: saved_state.Options = saved_state.Options {
  members: members.Options { token_transport: :cookie, names: :confirmed_emails },
}

pub State is saved_state.Stored {
  keeps_members = true
  keeps_jobs = true

  // This runs after every change. If a rule is broken, nothing is saved.
  fn rules(before: State, after: State, edit tx: saved_state.Tx) {
    State { names, households, pets, days } = after
    (user_id, now) = (copy tx.user_id, tx.now)

    only_own_name = names.all_changes(before.names, (id, _, _) => id == user_id)
    kept_names = tx.keeps_rule("nobody sets someone else's name", only_own_name)
    proved require kept_names

    only_owners = households.all_changes(before.households, (_, old_home, new_home) => {
      was = old_home else return true
      was.is_owner(user_id) or (new_home is some(home) and is_own_move(was, home, user_id, now))
    })

    kept_households =
      tx.keeps_rule("others than owners can only leave, or accept an invitation", only_owners)
    proved require kept_households

    only_owners_pets = pets.all_old_rows(before.pets, pet => before.has_owner(pet.owner, user_id))
      and pets.all_new_values(before.pets, pet => pet.owner, id => before.has_owner(id, user_id))
    kept_pets = tx.keeps_rule("only an owner adds, changes or removes a pet", only_owners_pets)
    proved require kept_pets

    only_members = days.all_changes(before.days, ((pet_id, _), _, _) => {
      pet = before.pets.get(pet_id) else (pets.get(pet_id) else return false)
      before.lets_in(pet.owner, user_id, now)
    })

    kept_days = tx.keeps_rule("only a household's people change its pets' days", only_members)
    proved require kept_days

    is_fair = days.all_changes(before.days, (_, old_row, new_row) => {
      household_id = copy (old_row?.owner else (new_row?.owner else ""))
      reader = private_rows.read_as(household_id)
      actor = Actor { id: user_id, is_owner: before.has_owner(household_id, user_id), now }
      actor.may_turn(old_row?.read(reader), new_row?.read(reader))
    })

    tx.guard_rule("nobody takes, forges or wrongly undoes another's meal or treat", is_fair)

    owners_skip = days.all_changes(before.days, (_, old_row, new_row) => {
      row = new_row else return true
      reader = private_rows.read_as(row.owner)
      actor = Actor { id: user_id, is_owner: before.has_owner(row.owner, user_id), now }
      actor.skips_are_fair(old_row?.read(reader), row.read(reader) else return false)
    })

    tx.guard_rule("only an owner skips a meal that's free, or takes a skip back", owners_skip)

    stays_set_aside = days.all_changes(before.days, ((pet_id, _), old_row, new_row) => {
      household_id = old_row?.owner else return true
      reader = private_rows.read_as(household_id)
      plan = before.plan_of(pet_id, reader) else return false
      was = with_rows(old_row?.read(reader) else return true, plan)
      actor = Actor { id: user_id, is_owner: before.has_owner(household_id, user_id), now }
      actor.keeps_set_aside(was, new_row?.read(reader) else return true)
    })

    tx.guard_rule("a missed meal's portion stays set aside", stays_set_aside)

    sizes_stay = days.all_changes(before.days, (_, old_row, new_row) => {
      reader = private_rows.read_as(old_row?.owner else return true)
      was = old_row?.read(reader) else return true
      keeps_servings(was, new_row?.read(reader) else return true)
    })

    tx.guard_rule("a served meal is within any claim, and keeps its size", sizes_stay)

    notes_fit = days.all_changes(before.days, (_, _, new_row) => {
      row = new_row else return true
      leftovers_fit(row.read(private_rows.read_as(row.owner)) else return false)
    })

    tx.guard_rule("a pet only leaves what it was served", notes_fit)

    is_from_plan = days.all_changes(before.days, ((pet_id, date), old_row, new_row) => {
      row = new_row else return true
      reader = private_rows.read_as(row.owner)
      allowance = row.read(reader)?.allowance
      if allowance == old_row?.read(reader)?.allowance { return true }
      home = households.get(row.owner) else return false
      age = time.days_between(date, home.local_time(now).date)
      if age <= 0 { return allowance == after.plan_of(pet_id, reader)?.allowance }
      age == 1 and old_row is none and allowance == before.plan_on(pet_id, date, reader)?.allowance
    })

    tx.guard_rule("a day only takes the allowance that its plan had then", is_from_plan)

    past_stays = pets.all_changes(before.pets, (id, old_row, new_row) => {
      if old_row is none { return true }
      household_id = new_row?.owner else return true
      reader = private_rows.read_as(household_id)
      home = households.get(household_id) else return false
      date = home.local_time(now).date.plus_days(-1) else return true
      after.plan_on(id, date, reader) == before.plan_on(id, date, reader)
    })

    tx.guard_rule("a pet's plan for yesterday doesn't change", past_stays)

    days_follow = pets.all_changes(before.pets, (id, _, new_row) => {
      household_id = new_row?.owner else return true
      reader = private_rows.read_as(household_id)
      allowance = after.plan_of(id, reader)?.allowance
      if allowance == before.plan_of(id, reader)?.allowance { return true }
      home = households.get(household_id) else return false
      unfinished = days.all().under(id).from((id, home.local_time(now).date)).values()
      unfinished.all(row => row.read(reader)?.allowance == allowance)
    })

    tx.guard_rule("a plan's new allowance applies at once", days_follow)
  }

  fn invariants(before: State, after: State, edit checks: saved_state.Checks) {
    State { households, pets, days, .. } = after
    pets_have_homes = pets.all_new_values(before.pets, pet => pet.owner, id => households.has(id))
      and households.all_changes(
        before.households,
        (id, _, _) => households.has(id) or pets.count_by(it => it.household, id) == 0,
      )
    checks.guard_rule("every pet has a household", pets_have_homes)

    days_have_pets = days.all_changes(
      before.days,
      ((id, _), _, day) => day is none or day?.owner == pets.get(id)?.owner,
    ) and pets.all_changes(before.pets, (id, _, _) => pets.has(id) or days.count_under(id) == 0)
    checks.guard_rule("every day is for a pet of its household", days_have_pets)
  }
}

fn State.has_owner(self, household_id: Str, user_id: Str) -> Bool {
  @households.get(household_id) is some(home) and home.is_owner(user_id)
}

fn State.lets_in(self, household_id: Str, user_id: Str, now: Moment) -> Bool {
  @households.get(household_id) is some(home) and home.lets_in(user_id, now)
}

fn State.plan_of(self, pet_id: Str, reader: Reader) -> Plan? {
  stored = try @pets.get(pet_id)
  stored.read(reader)?.profile.plan
}

fn State.plan_on(self, pet_id: Str, date: Date, reader: Reader) -> Plan? {
  stored = try @pets.get(pet_id)
  (try stored.read(reader)).plan_on(date)
}

pub fn State.remove_pet(edit self, id: Str) {
  for (_, date) in @days.all().under(id).keys() {
    invariant @has_same_days_except(old self, id)

    @days.remove((id, date))
  }

  @pets.remove(id)
}

pub spec fn State.has_same_days_except(self, other: State, pet_id: Str) -> Bool {
  every key: (Text, Date) {
    key.0 == pet_id or identical(@days.row(key), other.days.row(key))
  }
}
