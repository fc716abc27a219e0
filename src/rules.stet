// The rules that `State.rules` holds every change to. They're written apart from the checks that
// the mutations make, so that one slip can't get past both. No other code may call those that open
// private rows, as a claim in main.stet makes sure.
part of state

data Change { before: read State, after: read State, user_id: Text, now: Moment }

// ## Who may change a row

fn Change.sets_only_own_name(self) -> Bool {
  @after.names.all_changes(@before.names, (id, _, _) => id == @user_id)
}

fn Change.leaves_households_to_owners(self) -> Bool {
  @after.households.all_changes(@before.households, (_, old_home, new_home) => {
    was = old_home else return true
    was.is_owner(@user_id) or (new_home is some(home) and is_own_move(was, home, @user_id, @now))
  })
}

fn Change.leaves_pets_to_owners(self) -> Bool {
  @after.pets.all_old_rows(@before.pets, pet => @is_by_owner(pet.owner))
    and @after.pets.all_new_values(@before.pets, pet => pet.owner, id => @is_by_owner(id))
}

fn Change.leaves_days_to_members(self) -> Bool {
  @after.days.all_changes(@before.days, ((pet_id, _), _, _) => {
    pet = @before.pets.get(pet_id) else (@after.pets.get(pet_id) else return false)
    @before.households.get(pet.owner) is some(home) and home.lets_in(@user_id, @now)
  })
}

// ## How a day may change

fn Change.has_fair_deeds(self) -> Bool {
  @all_changed_days((key, was, day) => @actor(key).may_turn(was, day))
}

fn Change.has_fair_skips(self) -> Bool {
  @all_saved_days((key, was, day) => @actor(key).skips_are_fair(was, day))
}

fn Change.keeps_misses_set_aside(self) -> Bool {
  @all_edited_days((key, was, day) => {
    plan = @before.plan_of(key.pet_id, key.reader) else return false
    @actor(key).keeps_set_aside(with_rows(was, plan), day)
  })
}

fn Change.keeps_sizes(self) -> Bool { @all_edited_days((_, was, day) => keeps_servings(was, day)) }

fn Change.has_leftovers_that_fit(self) -> Bool {
  @all_saved_days((_, _, day) => leftovers_fit(day))
}

// A day that isn't over takes its pet's allowance. Of the rest, only yesterday can be begun.
fn Change.takes_allowances_from_plans(self) -> Bool {
  @all_saved_days((key, was, day) => {
    if day.allowance == was?.allowance { return true }
    age = time.days_between(key.date, @today(key.reader.owner) else return false)
    if age <= 0 {
      return day.allowance == @after.plan_of(key.pet_id, key.reader)?.allowance
    }

    age == 1
      and was is none
      and day.allowance == @before.plan_on(key.pet_id, key.date, key.reader)?.allowance
  })
}

// ## How a plan may change

fn Change.keeps_yesterdays_plans(self) -> Bool {
  @all_saved_pets((id, reader) => {
    if not @before.pets.has(id) { return true }
    today = @today(reader.owner) else return false
    yesterday = today.plus_days(-1) else return true
    @after.plan_on(id, yesterday, reader) == @before.plan_on(id, yesterday, reader)
  })
}

fn Change.applies_new_allowances(self) -> Bool {
  @all_saved_pets((id, reader) => {
    allowance = @after.plan_of(id, reader)?.allowance
    if allowance == @before.plan_of(id, reader)?.allowance { return true }
    today = @today(reader.owner) else return false
    unfinished = @after.days.all().under(id).from((id, today)).values()
    unfinished.all(row => row.read(reader)?.allowance == allowance)
  })
}

// ## Opening the rows that changed

// Which day it is, with the reader for its household.
data DayKey { pet_id: Str, date: Date, reader: Reader }

// Each day as it was and is, which is none before it's first saved and after it's removed.
fn Change.all_changed_days(self, is_fair: fn(DayKey, read Day?, read Day?) -> Bool) -> Bool {
  @after.days.all_changes(@before.days, ((pet_id, date), old_row, new_row) => {
    reader = private_rows.read_as(old_row?.owner else (new_row?.owner else return true))
    is_fair(DayKey { pet_id, date, reader }, old_row?.read(reader), new_row?.read(reader))
  })
}

// Each day that was added or edited.
fn Change.all_saved_days(self, is_fair: fn(DayKey, read Day?, Day) -> Bool) -> Bool {
  @after.days.all_changes(@before.days, ((pet_id, date), old_row, new_row) => {
    reader = private_rows.read_as(new_row?.owner else return true)
    day = new_row?.read(reader) else return false
    is_fair(DayKey { pet_id, date, reader }, old_row?.read(reader), day)
  })
}

fn Change.all_edited_days(self, is_fair: fn(DayKey, Day, Day) -> Bool) -> Bool {
  @all_changed_days((key, was, day) => is_fair(key, was else return true, day else return true))
}

// The id of each pet that was added or edited, with the reader for its household.
fn Change.all_saved_pets(self, is_fair: fn(Str, Reader) -> Bool) -> Bool {
  @after.pets.all_changes(@before.pets, (id, _, new_row) => {
    is_fair(id, private_rows.read_as(new_row?.owner else return true))
  })
}

// ## What the rules look up

fn Change.is_by_owner(self, household_id: Str) -> Bool {
  @before.households.get(household_id) is some(home) and home.is_owner(@user_id)
}

fn Change.actor(self, key: DayKey) -> Actor {
  Actor { id: @user_id, is_owner: @is_by_owner(key.reader.owner), now: @now }
}

fn Change.today(self, household_id: Str) -> Date? {
  (try @after.households.get(household_id)).local_time(@now).date
}

fn State.plan_of(self, pet_id: Str, reader: Reader) -> Plan? {
  stored = try @pets.get(pet_id)
  stored.read(reader)?.profile.plan
}

fn State.plan_on(self, pet_id: Str, date: Date, reader: Reader) -> Plan? {
  stored = try @pets.get(pet_id)
  (try stored.read(reader)).plan_on(date)
}
