// Who may see and do what. Queries and mutations get their rows from these functions, and don't
// test the user themselves.
import calls
import time { Date, TimeOfDay }
import zone { LocalTime, Zone }
import server/backend { User }
import server/private_rows { Private, Reader }
import ../share/days { Found }
import ../share/plans { minute_of }
import ./account
import ./model/day { Day, Treat }
import ./model/household { Household, Invitation }
import ./model/meal { Meal, Stamp, end_of_day }
import ./state { Pet, State }

// Someone whom a household lets in at this moment. Only this module can make one.
pub check Viewer {
  pub readonly id: Text,
  pub readonly household_id: Text,
  pub readonly household: Household,
  pub readonly clock: Zone,
  pub readonly now: LocalTime,
  pub readonly moment: Moment,
  reader: Reader,
}

// Each query claims this of what it shows.
pub spec fn may_see(db: State, user_id: Str, now: Moment, household_id: Str) -> Bool {
  db.households.row(household_id) is some(home) and home.lets_in(user_id, now)
}

pub fn find_viewer(db: State, user: User, now: Moment, household_id: Str) -> Viewer? {
  claim (result is not none)
    == (db.households.get(household_id) is some(saved) and saved.lets_in(user.id, now))
  claim if result is some(found) { found.reader.owner == household_id and found.id == user.id }

  home = try db.households.get(household_id)
  if not home.lets_in(user.id, now) { return none }
  Viewer {
    id: user.id,
    household_id,
    clock: home.clock(),
    now: home.local_time(now),
    moment: now,
    household: home,
    reader: private_rows.read_as(household_id),
  }
}

// A stranger is told the same as if there were no such household.
pub fn member(db: State, user: User, now: Moment, household_id: Str) -> Viewer {
  claim if not may_see(db, user.id, now, household_id) {
    fails calls.CallError(reply) and reply == calls.not_found("That isn't one of your households.")
  }

  find_viewer(db, user, now, household_id)
    else fail calls.not_found("That isn't one of your households.")
}

pub fn owner(db: State, user: User, now: Moment, household_id: Str) -> Viewer {
  viewer = member(db, user, now, household_id)
  viewer.check_is_owner()
  viewer
}

// The user as they are in each household that lets them in, oldest first.
pub fn viewers(db: State, user: User, now: Moment) -> List<Viewer> {
  ids = db.households.all_with_key(it => it.member, user.id).keys()
  ids.filter_map(id => find_viewer(db, user, now, id))
}

pub fn Viewer.is_owner(self) -> Bool { @household.is_owner(@id) }

pub fn Viewer.check_is_owner(self) {
  if not @is_owner() {
    fail calls.forbidden("Only an owner of the household can do that.")
  }
}

// ## Invitations

// Whoever has an invitation's code can use it, so only owners see them.
pub fn Viewer.invitations(self) -> List<(Text, Invitation)> {
  claim @is_owner() or result.is_empty()

  if not @is_owner() { return [] }
  all = @household.invitations.map((code, sent) => (copy code, copy sent))
  all.filter(((_, sent)) => @household.honors(sent, @moment))
}

// Gives the id of the household that a code is for, that household, and the invitation.
pub fn invitation(db: State, now: Moment, code: Str) -> (Text, Household, Invitation) {
  if db.households.find(it => it.invitation, code) is some((id, home))
      and home.invitations.get(code) is some(found)
      and home.honors(found, now) {
    return (id, home, found)
  }

  fail calls.not_found("This invitation has been used or has run out. Ask for a new link.")
}

// ## Pets

pub spec fn may_see_pet(db: State, user_id: Str, now: Moment, id: Str) -> Bool {
  db.pets.row(id) is some(stored) and may_see(db, user_id, now, stored.owner)
}

pub fn pet(db: State, user: User, now: Moment, id: Str) -> (Viewer, Pet) {
  // The refusal is the same whether or not there's such a pet.
  claim if not may_see_pet(db, user.id, now, id) {
    fails calls.CallError(reply)
      and reply == calls.not_found("That pet isn't in any of your households.")
  }

  if db.pets.get(id) is some(stored)
      and find_viewer(db, user, now, stored.owner) is some(viewer)
      and stored.read(viewer.reader) is some(found) {
    return (viewer, found)
  }

  fail calls.not_found("That pet isn't in any of your households.")
}

// The household's pets with their ids, in the order that they were added.
pub fn Viewer.pets(self, db: State) -> List<(Text, Pet)> {
  rows = db.pets.all_with_key(it => it.household, @household_id).to_list()
  rows.map(((id, stored)) => {
    found = stored.read(@reader) else panic("pets are indexed by their household")
    (copy id, copy found)
  })
}

// ## Days

// How far the household's clock has got through a day.
pub fn Viewer.minute_on(self, date: Date) -> Int {
  if date < @now.date { end_of_day } else if date > @now.date { 0 } else { minute_of(@now.time) }
}

// To read a day, use `day`, or `today` if it's that. To change one, use `day_to_change`. Each gives
// it as it stands now.
pub fn Viewer.day(self, db: State, pet_id: Str, of_pet: Pet, date: Date) -> Found<Day> {
  claim if result is :blank(_) { of_pet.added_on <= date }

  if date == @now.date { return :logged(@today(db, pet_id, of_pet)) }
  if @saved_day(db, pet_id, date) is some(saved) { return :logged(saved) }
  if not @may_change(date) { return :absent }
  plan = of_pet.plan_on(date) else return :absent
  :blank(Day(plan).as_of(end_of_day))
}

pub fn Viewer.today(self, db: State, pet_id: Str, of_pet: Pet) -> Day {
  @saved_day(db, pet_id, @now.date) else Day(of_pet.profile.plan).as_of(minute_of(@now.time))
}

fn Viewer.saved_day(self, db: State, pet_id: Str, date: Date) -> Day? {
  stored = try db.days.get((pet_id, date))
  saved = stored.read(@reader) else panic("a day belongs to its pet's household")
  saved.as_of(@minute_on(date))
}

// Yesterday can still be put right, since a meal may be claimed before midnight and confirmed
// after.
pub fn Viewer.may_change(self, date: Date) -> Bool { 0 <= time.days_between(date, @now.date) <= 1 }

// What a change does if it's for yesterday, and nothing was logged then. Only a recorded meal or a
// treat can be a day's first entry.
pub type IfBlank = refuse | begin

pub fn Viewer.day_to_change(
  self,
  db: State,
  pet_id: Str,
  of_pet: Pet,
  date: Date,
  if_blank: IfBlank,
) -> Day {
  if not @may_change(date) { fail another_day() }
  match take @day(db, pet_id, of_pet, date) {
    :logged(day) => day
    :blank(day) if if_blank is :begin => day
    :absent if if_blank is :begin =>
      fail calls.invalid("That's before {of_pet.profile.name} was added.")
    else => fail another_day()
  }
}

fn another_day() -> calls.CallError {
  calls.invalid("That's for another day. Please look at today's board.")
}

pub fn Viewer.save_day(self, edit db: State, pet_id: Str, date: Date, take changed: Day) {
  db.days.put((pet_id, date), Private(@household_id, changed))
}

pub fn Viewer.stamp(self) -> Stamp { Stamp { user_id: @id, at: @moment } }

// The stamp for something that they did earlier, by the household's clock.
pub fn Viewer.stamp_at(self, date: Date, time_of_day: TimeOfDay) -> Stamp {
  claim if succeeds { result.user_id == @id and result.at <= @moment }

  at = match @clock.to_moment(LocalTime { date, time: time_of_day }) {
    :unique(first) | :ambiguous(first, _) => first
    :skipped(_, _) => fail calls.invalid("The clocks skipped that time.", field: "given_at")
  }

  if at > @moment {
    fail calls.invalid("That time hasn't come yet.", field: "given_at")
  }

  Stamp { user_id: @id, at }
}

pub fn Viewer.may_reopen(self, meal: Meal) -> Bool {
  meal.feeder() is some(feeder)
    and (feeder.user_id == @id or @is_owner() or meal.is_stalled(@moment))
}

pub fn Viewer.check_may_reopen(self, meal: Meal) {
  if not @may_reopen(meal) {
    fail calls.forbidden(
      "Only an owner, or whoever claimed or recorded that meal, can take it back."
    )
  }
}

// This goes for taking a skip back too.
pub fn Viewer.may_skip(self, date: Date) -> Bool { @is_owner() and date == @now.date }

pub fn Viewer.check_may_skip(self, date: Date) {
  claim succeeds == (@household.is_owner(@id) and date == @now.date)

  @check_is_owner()
  if not @may_skip(date) { fail another_day() }
}

pub fn Viewer.may_note(self, meal: Meal) -> Bool {
  note = meal.leftovers else return true
  note.stamp.user_id == @id or @is_owner()
}

pub fn Viewer.check_may_note(self, db: State, meal: Meal) {
  if meal.leftovers is some(note) and not @may_note(meal) {
    writer = account.name_of(db, note.stamp.user_id)
    fail calls.forbidden("{writer} noted those leftovers. Only they or an owner can change that.")
  }
}

pub fn Viewer.may_take_back(self, treat: Treat) -> Bool {
  treat.stamp.user_id == @id or @is_owner()
}

pub fn Viewer.check_may_take_back(self, treat: Treat) {
  if not @may_take_back(treat) {
    fail calls.forbidden("Only an owner, or whoever logged that treat, can take it back.")
  }
}
