// What the scenes share. Each begins on Monday, March 1, 2027, just after 9:00 UTC.
import calls { Edit, Seen }
import time { Date }
import server/scenarios { TestClient, checkpoint, move_clock }
import ../share/names { Name }
import ../share/places { Place }
import ../share/plans { Plan, at, three_meals }
import ../share/profiles { Profile }
import ../share/scoops { figure }
import ./account { joined }
import ./board
import ./diary { Bowl, ShownDay }
import ./households { Settings }
import ./invitations
import ./meals { Slot }
import ./pets
import ./treats { Logged }

pub fn dog(name: Name) -> Profile {
  Profile { name, species: :dog, instructions: "", plan: three_meals() }
}

// Ann's household, which goes by UTC, and the id of her dog Rex.
pub data Home { ann: TestClient, id: Text, rex: Text }

pub fn home_with_rex() -> Home {
  ann = joined("Ann")
  id = ann.send(Server.households.create(Settings { name: "Elm Street", time_zone: "UTC" }))
  rex = ann.send(Server.pets.add(id, dog("Rex")))
  Home { ann, id, rex }
}

// Rex has been on the board for a week, and it's this time on Monday the 8th.
pub fn a_week_on(clock: Str) -> Home {
  home = home_with_rex()
  set_clock(clock, day: 8)
  home
}

pub const family = Place { role: :family }

pub fn march(day: Int) -> Date { Date.of(2027, 3, day) else panic("March has no such day") }

pub fn sitter_until(day: Int) -> Place { Place { role: :sitter, last_day: march(day) } }

// Returns the code of a new invitation.
pub fn Home.invite(self, place: Place) -> Text {
  @ann.send(Server.invitations.create(@id, "A friend", place))
}

pub fn Home.add(self, name: Str, place: Place = family) -> TestClient {
  newcomer = joined(name)
  newcomer.send(Server.invitations.accept(@invite(place)))
  newcomer
}

pub fn id_of(member: TestClient) -> Text {
  people = copy member.send(Server.households.mine())[0].people
  copy (people.first_where(person => person.is_you) else panic("they aren't listed")).id
}

pub fn scene_time() -> Moment { Moment.from_ms(checkpoint().at) }

// Moves the clock to this time in UTC, on a day in March.
pub fn set_clock(clock: Str, day: Int = 1) { move_clock(march(day).at(at(clock)) - scene_time()) }

pub fn Home.move_to(self, time_zone: Str) {
  was = copy @ann.send(Server.households.mine())[0].settings
  _ = @ann.send(Server.households.update(@id, Edit.of(was, Settings { ..was, time_zone })))
}

pub fn Home.change_plan(self, change: fn(edit Plan)) {
  was = @ann.send(Server.pets.profile(@rex))
  var edited = copy was
  change(edit edited.plan)
  _ = @ann.send(Server.pets.update(@rex, Edit.of(was, edited)))
}

// One of Rex's meals on a day in March, or else today in UTC.
pub fn Home.meal(self, name: Str, day: Int? = none) -> Slot {
  Slot { pet_id: @rex, date: day.map(march) else time.date(scene_time()), name }
}

// Rex's day, as Ann sees it.
pub fn Home.today(self) -> ShownDay { @today_for(@ann) }

fn Home.today_for(self, person: TestClient) -> ShownDay {
  cards = person.send(Server.board.today()).flat_map(home => copy home.pets)
  copy (cards.first_where(pet => pet.id == @rex) else panic("Rex has gone")).today
}

// Today's meals with their portions, as in "Breakfast 1, Dinner ¾".
pub fn Home.menu(self) -> Text {
  @today().meals.map(meal => "{meal.name} {figure(meal.portion)}").join(", ")
}

// Has someone claim one of today's meals and confirm it.
pub fn Home.feed(self, feeder: TestClient, name: Str) {
  day = @today()
  portion = day.meals.first_where(meal => meal.name == name)?.portion else panic("no such meal")
  feeder.send(Server.meals.claim_meal(@meal(name, day.date.day)))
  feeder.send(Server.meals.confirm(@meal(name, day.date.day), portion))
}

// Has someone record a meal that they fed without a claim.
pub fn Home.record(
  self,
  feeder: TestClient,
  name: Str,
  portion: Int,
  clock: Str,
  day: Int? = none,
) {
  feeder.send(Server.meals.record(@meal(name, day), portion, at(clock)))
}

// Has someone log one of the plan's kinds of treat.
pub fn Home.log_treat(self, giver: TestClient, kind_id: Int) -> Logged {
  giver.send(Server.treats.log(@rex, kind_id))
}

// Has Ann skip one of today's meals.
pub fn Home.skip_meal(self, name: Str) {
  @ann.send(Server.meals.skip_meal(@meal(name, @today().date.day)))
}

// One of today's served meals, as this person sees it.
pub fn Home.bowl_seen_by(self, person: TestClient, name: Str) -> Seen<Bowl> {
  day = @today_for(person)
  meal = day.meals.first_where(it => it.name == name) else panic("no such meal")
  (:fed(serving) | :refused(serving)) = meal.phase else panic("it wasn't served")
  Seen.of(serving.bowl)
}

// Has someone release the claim on one of today's meals, or undo its serving.
pub fn Home.reopen(self, person: TestClient, name: Str) {
  day = @today_for(person)
  meal = day.meals.first_where(it => it.name == name) else panic("no such meal")
  person.send(Server.meals.reopen(@meal(name, day.date.day), Seen.of(meal.phase)))
}

// Has someone note the leftovers of one of today's meals.
pub fn Home.note(self, writer: TestClient, name: Str, amount: Int?) {
  slot = @meal(name, @today().date.day)
  writer.send(Server.meals.note_leftovers(slot, @bowl_seen_by(writer, name), amount))
}
