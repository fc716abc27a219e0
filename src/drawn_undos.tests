// Drawn Undos, fresh and stale, sent to the real server among other requests. The request search
// can't do this, since it replays what it has seen and no Undo works twice.
import calls { Seen }
import server/scenarios { Reply, TestClient, kill, move_clock, start }
import ../share/plans { at, bone, chew }
import ./diary { Phase, ShownDay }
import ./history
import ./main { play }
import ./meals { Slot }
import ./scenes { Home, a_week_on, scene_time }
import ./treats { Logged }

with scenarios

type Person = ann | bo | cy  // Ann is the owner.

// There are few amounts, so that two servings often look alike.
type Halves = Int where 1 <= it <= 2
type Minutes = Int where 0 <= it <= 150

type Request =
  | claim_it
  | confirm
  | record(Halves)
  | note(Halves?)
  | undo
  | skip_it
  | unskip
  | treat(is_large: Bool)
  | take_treat_back
  | new_allowance(Halves)
  | pause(Minutes)
  | restart

type Requests = List<(Person, Request)> where it.size <= 4
type Taking = claimed | served | recorded(Halves)

// Someone takes the latest meal to have opened. The undoer sees it after `earlier`, and their Undo
// arrives after `meanwhile`. If `is_taken_again`, it has by then been undone and taken as before.
data Round {
  taker: Person,
  taking: Taking,
  earlier: Requests,
  undoer: Person,
  meanwhile: Requests,
  is_taken_again: Bool,
}

type Rounds = List<Round> where 1 <= it.size <= 4

// A claim or a serving, by the numbers of the requests that made it and wrote its note.
data Entry { holder: Person, number: Int, claimed_at: Moment? = none, note: Int? = none }

// The people, and a plain model of who has each meal.
data House {
  home: Home,
  people: List<TestClient>,
  entries: Map<Slot, Entry> = Map(),
  sent: Int = 0,
}

// A meal as someone was shown it, and as the model had it then.
data Sight { person: Person, slot: Slot, phase: Phase, entry: Entry? }

fn House.day(self, person: Person, slot: Slot) -> ShownDay {
  past = @people[Int(person)].send(Server.history.fortnight(slot.pet_id, slot.date))
  past?.entries.last()?.day.if_logged() else panic("that day was never begun")
}

fn House.look(self, person: Person, slot: Slot) -> Sight {
  day = @day(person, slot)
  phase = day.meals.first_where(it => it.name == slot.name)?.phase else panic("the meal has gone")
  Sight { person, slot, phase, entry: @entries.get(slot) }
}

// An Undo works just if nothing that its sender saw has changed, and it's theirs to undo.
fn House.undo(edit self, sight: Sight) {
  is_fresh = @entries.get(sight.slot) == sight.entry
  is_allowed = sight.entry is some(entry)
    and (sight.person == :ann
      or sight.person == entry.holder
      or (entry.claimed_at is some(moment) and scene_time() >= moment + 15m))

  before = @day(:ann, sight.slot)
  undoing = Server.meals.reopen(sight.slot, Seen.of(sight.phase))
  status = @people[Int(sight.person)].post_call(undoing).status()
  after = @day(:ann, sight.slot)
  if not is_fresh or not is_allowed {
    // A meal that nobody had is also stale if it has since been missed or skipped.
    is_as_seen = is_fresh and (sight.entry is not none or @look(sight.person, sight.slot) == sight)
    expect after == before and status == if is_as_seen { 403 } else { 400 }
    return
  }

  _ = @entries.swap_remove(sight.slot)
  expect status == 200 and after.treats == before.treats
  for i, meal in after.meals {
    was = before.meals[i].phase
    if meal.name == sight.slot.name {
      expect not is_taken(meal.phase)
    } else if is_taken(was) {
      expect meal.phase == was
    }
  }
}

fn is_taken(phase: Phase) -> Bool { phase is :claimed(_) | :fed(_) | :refused(_) }

// A request may be refused, but a 500 would mean that it had panicked or broken a rule.
fn worked(reply: Reply) -> Bool {
  expect reply.status() is 200 | 400 | 403
  reply.status() == 200
}

fn House.send(edit self, person: Person, request: Request, slot: Slot) {
  move_clock(1m)
  @sent += 1
  (client, day) = (copy @people[Int(person)], @day(person, slot))
  meal = day.meals.first_where(it => it.name == slot.name) else panic("the meal has gone")
  entry = Entry { holder: person, number: @sent }
  match request {
    :claim_it => if worked(client.post_call(Server.meals.claim_meal(slot))) {
      @entries[slot] = Entry { ..entry, claimed_at: scene_time() }
    }
    :confirm => if worked(client.post_call(Server.meals.confirm(slot, meal.portion))) {
      @entries[slot] = entry
    }
    :record(halves) => {
      recording = Server.meals.record(slot, halves * 4, at("00:00"))
      if worked(client.post_call(recording)) { @entries[slot] = entry }
    }
    :note(halves) => if meal.phase is :fed(serving) | :refused(serving) {
      noting = Server.meals.note_leftovers(slot, Seen.of(serving.bowl), halves.map(it => it * 4))
      if worked(client.post_call(noting)) {
        edit noted = @entries.get(slot) else panic("the model has no such serving")
        noted.note = halves.map(_ => entry.number)
      }
    }
    :undo => @undo(@look(person, slot))
    :skip_it => _ = worked(client.post_call(Server.meals.skip_meal(slot)))
    :unskip => _ = worked(client.post_call(Server.meals.unskip_meal(slot)))
    :treat(is_large) => _ = @home.log_treat(client, if is_large { bone } else { chew })
    :take_treat_back => if day.treats.first() is some(treat) {
      logged = Logged { pet_id: slot.pet_id, date: slot.date, id: treat.id }
      _ = worked(client.post_call(Server.treats.take_back(logged)))
    }
    :new_allowance(halves) => @home.change_plan(plan => { plan.allowance = halves * 20 })
    :pause(minutes) => move_clock(1m * minutes)
    :restart => {
      kill()
      start([])
    }
  }
}

fn House.take_meal(edit self, round: Round, slot: Slot) {
  requests: List<Request> = match round.taking {
    :claimed => [:claim_it]
    :served => [:claim_it, :confirm]
    :recorded(halves) => [:record(halves)]
  }

  for request in requests { @send(round.taker, request, slot) }
}

test "among any other requests, an Undo works just if it's fresh and its sender may send it" (
  rounds: Rounds,
) {
  set_time_limit(5m)
  play(() => {
    home = a_week_on("08:00")
    var house = House { home, people: [home.ann, home.add("Bo"), home.add("Cy")] }
    for round in rounds {
      today = home.today()
      slot = home.meal(today.meals.last_where(meal => meal.has_opened)?.name else "Breakfast")
      house.take_meal(round, slot)
      for (person, request) in round.earlier { house.send(person, request, slot) }

      sight = house.look(round.undoer, slot)
      for (person, request) in round.meanwhile { house.send(person, request, slot) }
      if round.is_taken_again {
        house.send(:ann, :undo, slot)
        house.take_meal(round, slot)
      }

      // If the first works, the second is stale.
      for _ in 0..2 { house.undo(sight) }
    }
  })
}
