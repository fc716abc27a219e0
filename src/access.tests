import calls { Edit, Seen }
import server/access_test { Customer }
import server/request_search
import server/scenarios { TestClient, anonymous, checkpoint, move_clock }
import server/two_worlds
import ../share/names { Name }
import ../share/places { Place }
import ../share/plans { at, biscuit, bone }
import ../share/profiles { Profile }
import ./account { joined, mailed_code }
import ./households { Settings }
import ./invitations
import ./main { play }
import ./meals
import ./people
import ./pets
import ./reset
import ./scenes { Home, dog, family, home_with_rex, id_of, sitter_until }
import ./treats { Given, When }

// This fails if someone can see or change what's another household's. It finds each export by
// itself, including any that's added later.
test "each route keeps households apart" with scenarios {
  set_time_limit(5m)
  access_test.run(play, set_up_household, [
    :shared("/_calls/account/join"),
    :shared("/_calls/reset/*"),
    :shared("/_calls/households/time_zones"),
    :shared_input("/_calls/invitations/offer", "code"),  // A link works for whoever has it.
    :shared_input("/_calls/invitations/accept", "code"),
  ])
}

// A seed takes about 45 seconds, so this tries three of the 128. Its report names any mutation that
// it never got to save a change, which should only be reopen. An Undo is for one serving, so it
// can't be replayed, and drawn_undos.tests covers it instead.
test "no request breaks a rule or panics" with scenarios {
  set_time_limit(10m)
  request_search.run(play, each(0, 1, 2), set_up_household)
}

// An outsider tries every word of a scene, including Ann's password, and each session is random.
const signing_in = "POST /_calls/account/sign_in"

// This plays a scene twice, with and without what Ann does in secret, and fails if any route then
// tells an outsider something different. It stands in for the test above's `leavers`, which can't
// allow for a leaver's having a household of their own.
test "a stranger, a past sitter and someone who was removed learn nothing of a household"
    with scenarios {
  set_time_limit(5m)
  two_worlds.run(
    play,
    worlds => {
      home = home_with_rex()
      (removed, past_sitter) = (home.add("Bo"), home.add("Sam", sitter_until(1)))
      home.ann.send(Server.people.remove(home.id, id_of(removed)))
      home.feed(home.ann, "Breakfast")
      bowl = home.bowl_seen_by(home.ann, "Breakfast")
      served = copy home.today().meals[0].phase
      move_clock(24h)
      outsiders = [joined("Mal"), removed, past_sitter, anonymous()]
      newcomer = joined("Gran")
      _ = worlds.secretly(owner: home.ann, outsiders: outsiders, () => {
        newcomer.send(Server.invitations.accept(home.invite(family)))
        was = Settings { name: "Elm Street", time_zone: "UTC" }
        renaming = Edit.of(was, Settings { ..was, name: "Hideaway" })
        _ = home.ann.send(Server.households.update(home.id, renaming))
        home.feed(home.ann, "Breakfast")
        home.skip_meal("Dinner")
        _ = home.log_treat(home.ann, biscuit)
        home.ann.post_call(Server.pets.add(home.id, dog("Secret")))
      })

      // It can't work out the arguments of these by itself.
      (breakfast, ann_id) = (home.meal("Breakfast"), id_of(home.ann))
      for outsider in outsiders {
        replies = [
          outsider.post_call(Server.meals.claim_meal(breakfast)),
          outsider.post_call(Server.meals.confirm(breakfast, 8)),
          outsider.post_call(Server.meals.record_more(breakfast, 8)),
          outsider.post_call(Server.meals.record(breakfast, 8, at("08:00"))),
          outsider.post_call(Server.meals.note_leftovers(breakfast, bowl, 2)),
          outsider.post_call(Server.meals.reopen(breakfast, Seen.of(served))),
          outsider.post_call(Server.meals.skip_meal(home.meal("Lunch"))),
          outsider.post_call(Server.meals.unskip_meal(home.meal("Dinner"))),
          outsider.post_call(Server.treats.record(home.rex, :one_off("Crust", 1), none)),
          outsider.post_call(Server.pets.update(home.rex, Edit.of(dog("Rex"), dog("Max")))),
          outsider.post_call(Server.people.set_place(home.id, ann_id, Seen.of(family), family)),
          outsider.post_call(Server.people.leave(home.id)),
        ]

        for reply in replies { expect reply.status() is 401 | 404 }
      }
    },
    except: [signing_in],
  )
}

// The search replays these requests once they've all been sent. So one that needs a certain state
// is sent, and then that state is set up again.
fn set_up_household(name: Str) -> Customer {
  (owner, signed_out) = (joined(name), joined("old-{name}"))
  expect signed_out.post("/_calls/sign_out", "").status() == 204
  settings = Settings { name: "{name}'s house", time_zone: "UTC" }
  home = owner.send(Server.households.create(settings))
  renamed = Settings { ..settings, name: "{name}'s flat" }
  for change in [Edit.of(settings, renamed), Edit.of(renamed, settings)] {
    _ = owner.send(Server.households.update(home, change))
  }

  set_up_day(with_new_pet(owner, home, "{name}'s dog"))
  set_up_cut_meal(with_new_pet(owner, home, "{name}'s puppy"))
  set_up_served_meal(with_new_pet(owner, home, "{name}'s hound"))
  relative = joined("young-{name}")
  inviting = Server.invitations.create(home, "{name}'s friend", family)
  relative.send(Server.invitations.accept(owner.send(inviting)))
  owner.send(Server.invitations.withdraw(home, owner.send(inviting)))
  sitter = joined("sitter-{name}")
  hiring = Server.invitations.create(home, "{name}'s sitter", sitter_until(5))
  sitter.send(Server.invitations.accept(owner.send(hiring)))
  owner.send(Server.people.set_place(home, id_of(relative), Seen.of(family), Place {
    role: :owner,
  }))

  relative.send(Server.people.leave(home))
  relative.send(Server.invitations.accept(owner.send(inviting)))
  owner.send(Server.people.remove(home, id_of(relative)))
  relative.send(Server.invitations.accept(owner.send(inviting)))
  _ = owner.send(Server.invitations.offer(owner.send(inviting)))
  sitter_id = id_of(sitter)
  owner.send(Server.people.set_place(home, sitter_id, Seen.of(sitter_until(5)), sitter_until(9)))
  owner.send(Server.people.set_place(home, sitter_id, Seen.of(sitter_until(9)), sitter_until(5)))
  set_up_reset(with_new_pet(owner, home, "{name}'s pointer"), name)
  Customer { people: [owner, relative, sitter], refused: [(signed_out, "/_calls/account/my_name")] }
}

fn with_new_pet(owner: TestClient, id: Str, name: Name) -> Home {
  Home { ann: owner, id, rex: owner.send(Server.pets.add(id, dog(name))) }
}

fn undo_breakfast(home: Home) { home.reopen(home.ann, "Breakfast") }

fn set_up_day(home: Home) {
  home.change_plan(plan => { plan.allowance = 16 })
  _ = home.log_treat(home.ann, biscuit)
  home.ann.send(Server.treats.take_back(home.log_treat(home.ann, biscuit)))
  home.feed(home.ann, "Breakfast")
  undo_breakfast(home)
  home.record(home.ann, "Breakfast", 8, "08:00")
  undo_breakfast(home)
  for name in ["Lunch", "Dinner"] {
    home.skip_meal(name)
    home.ann.send(Server.meals.unskip_meal(home.meal(name)))
  }

  home.skip_meal("Lunch")
  earlier = When { date: home.today().date, time: at("07:00") }
  for given in [Given.kind(biscuit), Given.one_off("Crust", 1)] {
    home.ann.send(
      Server.treats.take_back(home.ann.send(Server.treats.record(home.rex, given, earlier)))
    )
  }
}

fn set_up_cut_meal(home: Home) {
  claiming = Server.meals.claim_meal(home.meal("Breakfast"))
  home.ann.send(claiming)
  cutting = home.log_treat(home.ann, bone)
  home.ann.send(Server.meals.record_more(home.meal("Breakfast"), 8))
  undo_breakfast(home)
  home.ann.send(Server.treats.take_back(cutting))
  home.ann.send(claiming)
  _ = home.log_treat(home.ann, bone)
}

fn set_up_served_meal(home: Home) {
  home.record(home.ann, "Breakfast", 8, "08:00")
  undo_breakfast(home)
  home.record(home.ann, "Breakfast", 8, "08:00")
  amounts: List<Int?> = [2, none]
  for amount in amounts { home.note(home.ann, "Breakfast", amount) }
}

// A link works once, so a second is left open for the search.
fn set_up_reset(home: Home, name: Str) {
  home.ann.send(Server.reset.set_password(pin_up_code(home, "old-{name}"), "another-password"))
  _ = joined("lost-{name}")
  _ = pin_up_code(home, "lost-{name}")
}

// The search doesn't read mail, and only follows a code that it has seen in a reply. So this asks
// for someone's link, and reads its code back from the pet's instructions.
fn pin_up_code(home: Home, name: Str) -> Text {
  since = checkpoint()
  anonymous().send(Server.reset.send_link("{name}@example.com"))
  was = home.ann.send(Server.pets.profile(home.rex))
  pinned = Profile { ..was, instructions: mailed_code(name, since) }
  _ = home.ann.send(Server.pets.update(home.rex, Edit.of(was, pinned)))
  home.ann.send(Server.pets.profile(home.rex)).instructions
}
