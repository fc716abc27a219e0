import server/access_test { Customer }
import server/scenarios
import ./account { joined }
import ./households { Settings }
import ./invitations
import ./main { play }
import ./pets
import ./scenes { dog, family }

// This fails if someone can see or change what's another household's. It finds each export by
// itself, including any that's added later.
test "each route keeps households apart" with scenarios {
  set_time_limit(5m)
  access_test.run(play, set_up_household, [
    :shared("/_calls/account/join"),
    :shared("/_calls/reset/*"),
    :shared_input("/_calls/invitations/offer", "code"),  // A link works for whoever has it.
    :shared_input("/_calls/invitations/accept", "code"),
  ])
}

fn set_up_household(name: Str) -> Customer {
  (owner, signed_out) = (joined(name), joined("old-{name}"))
  expect signed_out.post("/_calls/sign_out", "").status() == 204
  home = owner.send(Server.households.create(Settings { name: "{name}'s house", time_zone: "UTC" }))
  _ = owner.send(Server.pets.add(home, dog("{name}'s dog")))
  relative = joined("young-{name}")
  inviting = Server.invitations.create(home, "{name}'s friend", family)
  relative.send(Server.invitations.accept(owner.send(inviting)))
  _ = owner.send(Server.invitations.offer(owner.send(inviting)))
  Customer { people: [owner, relative], refused: [(signed_out, "/_calls/account/my_name")] }
}
