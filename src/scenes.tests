// What the scenes share. Each begins on Monday, March 1, 2027, just after 9:00 UTC.
import server/scenarios { TestClient }
import ../share/names { Name }
import ../share/plans { three_meals }
import ../share/profiles { Profile }
import ./account { joined }
import ./households { Settings }
import ./pets

pub fn dog(name: Name) -> Profile {
  Profile { name, species: :dog, instructions: "", plan: three_meals() }
}

// Ann's household, which goes by UTC, and the id of her dog Rex.
pub data Home { ann: TestClient, id: Text, rex: Text }

pub fn home_with_rex() -> Home {
  ann = joined("Ann")
  id = ann.send(Server.households.create(Settings { name: "Elm Street", time_zone: "UTC" }))
  rex = ann.send(Server.pets.add(id, dog("Rex")))
  Home { ann, id, rex }
}
