// The front screen.
import ../../src/households
import ./household_forms { NewHouseholdForm }
import ./layout { Shell }

view BoardScreen() at "/" in Shell {
  live homes = await Server.households.mine()

  if @homes.is_empty() { <NewHouseholdForm/> }
  for home in @homes { <h1>{home.settings.name}</h1> }
}
