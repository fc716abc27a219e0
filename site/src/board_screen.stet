// The front screen, with every pet in each of the user's households.
import locale
import ../../src/board { Board }
import ./household_forms { NewHouseholdForm }
import ./layout { Shell }
import ./pet_card { Card }
import ./portrait { Portrait }

view BoardScreen() at "/" in Shell {
  live boards = await Server.board.today()

  if @boards.is_empty() { <NewHouseholdForm/> }
  for home in @boards {
    <hgroup><h1>{home.name}</h1><p>{locale.date(home.date, :full)}</p></hgroup>
    if home.pets.is_empty() { <NoPets home={home}/> }
    for pet in home.pets { <Card pet={pet}/> }
  }
}

view NoPets(home: Board) {
  <div class="empty">
    <Portrait species={:dog}/>
    if home.is_owner {
      <p>"Who are we feeding? Add a pet, with its allowance and mealtimes."</p>
      <a class="button primary" href="/household/new-pet/{home.id}">"Add a pet"</a>
    } else {
      <p>"The pets will be here once an owner has added them."</p>
    }
  </div>
}
