// A household's pets, people and settings.
import icons { Icon }
import locale
import widgets/menus
import ../../share/scoops { figure }
import ../../src/households { ListedPet, Overview }
import ./household_forms { NewHouseholdForm, SettingsDialog }
import ./layout { Shell }
import ./people_list { People }
import ./portrait { Portrait }

view HouseholdScreen(id: Text = "") at "/household" in Shell {
  live homes = await Server.households.mine()
  live chosen = @homes.get(@homes.find_where(home => home.id == id) else 0)

  <title>"Household"</title>
  if @chosen is some(home) {
    <Household key={home.id} home={home} others={@homes.filter(other => other.id != home.id)}/>
  } else {
    <NewHouseholdForm/>
  }
}

view NewHouseholdScreen() at "/household/new" in Shell {
  <title>"Start a household"</title>
  <NewHouseholdForm/>
}

view Household(home: Overview, others: List<Overview>) {
  var is_editing = false

  <header>
    <hgroup>
      <h1>{home.settings.name}</h1>
      <p>"Meals go by the clock in {home.settings.time_zone}."</p>
    </hgroup>
    <menus.Menu>
      view label() { "Households" <Icon name={icons.chevron_down}/> }
      for other in others {
        <menus.MenuLink href="/household?id={other.id}">{other.settings.name}</menus.MenuLink>
      }
      <menus.MenuLink href="/household/new">"Start another household"</menus.MenuLink>
    </menus.Menu>
    if home.is_owner { <button on.click={@is_editing = true}>"Settings"</button> }
  </header>
  <Pets home={home}/>
  <People home={home}/>
  if @is_editing {
    <SettingsDialog id={home.id} settings={home.settings} on.close={@is_editing = false}/>
  }
}

view Pets(home: Overview) {
  <section class="card stack">
    <header>
      <h2>"Pets"</h2>
      if home.is_owner {
        <a class="button" href="/household/new-pet/{home.id}">
          <Icon name={icons.plus}/>"Add a pet"
        </a>
      }
    </header>
    if home.pets.is_empty() { <p class="empty">"There are no pets here yet."</p> }
    <ul class="list">
      for pet in home.pets { <PetRow pet={pet} may_edit={home.is_owner}/> }
    </ul>
  </section>
}

view PetRow(pet: ListedPet, may_edit: Bool) {
  live plan = pet.profile.plan
  live meals = @plan.usual_portions()
    .map(((meal, portion)) => "{meal.name} {locale.time(meal.time)}: {figure(portion)}")
  live treats = @plan.treat_kinds.map(kind => "{kind.name}: {figure(kind.worth)}")

  <li>
    <Portrait species={pet.profile.species}/>
    <div>
      <span><strong>{pet.profile.name}</strong> ", {scoops.text(@plan.allowance)} a day"</span>
      <small class="usual-meals">{@meals.join(" · ")}</small>
      <small class="treat-kinds">{@treats.join(" · ")}</small>
    </div>
    if may_edit {
      <a class="button" href="/household/pets/{pet.id}" aria-label="Edit {pet.profile.name}">
        "Edit"
      </a>
    }
  </li>
}
