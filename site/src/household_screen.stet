// A household's pets, people and settings.
import icons { Icon }
import locale
import widgets/menus
import ../../share/scoops
import ../../src/households { ListedPet, Overview }
import ./household_forms { NewHouseholdForm, SettingsDialog }
import ./layout { Shell }
import ./people_list { People }
import ./portrait { Portrait }

view HouseholdScreen(id: Text = "") at "/household" in Shell {
  live homes = await Server.households.mine()
  live chosen = @homes.get(@homes.find_where(home => home.id == id) else 0)

  <title>"Household"</title>
  if @chosen is some(home) {
    <Household key={home.id} home={home} others={@homes.filter(other => other.id != home.id)}/>
  } else {
    <NewHouseholdForm/>
  }
}

view NewHouseholdScreen() at "/household/new" in Shell {
  <title>"Start a household"</title>
  <NewHouseholdForm/>
}

view Household(home: Overview, others: List<Overview>) {
  var is_editing = false

  <header>
    <hgroup>
      <h1>{home.settings.name}</h1>
      <p>"Meals go by the clock in {home.settings.time_zone}."</p>
    </hgroup>
    <menus.Menu>
      view label() { "Households" <Icon name={icons.chevron_down}/> }
      for other in others {
        <menus.MenuLink href="/household?id={other.id}">{other.settings.name}</menus.MenuLink>
      }
      <menus.MenuLink href="/household/new">"Start another household"</menus.MenuLink>
    </menus.Menu>
    if home.is_owner { <button on.click={@is_editing = true}>"Settings"</button> }
  </header>
  <Pets home={home}/>
  <People home={home}/>
  if @is_editing {
    <SettingsDialog id={home.id} settings={home.settings} on.close={@is_editing = false}/>
  }
}

view Pets(home: Overview) {
  <section class="card stack">
    <header>
      <h2>"Pets"</h2>
      if home.is_owner {
        <a class="button" href="/household/new-pet/{home.id}">
          <Icon name={icons.plus}/>"Add a pet"
        </a>
      }
    </header>
    if home.pets.is_empty() { <p class="empty">"There are no pets here yet."</p> }
    <ul class="list">
      for pet in home.pets { <PetRow pet={pet} may_edit={home.is_owner}/> }
    </ul>
  </section>
}

view PetRow(pet: ListedPet, may_edit: Bool) {
  live plan = pet.profile.plan

  <li>
    <Portrait species={pet.profile.species}/>
    <div>
      <span><strong>{pet.profile.name}</strong> ", {scoops.text(@plan.allowance)} a day"</span>
    </div>
    if may_edit {
      <a class="button" href="/household/pets/{pet.id}" aria-label="Edit {pet.profile.name}">
        "Edit"
      </a>
    }
    <p class="row plan">
      for (meal, portion) in @plan.usual_portions() key meal.id {
        <span class="badge success">
          "{meal.name} at {locale.time(meal.time)}: {scoops.text(portion)}"
        </span>
      }
      for kind in @plan.treat_kinds {
        <span class="badge">"{kind.name}: {scoops.text(kind.worth)}"</span>
      }
    </p>
  </li>
}
