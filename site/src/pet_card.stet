// One pet on the front screen: whether it has eaten, what's next, and what's left.
import locale
import ../../share/scoops
import ../../src/board { PetCard }
import ../../src/diary { ShownDay, ShownMeal }
import ./allowance_bar { AllowanceBar }
import ./day_log { Yesterday }
import ./loose_ends { LooseEnds }
import ./meal_buttons { FeedButtons, Measured }
import ./meal_list { MealList }
import ./portrait { Portrait }
import ./treat_views { TreatButtons, TreatList }
import ./wording

pub view Card(pet: PetCard) {
  // The card keeps this, since a claim's buttons come and go, and move from the banner to a loose
  // end.
  var measured: Measured = Map()

  <article class="card pet" aria-label={pet.profile.name}>
    if wording.meal_in_question(pet.today) is some(meal) {
      <Banner pet={pet} meal={meal} measured={edit @measured}/>
    }
    <LooseEnds pet={pet} measured={edit @measured}/>
    <div class="body">
      <div class="stack">
        <Figures day={pet.today}/>
        <AllowanceBar totals={pet.today.totals}/>
        if not pet.profile.instructions.is_blank() {
          <p class="instructions">{pet.profile.instructions}</p>
        }
        <TreatButtons pet_id={pet.id} kinds={pet.profile.plan.treat_kinds}/>
      </div>
      <div class="stack">
        <MealList pet_id={pet.id} day={pet.today}/>
        <TreatList pet_id={pet.id} day={pet.today}/>
        <Yesterday pet={pet}/>
      </div>
    </div>
  </article>
}

view Banner(pet: PetCard, meal: ShownMeal, edit measured: Measured) {
  live answer = wording.answer(pet.profile.name, meal)

  <div class="banner tone-{@answer.tone.name}">
    <Portrait species={pet.profile.species}/>
    <div class="words" role="status">
      <h2>"Has {pet.profile.name} eaten?"</h2>
      <p class="headline">{@answer.headline}</p>
      <p class="detail">{@answer.detail}</p>
      if wording.cut_notice(meal) is some(notice) { <p><strong>{notice}</strong></p> }
    </div>
    <FeedButtons pet={pet} date={pet.today.date} meal={meal} measured={edit @measured}/>
  </div>
}

view Figures(day: ShownDay) {
  live totals = day.totals

  <dl class="figures">
    <div class="next-portion">
      <dt>"Next portion"</dt>
      if day.meals.first_where(is_to_be_served) is some(next) {
        <dd><Scoops amount={next.portion}/></dd>
        <dd class="muted">"{next.name}, {locale.time(next.time)}"</dd>
      } else {
        <dd><strong>"None"</strong></dd>
        <dd class="muted">"No more meals today"</dd>
      }
    </div>
    <div class="left-today">
      <dt>"Left today"</dt>
      <dd><Scoops amount={@totals.left}/></dd>
      if @totals.over > 0 {
        <dd class="danger">"{scoops.text(@totals.over)} over"</dd>
      } else {
        <dd class="muted">"of {scoops.text(@totals.allowance)}"</dd>
      }
    </div>
  </dl>
}

fn is_to_be_served(meal: ShownMeal) -> Bool {
  meal.phase is :upcoming(_) | :due | :claimed(_) and not meal.is_stalled
}

view Scoops(amount: Int) {
  <strong>{scoops.figure(amount)}</strong> " {scoops.unit(amount)}"
}
