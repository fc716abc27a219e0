// A pet's last two weeks, and who did the feeding.
import avatar { Avatar }
import locale
import router
import time { Date }
import widgets/tabs
import ../../share/plans { TreatKind }
import ../../share/scoops
import ../../src/history { Entry, History, Tally }
import ../../src/households
import ./day_log { DayLog }
import ./history_chart { Chart }
import ./history_table { DayTable }
import ./layout { Shell }

view HistoryScreen(pet: Text? = none, until: Date? = none) at "/history" in Shell {
  live found = await Server.history.fortnight(pet, until)
  live homes = await Server.households.mine()
  live pets = @homes.flat_map(home => copy home.pets)

  <title>"History"</title>
  <h1>"History"</h1>
  if @found is some(past) {
    <tabs.Tabs
      id="pets"
      aria-label="Pets"
      items={@pets.map(it => copy it.id)}
      selected={past.pet_id}
      on.select={router.push("/history?pet={value}")}
    >
      view label(id) {
        {@pets.first_where(it => it.id == id)?.profile.name else ""}
      }
    </tabs.Tabs>
    kinds = @pets.first_where(it => it.id == past.pet_id)?.profile.plan.treat_kinds else []
    <tabs.Panel id="pets" class="stack"><Fortnight past={past} kinds={copy kinds}/></tabs.Panel>
  } else {
    <p class="empty">"Once you have a pet, its meals and treats will be listed here."</p>
  }
}

view Fortnight(past: History, kinds: List<TreatKind>) {
  var picked: Date? = none
  live open =
    past.entries.get(past.entries.find_where(it => it.date == @picked) else (past.entries.size - 1))

  <div class="panels">
    <section class="card stack">
      <header>
        <h2>"Scoops eaten each day"</h2>
        if past.earlier is some(date) {
          <a class="button small" href="/history?pet={past.pet_id}&until={date}">"Earlier"</a>
        }
        if past.later is some(date) {
          <a class="button small" href="/history?pet={past.pet_id}&until={date}">"Later"</a>
        }
      </header>
      <Chart entries={past.entries} picked={@open?.date} on.pick={@picked = value}/>
    </section>
    if @open is some(entry) {
      <DayDetail pet_id={past.pet_id} kinds={kinds} entry={entry}/>
    }
    <section class="card stack">
      <h2>"Day by day, in scoops"</h2><DayTable entries={past.entries}/>
    </section>
    <Tallies tallies={past.tallies}/>
  </div>
}

view DayDetail(pet_id: Text, kinds: List<TreatKind>, entry: Entry) {
  <section class="card stack">
    <h2>{locale.date(entry.date, :full)}</h2>
    <DayLog pet_id={pet_id} kinds={kinds} found={entry.day}/>
  </section>
}

view Tallies(tallies: List<Tally>) {
  <section class="card stack">
    <h2>"Who gave what"</h2>
    if tallies.is_empty() { <p class="muted">"Nobody logged anything in these days."</p> }
    <ul class="list tallies">
      for tally in tallies {
        <li>
          <Avatar name={tally.name}/>
          <div>
            <span>{tally.name}</span>
            <small>
              "{tally.meals.with_noun("meal", "meals")}, {tally.treats.with_noun("treat", "treats")}"
              if tally.treats > 0 { " worth {scoops.text(tally.treat_worth)}" }
            </small>
          </div>
        </li>
      }
    </ul>
  </section>
}
