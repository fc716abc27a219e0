// A bar for each day, with its meals and treats stacked against its allowance.
import locale
import time { Date }
import ../../share/scoops { figure }
import ../../src/history { Entry }

pub view Chart(entries: List<Entry>, picked: Date?, on.pick: Date) {
  live tallest = entries.map(height).max() else 0

  <div class="chart">
    for entry in entries {
      <button
        class="plain"
        aria-label="Show {locale.date(entry.date, :month_and_day)}"
        aria-pressed={entry.date == picked}
        on.click={on.pick(entry.date)}
      >
        <span class="bar">
          if entry.day.if_logged()?.totals is some(totals) {
            <span class="fill-meals" style.height="{percent(totals.meals, @tallest)}%"></span>
            <span class="fill-treats" style.height="{percent(totals.treats, @tallest)}%"></span>
            <span class="limit" style.bottom="{percent(totals.allowance, @tallest)}%"></span>
          }
        </span>
        <span class="total">
          if entry.day.if_logged()?.totals is some(totals) {
            {figure(totals.meals + totals.treats)}
          } else {
            "–"
          }
        </span>
        <span class="date">"{entry.date.day}"</span>
      </button>
    }
  </div>
  <ul class="legend">
    <li><span class="fill-meals"></span>"Meals"</li>
    <li><span class="fill-treats"></span>"Treats"</li>
    <li><span class="limit-key"></span>"Allowance"</li>
  </ul>
}

fn height(entry: Entry) -> Int {
  :logged(day) = entry.day else return 0
  day.totals.allowance + day.totals.over
}

fn percent(part: Int, whole: Int) -> F64 { F64(part * 100) / F64(whole) }
