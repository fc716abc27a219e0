// Draws where a day's allowance has gone.
import ../../share/scoops { figure }
import ../../src/model/day { Totals }

pub table Part | title: Str {
  meals        | "Meals"
  treats       | "Treats"
  aside        | "Set aside"
  left         | "Left"
}

table Part.of(self, totals: Totals) -> Int {
  :meals  | _ => totals.meals
  :treats | _ => totals.treats
  :aside  | _ => totals.set_aside
  :left   | _ => totals.left
}

pub view AllowanceBar(totals: Totals) {
  live parts = Part.all.filter(part => part.of(totals) > 0)

  <div>
    <div class="allowance-bar" aria-hidden="true">
      for part in @parts key part {
        <span class="fill-{part.name}" style.flex-grow="{part.of(totals)}"></span>
      }
    </div>
    <ul class="legend">
      for part in @parts key part {
        <li><span class="fill-{part.name}"></span>"{part.title} {figure(part.of(totals))}"</li>
      }
    </ul>
  </div>
}
