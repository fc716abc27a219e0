// The history's figures, in a table that can be sorted.
import fields
import locale
import time { Date }
import extra/data_table
import ../../share/scoops { figure }
import ../../src/history { Entry }
import ./wording { whom }

// `note` begins with `warning`, which is all of it but the skips.
data Row { date: Date, meals: Int = 0, treats: Int = 0, note: Text, warning: Text }

Row is fields.Fields

fn Row.new(entry: Entry) -> Row {
  :logged(day) = entry.day
    else return Row { date: entry.date, note: "Nothing logged", warning: "Nothing logged" }
  var notes = List<Text>(), skips = List<Text>()
  for meal in day.meals {
    if meal.phase is :missed { notes.push("{meal.name} missed") }
    if meal.phase is :refused(_) { notes.push("{meal.name} refused") }
    if meal.phase is :claimed(_) { notes.push("{meal.name} not confirmed") }
    if meal.phase is :skipped(by) { skips.push("{meal.name} skipped by {whom(by)}") }
  }

  if day.totals.over > 0 { notes.push("{figure(day.totals.over)} over") }
  Row {
    date: day.date,
    meals: day.totals.meals,
    treats: day.totals.treats,
    note: (notes + skips).join(", "),
    warning: notes.join(", "),
  }
}

pub view DayTable(entries: List<Entry>) {
  live rows = entries.reversed().map(entry => Row(entry))
  live columns = [
    data_table.column("date", "Day"),
    data_table.column("meals", "Meals", numeric: true),
    data_table.column("treats", "Treats", numeric: true),
    data_table.column("note", "Notes"),
  ]
  live table = data_table.table(@rows, row => "{row.date}", @columns)

  <data_table.Table table={@table} label="Days" class="days" cards={false}>
    view cell(row, field) {
      match field {
        "date" => "{locale.weekday_name(row.date.weekday(), short: true)}, {locale.date(row.date, :month_and_day)}"
        "meals" => "{figure(row.meals)}"
        "treats" => "{figure(row.treats)}"
        else => <Notes row={row}/>
      }
    }
  </data_table.Table>
}

view Notes(row: Row) {
  if not row.warning.is_empty() { <span class="danger">{row.warning}</span> }
  {row.note[row.warning.size..]}
}
