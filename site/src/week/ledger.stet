// A table that accounts for every portion, including those that were cooked before the week.
import fields
import extra/data_table
import ../rules/days { last_day }
import ../rules/plan { Plan }
import ../rules/portions { Ledger, tally }
import ../state
import ../wording

data Row {
  id: Int,
  dish: Text,
  cooked_on: Int,
  good_until: Int,
  portions: Int,
  eaten: Text,
  frozen: Int,
  wasted: Int,
}

pub Row is fields.Fields

fn row_for(plan: Plan, ledger: Ledger, at: Size) -> Row {
  (batch, own) = (ledger.batches[at], ledger.portions_of(at))
  var meals = List<Text>()
  for number, helping in ledger.helpings {
    count = own.count(portion => portion.fate == :eaten(number))
    if count == 0 { continue }
    if helping.serving is :lunch(eaten_on) {
      meals.push(wording.lunches_for(plan, count, eaten_on))
    } else {
      meals.push("{count} on {wording.day_name(plan, helping.day)}")
    }
  }

  counts = tally(own)
  Row {
    id: at,
    dish: wording.dish_name(plan, batch.dish),
    cooked_on: batch.cooked_on,
    good_until: batch.good_until(),
    portions: counts.cooked,
    eaten: if meals.is_empty() { "0" } else { meals.join(", ") },
    frozen: counts.frozen,
    wasted: counts.wasted,
  }
}

pub view PortionTable() {
  live ledger = state.forecast.ledger
  live rows = List.filled_by(@ledger.batches.size, at => row_for(state.plan, @ledger, at))
  live columns = [
    data_table.column("dish", "Dish", width: 150, cell_class: "wrap"),
    data_table.Column { field: "cooked_on", label: "Cooked", width: 110 },
    data_table.Column { field: "good_until", label: "Keeps until", width: 120 },
    data_table.column("portions", "Portions", width: 100),
    data_table.column("eaten", "Eaten", sortable: false, cell_class: "wrap"),
    data_table.column("frozen", "Frozen", width: 90),
    data_table.column("wasted", "Wasted", width: 110, cell_class: "wrap"),
  ]
  live table =
    data_table.table(@rows, row => "{row.id}", @columns, default_sort: "cooked_on", is_paged: false)

  <section class="screen-only">
    <h2>"Every portion"</h2>
    <data_table.Table
      table={@table}
      class="framed"
      label="Every portion"
      empty="Nothing is cooked yet."
    >
      view cell(row, field) {
        match field {
          "cooked_on" => "{state.day_name(row.cooked_on)}"
          "good_until" => "{state.day_name(row.good_until)}"
          "frozen" if row.frozen > 0 => <b class="ice">"{row.frozen}"</b>
          "wasted" if row.wasted > 0 => <Wasted row={row}/>
          else => "{@table.cell_text(row, field)}"
        }
      }
    </data_table.Table>
  </section>
}

view Wasted(row: Row) {
  <span>
    <b class="waste">"{row.wasted}"</b>
    if row.good_until > last_day { <small class="muted">" unless eaten next week"</small> }
  </span>
}
