// The screen that lists what's in the kitchen as the week begins.
import fields
import extra/data_table
import ../rules/cookbook { Food }
import ../rules/cookbook_edits { unsaved }
import ../rules/correcting { guessed_date }
import ../rules/days { first_date }
import ../rules/household { remove_from_home }
import ../rules/lots { used_during }
import ../rules/plan { Stash, Stock }
import ../rules/portions { Batch }
import ../state
import ../wording
import ./form_parts { AddButton, EditLink, RemoveButton }
import ./home_forms { StashForm, StockForm }

data Row { id: Int, name: Text, amount: Text, good_until: Int }
pub Row is fields.Fields

fn stock_row(stock: Stock) -> Row? {
  food = try state.plan.food(stock.food)
  amount = match stock.holding {
    :opened(left) => "{wording.amount(left.units, food.unit)}, open"
    :sealed(count) => wording.packages(count, food.owned_size(stock.size).units, food)
  }

  place = match stock.storage {
    :fresh => ""
    :frozen => if stock.holding is :opened(_) { ", in the freezer" } else { " in the freezer" }
    :thawed => ", thawed"
  }

  Row {
    id: stock.id,
    name: food.name,
    amount: amount + place + changes(stock, food),
    good_until: state.plan.day_of(stock.use_by),
  }
}

// A line is as the week began, so it adds what the cook has since chosen to freeze or ticked as
// thawed.
fn changes(stock: Stock, food: Food) -> Text {
  grocery = state.forecast.groceries.first_where(it => it.food.id == food.id) else return ""
  var amounts = Map<Text, Int>()
  for lot in grocery.supply.lots {
    frozen = lot.freezing else continue
    if lot.span?.source != :home(stock.id) or (frozen.on < 0 and not frozen.is_ticked) { continue }
    note = if frozen.is_ticked and frozen.thawed_for is some(day) {
      "Thawed for {state.day_name(day)}, until {wording.date(state.plan, lot.good_until())}"
    } else {
      "Frozen on {state.day_name(frozen.on)}, until {wording.date(state.plan, frozen.until)}"
    }

    amounts.get_or_insert(note, 0) += lot.amount - used_during([lot], 0, frozen.on + 1)
  }

  amounts.map((note, amount) => ". {note}: {wording.amount(amount, food.unit)}").join("")
}

fn stash_row(batch: Batch) -> Row? {
  :home(id) = batch.source else return none
  name = wording.dinner(state.plan, :leftovers(batch.dish))
  amount = "{wording.portions(batch.portions)} in {wording.origin(state.plan, batch)}"
  Row { id, name, amount, good_until: batch.good_until() }
}

pub view AtHome() {
  var stock: Stock? = none
  var stash: Stash? = none
  live rows = state.plan.stock.filter_map(it => stock_row(it))
    + state.forecast.ledger.batches.filter_map(it => stash_row(it))
  live columns = [
    data_table.column("name", "What"),
    data_table.column("amount", "How much", sortable: false),
    data_table.column("good_until", "Keeps until"),
    data_table.actions_column("Remove"),
  ]
  live table = data_table.table(
    @rows,
    row => "{row.id}",
    @columns,
    default_sort: "good_until",
    is_paged: false,
  )

  fn open(id: Int) {
    @stock = state.plan.stock.first_where(it => it.id == id)
    @stash = state.plan.stash.first_where(it => it.id == id)
  }

  <header class="screen-header">
    <hgroup>
      <h2>"At home"</h2>
      <p>
        "What's in the kitchen on the morning of {wording.date(state.plan, 0)}, before this week's shopping."
      </p>
    </hgroup>
    <div class="row">
      <AddButton disabled={state.foods.is_empty()} on.click={@stock = new_stock()}>
        "Add groceries"
      </AddButton>
      <AddButton disabled={state.recipes.is_empty()} on.click={@stash = new_stash()}>
        "Add leftovers"
      </AddButton>
    </div>
  </header>
  <data_table.Table
    table={@table}
    class="framed"
    label="At home"
    empty="Nothing is at home. You can add any of your foods, or leftovers of any of your recipes."
  >
    view cell(row, field) {
      match field {
        "name" => <EditLink name={row.name} on.click={open(row.id)}/>
        "amount" => "{row.amount}"
        "good_until" => <span class.waste={row.good_until < 0}>
          {wording.date(state.plan, row.good_until)}
        </span>
        else => <RemoveButton
          name={row.name}
          on.click={state.change(plan => remove_from_home(edit plan, row.id))}
        />
      }
    }
  </data_table.Table>
  if @stock is some(stock) {
    <StockForm key={stock.id} stock={stock} on.close={@stock = none}/>
  }
  if @stash is some(stash) {
    <StashForm key={stash.id} stash={stash} on.close={@stash = none}/>
  }
}

fn new_stock() -> Stock? {
  food = try state.foods.first()
  use_by = guessed_date(food, false, false, state.today())
  Stock { id: unsaved, food: food.id, holding: :sealed(1), use_by }
}

fn new_stash() -> Stash? {
  recipe = try state.recipes.first()
  cooked_on = max(min(state.today(), state.plan.date_of(-1)), first_date)
  Stash { id: unsaved, recipe: recipe.id, portions: 2, cooked_on, is_frozen: false }
}
