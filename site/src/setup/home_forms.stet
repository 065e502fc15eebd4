// The forms for groceries and leftovers that are at home.
import ../rules/cookbook { Count }
import ../rules/cookbook_edits { unsaved }
import ../rules/correcting { Original, corrected, save_stock }
import ../rules/days { Date }
import ../rules/household { save_stash }
import ../rules/plan { Holding, Leftovers, Stash, Stock }
import ../modal { FormModal }
import ../state
import ../wording
import ./form_parts { FormFooter }
import ./typed_amount { TypedAmount }

pub view StockForm(stock: Stock, on.close) {
  var food = stock.food
  var is_open = stock.holding is :opened(_)
  var left: TypedAmount? = if stock.holding is :opened(amount) {
    TypedAmount { amount }
  } else {
    none
  }

  var packages: Count? = if stock.holding is :sealed(count) { count } else { 1 }
  var use_by: Date? = stock.use_by
  var is_date_typed = false
  var is_frozen = stock.storage == :frozen

  // Another tab may have changed or removed the line.
  live latest = state.plan.stock.first_where(it => it.id == stock.id) else stock
  live original = Original.of(state.plan, @latest)
  live storage = corrected(@latest.storage, @is_frozen)

  // Packages that are already at home keep the size that they were entered with.
  live saved = state.plan.stock.first_where(it => it.id == stock.id and it.food == @food)
  live size = state.plan.food(@food).map(chosen => chosen.owned_size(@saved?.size))

  fn offer_a_date() {
    if @is_date_typed { return }
    chosen = state.plan.food(@food) else return
    shown = @use_by else return
    @use_by = @original.offered_date(chosen, @is_open, @is_frozen, shown, state.today())
  }

  fn save() {
    holding: Holding = if @is_open {
      :opened(@left?.amount else return)
    } else {
      :sealed(@packages else return)
    }

    entered = Stock {
      id: stock.id,
      food: @food,
      holding,
      use_by: @use_by else return,
      size: if @is_open { none } else { @size },
      storage: @storage,
    }

    state.change(plan => save_stock(edit plan, entered))
    on.close()
  }

  <FormModal title="Groceries at home" on.close={on.close()}>
    <form on.submit={save()}>
      <label>
        "Which food"
        <select autofocus value={edit @food} on.change={offer_a_date()}>
          for choice in state.foods { <option value={choice.id}>{choice.name}</option> }
        </select>
      </label>
      <label>
        <input type="checkbox" checked={edit @is_open} on.change={offer_a_date()}/>
        "It's already open"
      </label>
      if @latest.storage != :thawed {
        <label>
          <input type="checkbox" checked={edit @is_frozen} on.change={offer_a_date()}/>
          "It's in the freezer"
        </label>
      }
      if @storage == :thawed {
        <p class="muted" role="status">"It has been thawed, so it can't be frozen again."</p>
      }
      <div class="fields">
        if @is_open {
          <label>
            "Amount left, in {state.plan.food(@food)?.unit.name else "item"}s"
            <input required value={edit @left}/>
          </label>
        } else {
          <label>"Packages" <input required inputmode="numeric" value={edit @packages}/></label>
        }
        <label>
          "Use by"
          <input required type="date" value={edit @use_by} on.input={@is_date_typed = true}/>
        </label>
      </div>
      if @original.latest_limit() is some(last) {
        date = wording.date(state.plan, state.plan.day_of(last))
        <p class="muted">"What you ticked as thawed won't keep past {date}, whatever you enter."</p>
      }
      if not @is_open and state.plan.food(@food) is some(chosen) and @size is some(size) {
        <p class="muted">"Each package holds {wording.amount(size.units, chosen.unit)}."</p>
      }
      <FormFooter
        is_stale={stock.id != unsaved and not state.plan.stock.has(stock)}
        on.cancel={on.close()}
      />
    </form>
  </FormModal>
}

pub view StashForm(stash: Stash, on.close) {
  var draft = copy stash
  var portions: Leftovers? = stash.portions
  var cooked_on: Date? = stash.cooked_on

  fn save() {
    entered = Stash { ..@draft, portions: @portions else return, cooked_on: @cooked_on else return }
    state.change(plan => save_stash(edit plan, entered))
    on.close()
  }

  <FormModal title="Leftovers at home" on.close={on.close()}>
    <form on.submit={save()}>
      <label>
        "Which dish"
        <select autofocus value={edit @draft.recipe}>
          for choice in state.recipes { <option value={choice.id}>{choice.name}</option> }
        </select>
      </label>
      <label><input type="checkbox" checked={edit @draft.is_frozen}/>"It's in the freezer"</label>
      <div class="fields">
        <label>"Portions left" <input required inputmode="numeric" value={edit @portions}/></label>
        <label>"Cooked on" <input required type="date" value={edit @cooked_on}/></label>
      </div>
      <FormFooter
        is_stale={stash.id != unsaved and not state.plan.stash.has(stash)}
        on.cancel={on.close()}
      />
    </form>
  </FormModal>
}
