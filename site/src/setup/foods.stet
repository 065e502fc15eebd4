// The screen that lists each food's package size and keeping times.
import extra/data_table
import widgets/dialog
import ../rules/cookbook { Food }
import ../rules/cookbook_edits { remove_food }
import ../state
import ../wording
import ./food_form { FoodForm, new_food }
import ./form_parts { AddButton, EditLink, RemoveButton }

pub view Foods() {
  var editing: Food? = none
  live columns = [
    data_table.column("name", "Food"),
    data_table.column("aisle", "Aisle"),
    data_table.column("package", "Package", has_data: false),
    data_table.column("keeps_sealed", "Days sealed"),
    data_table.column("keeps_opened", "Days open"),
    data_table.column("keeps_frozen", "Days frozen"),
    data_table.actions_column("Remove"),
  ]
  live table = data_table.table(
    state.plan.foods,
    food => "{food.id}",
    @columns,
    default_sort: "name",
    is_paged: false,
  )

  <header class="screen-header">
    <hgroup><h2>"Foods"</h2><p>"How your store sells each food, and how long it keeps."</p></hgroup>
    <div class="row">
      <data_table.Search table={@table} label="Find a food"/>
      <AddButton on.click={@editing = new_food("")}>"New food"</AddButton>
    </div>
  </header>
  <data_table.Table table={@table} class="framed" label="Foods" empty="There are no foods yet.">
    view cell(food, field) {
      match field {
        "name" => <EditLink name={food.name} on.click={@editing = food}/>
        "aisle" => "{food.aisle.label}"
        "package" => "{wording.packages(1, food.package_size.units, food)}"
        "actions" => <RemoveButton name={food.name} on.click={await remove(food)}/>
        else => "{@table.cell_text(food, field)}"
      }
    }
  </data_table.Table>
  if @editing is some(food) {
    <FoodForm key={food.id} food={food} on.save={@editing = none} on.cancel={@editing = none}/>
  }
}

fn remove(food: Food) {
  id = food.id
  users = state.recipes.filter(recipe => recipe.amount_of(id) > 0).map(recipe => recipe.name)
  detail = if users.is_empty() {
    "No recipe uses it."
  } else {
    "It will be taken out of {wording.list(users)}."
  }

  if await dialog.confirm(
    "Remove {food.name}?",
    detail: detail,
    accept: "Remove",
    is_destructive: true,
  ) {
    state.change(plan => remove_food(edit plan, id))
  }
}
