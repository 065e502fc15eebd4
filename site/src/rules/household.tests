import ./correcting { save_stock }
import ./kitchen { chicken, cream, january, small_plan }

test "groceries that were undone while their form was open don't share an id with the next" {
  var plan = small_plan()
  stock = Stock { id: plan.next_id, food: cream, holding: :sealed(1), use_by: january(20) }
  save_stock(edit plan, stock)
  save_stock(edit plan, Stock { ..stock, id: unsaved, food: chicken })
  remove_from_home(edit plan, stock.id)
  expect plan.stock.map(it => it.food) == [chicken]
}
