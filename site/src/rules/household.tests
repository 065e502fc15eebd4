import ./kitchen { chicken, cream, january, small_plan }

test "groceries that were undone while their form was open don't share an id with the next" {
  var plan = small_plan()
  stock = Stock { id: plan.next_id, food: cream, holding: :sealed(1), use_by: january(20) }
  save_stock(edit plan, stock)
  save_stock(edit plan, Stock { ..stock, id: unsaved, food: chicken })
  remove_from_home(edit plan, stock.id)
  expect plan.stock.map(it => it.food) == [chicken]
}

test "the date that's offered stays in the calendar" {
  (year, offered) = each((1999, first_date), (2999, last_date), (9999, last_date))
  today = time.Date { year, month: 12, day: 20 }
  expect offered_date(small_plan().foods[1], year == 1999, false, today) == offered
}
