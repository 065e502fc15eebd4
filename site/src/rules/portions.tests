fn roast(portions: Size, cooked_on: Int, is_frozen: Bool = false) -> Batch {
  Batch { source: :dinner, dish: 1, portions, cooked_on, fridge_until: cooked_on + 3, is_frozen }
}

fn reheat(portions: Size, day: Int) -> Helping {
  Helping { day, dish: 1, portions, serving: :reheated }
}

test "two nights can't have the same portions" {
  ledger = serve([roast(5, 0)], [reheat(3, 1), reheat(3, 2)], 6)
  expect (ledger.served(0), ledger.served(1)) == (3, 2)
  expect ledger.flows().map(flow => (flow.helping.day, flow.portions)) == [(1, 3), (2, 2)]
}

test "leftovers are good from the next night to the end of their keeping time" {
  day = each(0..7)
  ledger = serve([roast(1, 1)], [reheat(1, day)], 6)
  expect (ledger.served(0) == 1) == (2 <= day <= 4)
}

test "a fresh helping comes only from that night's pot" {
  fresh = Helping { day: 1, dish: 1, portions: 4, serving: :fresh }
  expect serve([roast(5, 0), roast(3, 1)], [fresh], 6).served(0) == 3
}

test "the fridge is emptied before the freezer, which is still good later" {
  ledger = serve([roast(5, -20, is_frozen: true), roast(3, 0)], [reheat(2, 1), reheat(4, 6)], 6)
  expect tally(ledger.portions) == Tally { cooked: 8, eaten: 6, frozen: 1, wasted: 1 }
}

test "even the freezer has a keeping time" {
  ledger = serve([roast(3, -88, is_frozen: true)], [reheat(1, 2), reheat(1, 3)], 6)
  expect tally(ledger.portions) == Tally { cooked: 3, eaten: 1, frozen: 0, wasted: 2 }
}

test "a portion is thawed only if the fridge wouldn't have kept it" {
  ledger = serve([roast(2, 0, is_frozen: true)], [reheat(1, 3), reheat(1, 4)], 6)
  expect ledger.flows().map(flow => (flow.portions, flow.is_thawed())) == [(1, false), (1, true)]
}
