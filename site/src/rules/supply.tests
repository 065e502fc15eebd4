import ./packaging { PackageSize }
import ./purchases { Purchase, purchase_of }

const cream = Packaging { sizes: [250; 7], keeps_sealed: 4, keeps_opened: 2 }

fn carton(origin: Origin, size: PackageSize, use_by: Int, storage: Storage = :fresh) -> Lot {
  Lot(origin, size, use_by, cream.keeps_opened, storage: storage)
}

test "what's at home is subtracted before rounding up" {
  var supply = Supply(cream, [carton(:open_at_home, 60, 3)])
  supply.provide(1, 300, 0)
  expect purchase_of(supply, 0, 7) == Purchase { needed: 300, at_home: 60, packages: 1 }
}

test "food that will have spoiled isn't subtracted" {
  var supply = Supply(cream, [carton(:open_at_home, 60, 0)])
  supply.provide(1, 300, 0)
  expect purchase_of(supply, 0, 7) == Purchase { needed: 300, at_home: 0, packages: 2 }
}

test "two dinners share a package for as long as it keeps once it's open" {
  (second_day, packages) = each((2, 1), (3, 2))
  var supply = Supply(cream, [])
  supply.provide(0, 100, 0)
  supply.provide(second_day, 150, 0)
  expect purchase_of(supply, 0, 7).packages == packages
}

test "bought food goes off by the day of the trip, and not of the dinner that opens it" {
  var supply = Supply(cream, [])
  supply.provide(4, 100, 0)
  supply.provide(5, 100, 0)
  expect supply.lots.map(lot => (lot.left, lot.good_until())) == [(150, 4)]
  expect supply.shortages == [Use { day: 5, amount: 100 }]
}

test "opening one package at home leaves the others sealed" {
  sealed = carton(:sealed_at_home, 250, 9)
  var supply = Supply(cream, [sealed, sealed])
  for (day, need) in [(0, 100), (1, 100), (6, 250)] { supply.provide(day, need, none) }
  expect supply.shortages.is_empty()
  expect supply.lots.map(lot => (lot.left, lot.good_until())) == [(50, 2), (0, 8)]
}

test "a later trip counts what's left from an earlier one" {
  var supply = Supply(cream, [])
  supply.provide(2, 100, 0)
  supply.provide(4, 400, 3)
  expect purchase_of(supply, 0, 3) == Purchase { needed: 100, at_home: 0, packages: 1 }
  expect purchase_of(supply, 3, 7) == Purchase { needed: 400, at_home: 150, packages: 1 }
}

test "food runs short if there's no trip, or if it wouldn't keep from the last one" {
  trip: Int? = each(none, some(0))
  var supply = Supply(cream, [carton(:open_at_home, 30, 6)])
  supply.provide(5, 100, trip)
  expect supply.shortages == [Use { day: 5, amount: 70 }]
  expect purchase_of(supply, 0, 7) == Purchase { needed: 100, at_home: 30, packages: 0, short: 70 }
}

test "an open package is used before a sealed one with the same date" {
  var supply = Supply(cream, [carton(:sealed_at_home, 250, 6), carton(:open_at_home, 100, 6)])
  supply.provide(0, 100, none)
  supply.provide(6, 250, none)
  expect supply.shortages.is_empty()
}

test "a line says that an open package won't keep if that costs it one of a smaller size" {
  large = carton(:ticked(0, 0), 500, 4)
  var supply = Supply(cream, [], bags: [Bag(large, 2)])
  supply.provide(0, 250, 0)
  expect not purchase_of(supply, 0, 7).reopens
  supply.provide(3, 750, 0)
  expect purchase_of(supply, 0, 7).reopens and supply.left_to_buy(0) == 1
}

fn frozen(origin: Origin, size: PackageSize, use_by: Int) -> Lot {
  carton(origin, size, use_by, storage: :frozen)
}

test "the freezer gives up its soonest date, then what's open, and then its smaller packages" {
  in_turn = [
    frozen(:sealed_at_home, 400, 20),
    frozen(:open_at_home, 300, 30),
    frozen(:sealed_at_home, 100, 30),
    frozen(:sealed_at_home, 200, 30),
  ]
  (need, thawed) = each((400, 1), (401, 2), (701, 3), (801, 4))
  var supply = Supply(cream, in_turn.reversed())
  supply.provide(1, need, 0)
  expect supply.lots.filter(lot => lot.stored() == :thawed).map(lot => lot.amount)
    == in_turn[..thawed].map(lot => lot.amount)
}

test "thawed food keeps as if it were opened, and never beyond its frozen date" {
  (use_by, good_until) = each((30, 3), (2, 2))
  var supply = Supply(cream, [frozen(:open_at_home, 300, use_by)])
  supply.provide(1, 100, none)
  supply.provide(2, 100, none)
  expect supply.lots.map(lot => (lot.left, lot.good_until())) == [(100, good_until)]
}

test "of thawed packages with one date, the smaller goes first" {
  sizes: List<PackageSize> = [300, 100]
  thawed = sizes.map(size => carton(:sealed_at_home, size, 2, storage: :thawed))
  var supply = Supply(cream, thawed)
  supply.provide(0, 100, none)
  expect supply.lots.map(lot => (lot.amount, lot.left)) == [(100, 0), (300, 300)]
}

test "a small package that's thawed isn't taken for the one that a night opened last" {
  packaging = Packaging { sizes: [200; 7], keeps_sealed: 1, keeps_opened: 1, keeps_frozen: 9 }
  span = Span { food: 1, source: :home(1), first: 0, count: 1 }
  small = Lot(:ticked(0, 0), 100, 1, packaging.keeps_opened, span: span)
  var supply = Supply(packaging, [], bags: [Bag(small, 1)])
  supply.freeze(0, [span], [])
  supply.provide(1, 200, 0)
  supply.provide(2, 0, 0)
  expect supply.left_to_buy(0) == 1 and not purchase_of(supply, 0, 7).reopens
}
