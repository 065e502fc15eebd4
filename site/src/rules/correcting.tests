import ./cookbook { Hundredths }
import ./forecast { Forecast }
import ./kitchen { chicken, cook, cream, january, roast, small_plan }
import ./next_week { week_after }
import ./spans { Span }
import ./thawing { thawings_for }

test "the date that's offered stays in the calendar" {
  (year, offered) = each((1999, first_date), (2999, last_date), (9999, last_date))
  today = time.Date { year, month: 12, day: 20 }
  expect guessed_date(small_plan().foods[1], year == 1999, false, today) == offered
}

type Few = Int where 1 <= it <= 3
type January = Int where 11 <= it <= 31
type OpenDays = Int where 0 <= it <= 12

// Three chickens, of which some are ticked as thawed for Friday's roast, which is then dropped.
// They came into the week frozen, or else were frozen on Monday.
data Thawed { ticked: Few, use_by: January, keeps_opened: OpenDays, was_fresh: Bool }

fn Thawed.plan(self) -> Plan {
  var plan = small_plan()
  (plan.foods[0].keeps_opened, plan.foods[0].keeps_frozen) = (@keeps_opened, 9)
  storage: Storage = if @was_fresh { :fresh } else { :frozen }
  use_by = january(max(@use_by, 15))
  plan.stock = [Stock { id: 30, food: chicken, holding: :sealed(3), use_by, storage }]
  plan.nights[0].freezes = [Span { food: chicken, source: :home(30), first: 0, count: 3 }]
  plan.recipes[0].ingredients[0].amount = Hundredths.units(100 * @ticked)
  plan.nights[4].dinner = cook(roast)
  thawings_for(Forecast.of(plan), 4)[0].tick(edit plan, january(14))
  plan.nights[4].dinner = none
  plan
}

data Correction { line: Few, is_cream: Bool, is_open: Bool, use_by: January, storage: Storage }
type Step = correct(Correction) | next_week

test "no run of corrections lets a ticked package be refrozen, or keep longer than its tick allowed" (
  thawed: Thawed,
  steps: [Step; 5],
) {
  var plan = thawed.plan()
  frozen_until = if thawed.was_fresh { 20 } else { max(thawed.use_by, 15) }
  allowed = january(min(frozen_until, 15 + thawed.keeps_opened))
  for step in steps {
    match step {
      :next_week => plan = week_after(plan, 7)
      :correct(entry) => {
        was = copy plan.stock.get(entry.line % max(1, plan.stock.size)) else break
        save_stock(edit plan, Stock {
          id: was.id,
          food: if entry.is_cream { cream } else { chicken },
          holding: if entry.is_open { :opened(0.50) } else { was.holding },
          use_by: january(entry.use_by),
          storage: entry.storage,
        })
      }
    }

    lots = Forecast.of(plan).groceries.flat_map(grocery => grocery.supply.lots)
    expect lots.count(lot => lot.stored() != :thawed or plan.date_of(lot.good_until()) > allowed)
      <= 3 - thawed.ticked
  }
}

fn lines_at_home(plan: Plan) -> List<(Holding, Str, Int)> {
  plan.stock.map(stock => (stock.holding, stock.storage.name, Int(stock.use_by.day)))
}

const two_of_three = Thawed { ticked: 2, use_by: 31, keeps_opened: 1, was_fresh: false }

test "only the ticked packages of a line are held to their tick, and the rest have the date typed" {
  var plan = two_of_three.plan()
  save_stock(edit plan, Stock { ..copy plan.stock[0], storage: :thawed, use_by: january(20) })
  expect lines_at_home(plan) == [(:sealed(2), "thawed", 16), (:sealed(1), "thawed", 20)]
  for (typed, ticked_until) in [(15, 15), (25, 16)] {
    for stock in copy plan.stock {
      save_stock(edit plan, Stock { ..stock, use_by: january(typed), thawed_until: none })
    }

    expect lines_at_home(plan)
      == [(:sealed(2), "thawed", ticked_until), (:sealed(1), "thawed", typed)]
  }
}

test "a line that's corrected and left in the freezer keeps its ticked reminder" {
  var plan = two_of_three.plan()
  save_stock(edit plan, Stock { ..copy plan.stock[0], holding: :sealed(5), use_by: january(25) })
  expect lines_at_home(plan) == [(:sealed(5), "frozen", 25)]
  expect thawings_for(Forecast.of(plan), 4).map(it => (it.is_ticked, it.lots.size)) == [(true, 2)]
}
