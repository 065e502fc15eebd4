import ./fridge { Fridge }
import ./kitchen { chicken, cook, january, pasta, small_plan }
import ./plan { Night, Tick }
import ./weeks { Packs, Week, spoon }

test "a package's bar runs from its trip through its last good day" {
  var plan = small_plan()
  plan.nights[1].is_shopping_day = true
  plan.nights[2].dinner = cook(pasta)
  [lane] = lanes_of(Forecast.of(plan)) else panic("there should be one package")
  (sealed, opened) =
    (Level { used: 0, left: 200, is_open: false }, Level { used: 150, left: 50, is_open: true })
  idle = Level { ..opened, used: 0 }
  expect lane.levels == [none, sealed, opened, idle, idle, idle, none]
  expect lane.ending == :spoils(50, 5)
}

test "food that spoils before its trip has a bar from its tick" {
  (ticked_on, days) = each((12, "123"), (9, "0"), (13, "4"))
  var plan = small_plan()
  tick = Tick { food: chicken, packages: 1, ticked_on: january(ticked_on) }
  plan.nights[4] = Night { is_shopping_day: true, ticks: [tick] }
  [lane] = lanes_of(Forecast.of(plan)) else panic("there should be one package")
  expect List.filled_by(7, day => if lane.levels[day] is none { "" } else { "{day}" }).join("")
    == days
}

test "all the food that doesn't last until next week is shown to spoil" (drawn: Week) {
  week = each(drawn, drawn.with_more_freezing())
  plan = week.plan()
  lanes = lanes_of(Forecast.of(plan))
  for at, larder in week.larders {
    fridge = Fridge.after(week, at)
    var ticked = List<Packs>(), listed = 0
    for day, evening in week.evenings {
      if evening.shops { ticked += larder.ticks[day].map(tick => tick.packs) }
      lines = fridge.days[day].lines
      listed += larder.size_on(day) * (lines.fresh.listed + lines.to_freeze.listed)
    }

    had = listed
      + ticked.sum(packs => packs.count * larder.size_of(packs))
      + larder.shelf.sum(shelved => match shelved {
        :open(spoons, _, _) => spoons
        :sealed(packs, _, _) => packs.count * larder.size_of(packs)
      })

    used = fridge.days.sum(day => day.needed - day.short)
    kept = fridge.contents().filter(item => item.good_until >= 7).sum(item => item.spoons)
    expect spoon * (had - used - kept) == lanes.sum(lane => {
      if lane.food == plan.foods[at] and lane.ending is :spoils(left, _) {
        left * lane.count()
      } else {
        0
      }
    })
  }
}
