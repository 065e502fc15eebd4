import ./weeks { Week, spoon }

test "each dinner has reminders for just what a plain fridge has to thaw" (drawn: Week) {
  week = each(drawn, drawn.with_more_freezing())
  plan = week.plan()
  forecast = Forecast.of(plan)
  for at, food in plan.foods {
    for day, record in week.fridge(at).days {
      lots = thawings_for(forecast, day).filter(it => it.food == food).flat_map(it => it.lots)
      expect spoon * record.thawed
        == lots.sum(lot => lot.left + lot.uses.filter(use => use.day >= day).sum(use => use.amount))
    }
  }
}
