import ./forecast { Forecast }
import ./kitchen { january }
import ./warnings { warnings_on }

test "the example's only warning is about Friday's chili" {
  plan = example_plan(january(11))
  day = each(0..7)
  expect warnings_on(plan, Forecast.of(plan), day, 0).size == if day == 4 { 1 } else { 0 }
}
