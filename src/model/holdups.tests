import ./object { bowl, on_day, steady_bowl, weigh }

test "every reason is given, until there's none" {
  var object = bowl()
  expect describe(until_stronger(object, 60, on_day(7)))
    == "needs 3 more days and 2 more weighings and is planned for 40% next, not 60%"
  weigh(edit object, 8, 1000)
  weigh(edit object, 9, 1012)
  expect describe(until_stronger(object, 40, on_day(10))) == "is still gaining weight (+1.20%)"
  expect until_stronger(steady_bowl(), 40, on_day(10)).is_empty()
}

test "an object isn't taken past the end of its plan" {
  var object = steady_bowl()
  object.plan.steps.truncate(1)
  expect describe(until_stronger(object, 40, on_day(10))) == "has no days planned at 40%"
}
