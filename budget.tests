import ./tests/helpers/common { at }

test "only the spells count" {
  var budget = Budget.new(10s)
  budget.start(at(1s))
  budget.start(at(2s))
  expect budget.left(at(3s)) == 8s
  budget.stop(at(4s))
  budget.stop(at(50s))
  expect budget.left(at(60s)) == 7s
  budget.start(at(60s))
  expect budget.left(at(68s)) == -1s
}

test "a clock that seems to go back gives no time back" {
  var budget = Budget.new(10s)
  budget.start(at(5s))
  budget.stop(at(1s))
  expect budget.left(at(9s)) == 10s
}
