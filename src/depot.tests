import ./samples { hour, plan_with }

test "a parcel is handed over once, for its own site, when it has arrived" {
  var depot = Depot.new(plan_with([[], []]))
  depot.shelve(0, 0, hour(9))
  depot.shelve(1, 0, hour(5))
  depot.shelve(2, 1, hour(0))

  expect depot.hand_over(0, hour(5)) == [1]
  expect depot.hand_over(0, hour(8)).is_empty()
  expect depot.hand_over(0, hour(9)) == [0]
}
