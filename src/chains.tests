import ./samples { absent, delivery, hour, link, plan_with, prompt, round, small }
import ./simulation { run }

test "a shortage spreads down a street, and is traced to where it began" {
  var plan = plan_with([[small], [small], [small]])
  link(edit plan, 0, 1, 400)
  link(edit plan, 1, 2, 400)
  plan.parcels = [
    delivery(absent, 0),
    delivery(prompt, 0),
    delivery(prompt, 1),
    delivery(prompt, 2),
  ]
  plan.rounds = [round(0, [0]), round(20, [1]), round(40, [2])]

  // By the third round, site 1 has room again, but it's too far for this customer.
  plan.customers[absent].allowed_meters = 0
  plan.parcels[3].customer = absent

  report = run(plan)
  expect report.shortages == [Shortage { site: 0, at: hour(1) }]
  expect report.overflows.map(o => (o.site, o.cause, o.shortage))
    == [(0, :full, 0), (1, :displaced(0), 0), (2, :displaced(1), 0)]
  expect report.failed_deliveries.map(failure => failure.overflow) == [2]

  // A customer who was as quick at either site wouldn't have spread it.
  plan.customers[prompt].when_redirected.collects_after = 5h
  expect run(plan).overflows.size == 1
}
