import ./samples { delivery, hour, large, link, plan_with, prompt, small }

test "the nearest site with room comes first, up to exactly the allowed distance" {
  var plan = plan_with([[], [large], [large], [large], [small], [large]])
  for (site, meters) in [(5, 501), (3, 500), (2, 500), (1, 200), (4, 100)] {
    link(edit plan, 0, site, meters)
  }

  plan.parcels = [delivery(prompt, 0, large)]
  network = Network.new(plan, hour(0))
  expect next_site(network, 0, tried: []) == 1
  expect next_site(network, 0, tried: [1]) == 2
  expect next_site(network, 0, tried: [1, 2]) == 3
  expect next_site(network, 0, tried: [1, 2, 3]) is none
}
