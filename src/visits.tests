import ./samples { absent, delivery, hour, plan_with, prompt, small }

test "the first visit follows the habit for that site, or the reminder that's answered soonest" {
  var plan = plan_with([[small], [small]])
  plan.policy.reminders = [2h, 60h]
  plan.customers[absent].at_chosen_site.after_reminders = [100h, 3h, 0s]
  plan.parcels = [delivery(prompt, 0), delivery(absent, 0)]
  expect first_visit(plan, 0, 0, hour(1)) == hour(6)
  expect first_visit(plan, 0, 1, hour(1)) == hour(31)
  expect first_visit(plan, 1, 0, hour(1)) == hour(64)
}
