import ./samples {
  close, delivery, end_of_time, for_ever, hour, link, lone_stop, plan_with, prompt, round, small,
  unset,
}

// Makes one change to a good plan, and returns what's then wrong with it.
fn mistake(change: fn(edit Plan)) -> Text {
  var plan = plan_with([[small], []])
  plan.parcels = [delivery(prompt, 0)]
  plan.rounds = [round(1, [0, 1])]
  link(edit plan, 0, 1, 300)
  change(edit plan)
  plan.validate() catch e { return "{e.field} {e.reason}" }
  "nothing"
}

expect mistake(_ => {}) == "nothing"

test "a plan may only name sites and customers that it has" {
  expect mistake(p => p.parcels[0].site = each(-1, 2)) == "parcels[0].site isn't a site"
  expect mistake(p => p.parcels[0].customer = each(-1, 2)) == "parcels[0].customer isn't a customer"
  expect mistake(p => p.rounds[0].stops[1].site = 2) == "rounds[0].stops[1].site isn't a site"
}

test "nothing is flat" {
  expect mistake(p => p.parcels[0].shape.depth = 0) == "parcels[0].shape has a side of 0"
  expect mistake(p => p.sites[0].compartments[0].width = 0)
    == "sites[0].compartments[0] has a side of 0"
}

test "a round's times are in order, though they may be equal" {
  expect mistake(p => p.rounds[0].leaves_at = hour(3)) == "rounds[0].stops[0].at goes back in time"
  expect mistake(p => p.rounds[0].stops[0].at = hour(4))
    == "rounds[0].stops[1].at goes back in time"
  expect mistake(p => p.rounds[0].back_at = hour(2)) == "rounds[0].back_at goes back in time"
  expect mistake(p => p.rounds[0].stops[0].at = hour(3)) == "nothing"
}

test "habits and the policy are in range" {
  expect mistake(p => p.customers[1].at_chosen_site.collects_after = -1us)
    == "customers[1].at_chosen_site.collects_after is negative"
  expect mistake(p => p.policy.collection_period = 0s) == "policy.collection_period isn't positive"
  expect mistake(p => p.customers[1].allowed_meters = -1)
    == "customers[1].allowed_meters is negative"
  expect mistake(p => p.policy.detour = -1us) == "policy.detour is negative"
  expect mistake(p => p.policy.max_attempts = 0) == "policy.max_attempts isn't positive"
}

test "reminders are in order, and nobody answers one before it's sent" {
  expect mistake(p => p.policy.reminders = [0s]) == "policy.reminders[0] isn't positive and rising"
  expect mistake(p => p.policy.reminders = [2h, 2h])
    == "policy.reminders[1] isn't positive and rising"
  expect mistake(p => p.customers[0].when_redirected.after_reminders = [0s, -1us])
    == "customers[0].when_redirected.after_reminders[1] is negative"
}

test "a neighbor is another site, at one distance" {
  expect mistake(p => p.sites[0].neighbors[0].site = 2) == "sites[0].neighbors[0].site isn't a site"
  expect mistake(p => p.sites[0].neighbors[0].meters = -1)
    == "sites[0].neighbors[0].meters is negative"
  expect mistake(p => link(edit p, 0, each(0, 1), 50))
    == "sites[0].neighbors[1].site is the site itself, or is listed twice"
}

test "a closure has some of its site's doors, and ends after it starts" {
  kind = each(ClosureKind.all)
  expect mistake(p => close(edit p, 0, kind, [], hour(0))) == "sites[0].closures[0].doors is empty"
  expect mistake(p => close(edit p, 0, kind, [0, each(-1, 1)], hour(0)))
    == "sites[0].closures[0].doors[1] isn't one of the site's doors"
  expect mistake(p => close(edit p, 1, kind, [0], hour(0)))
    == "sites[1].closures[0].doors[0] isn't one of the site's doors"
  expect mistake(p => {
    close(edit p, 0, kind, [0, 0], hour(5), hour(5) + 1us)
    close(edit p, 0, kind, [0], hour(5), hour(each(4, 5)))
  }) == "sites[0].closures[1].ends_at isn't after its start"
}

test "a withdrawal after the end needs later rounds, and the error says what to do" {
  expect mistake(p => {
    close(edit p, 0, :breakdown, [0], hour(600), hour(601))
    close(edit p, 0, :withdrawal, [0], hour(600), hour(601))
  })
    == "sites[0].closures[1] is a withdrawal after the plan's end, and its site's stops run out "
      + "too soon, so list later rounds or leave the closure out"
}

test "with a detour that never ends, only a stop at or after the withdrawal's start will do" {
  stop = each(9000, 8999)
  expect mistake(p => {
    p.policy.detour = for_ever
    p.rounds.push(lone_stop(0, hour(stop)))
    close(edit p, 0, :withdrawal, [0], hour(9000), hour(9001))
  }).starts_with(if stop == 9000 { "nothing" } else { "sites[0].closures[0] " })
}

test "the last collection period has to fit in the range of times" {
  last = end_of_time()
  expect mistake(p => p.ends_at = last - 48h) == "nothing"
  expect mistake(p => p.ends_at = last - 47h)
    == "ends_at is too late for a whole collection period to follow it"
}

test "an extension isn't negative, whether or not anybody extends" {
  expect mistake(p => {
    p.customers[0].extends = each(false, true)
    p.policy.extension = -1us
  }) == "policy.extension is negative"
}

test "the last extension has to fit in the range of times, but only if somebody extends" {
  last = end_of_time()
  extends = each(false, true)
  excess = each(0s, 1us)
  expect mistake(p => {
    p.customers[0].extends = extends
    p.policy.extension = 100h + excess
    p.ends_at = last - 100h
  })
    == if extends and excess > 0s {
      "ends_at is too late for a whole extension to follow it"
    } else {
      "nothing"
    }
}

test "any other mistake is named ahead of an unset habit" {
  expect mistake(p => p.customers[0].at_chosen_site = unset)
    == "customers[0].at_chosen_site is unset"
  expect mistake(p => {
    p.customers[0].at_chosen_site = unset
    p.customers[1].allowed_meters = -1
  }) == "customers[1].allowed_meters is negative"

  // These are the last of the other checks.
  expect mistake(p => {
    p.customers[0].at_chosen_site = unset
    p.ends_at += for_ever
  }) == "ends_at is too late for a whole collection period to follow it"

  expect mistake(p => {
    p.customers[0].at_chosen_site = unset
    p.customers[0].extends = true
    p.policy.extension = for_ever
  }) == "ends_at is too late for a whole extension to follow it"

  expect mistake(p => {
    p.customers[0].at_chosen_site = unset
    close(edit p, 0, :withdrawal, [0], hour(600), hour(601))
  }).starts_with("sites[0].closures[0] ")
}

test "the lowest customer's unset habit is named, whichever parcel comes first" {
  expect mistake(p => {
    p.parcels.insert(each(0, 1), delivery(1, 0))
    p.customers[0].when_redirected = unset
    p.customers[1].at_chosen_site = unset
  }) == "customers[0].when_redirected is unset"
}
