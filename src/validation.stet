// Finds the first mistake in a plan. Each check is proved to agree with src/rules/validity.stet.

part of plan

// The first mistake in a plan. The field is a path, such as "parcels[3].site".
pub data InvalidPlan { field: Text, reason: Text }

// Fails if the plan makes no sense.
pub fn Plan.validate(self) {
  claim succeeds == @is_valid()

  for number, site in @sites { @check_site(site, number) }
  for number, customer in @customers { check_customer(customer, number) }
  for number, parcel in @parcels { @check_parcel(parcel, number) }
  for number, round in @rounds { @check_round(round, number) }
  check_policy(@policy)
  @check_end()
  @check_late_withdrawals()
  @check_for_unset_habits()
}

fn Plan.check_site(self, site: Site, number: Int) {
  claim succeeds == @is_valid_site(site, number)

  for door, shape in site.compartments {
    if shape.volume() == 0 {
      refuse("sites[{number}].compartments[{door}]", "has a side of 0")
    }
  }

  var seen = Set.of([number])
  for position, neighbor in site.neighbors {
    invariant every other: Int {
      seen.has(other)
        == (other == number or any earlier in 0..position { site.neighbors[earlier].site == other })
    }

    path = "sites[{number}].neighbors[{position}]"
    if not @has_site(neighbor.site) { refuse("{path}.site", "isn't a site") }
    if seen.has(neighbor.site) {
      refuse("{path}.site", "is the site itself, or is listed twice")
    }

    if neighbor.meters < 0 { refuse("{path}.meters", "is negative") }
    seen.add(neighbor.site)
  }

  for position, closure in site.closures {
    check_closure(closure, site, "sites[{number}].closures[{position}]")
  }
}

fn check_closure(closure: Closure, site: Site, path: Str) {
  claim succeeds == is_valid_closure(closure, site)

  if closure.doors.is_empty() { refuse("{path}.doors", "is empty") }
  if closure.doors.find_where(door => not 0 <= door < site.compartments.size) is some(position) {
    refuse("{path}.doors[{position}]", "isn't one of the site's doors")
  }

  if closure.ends_at <= closure.starts_at { refuse("{path}.ends_at", "isn't after its start") }
}

fn check_customer(customer: Customer, number: Int) {
  claim succeeds == is_valid_customer(customer)

  if customer.allowed_meters < 0 { refuse("customers[{number}].allowed_meters", "is negative") }
  check_habit(customer.at_chosen_site, "customers[{number}].at_chosen_site")
  check_habit(customer.when_redirected, "customers[{number}].when_redirected")
}

fn check_habit(habit: Habit, path: Str) {
  if habit.collects_after < 0s { refuse("{path}.collects_after", "is negative") }
  if habit.after_reminders.find_where(wait => wait < 0s) is some(position) {
    refuse("{path}.after_reminders[{position}]", "is negative")
  }
}

fn Plan.check_parcel(self, parcel: Parcel, number: Int) {
  claim succeeds == @is_valid_parcel(parcel)

  if not 0 <= parcel.customer < @customers.size {
    refuse("parcels[{number}].customer", "isn't a customer")
  }

  if not @has_site(parcel.site) { refuse("parcels[{number}].site", "isn't a site") }
  if parcel.shape.volume() == 0 { refuse("parcels[{number}].shape", "has a side of 0") }
}

fn Plan.check_round(self, round: Round, number: Int) {
  claim succeeds == @is_valid_round(round)

  var latest = round.leaves_at
  for position, stop in round.stops {
    if not @has_site(stop.site) {
      refuse("rounds[{number}].stops[{position}].site", "isn't a site")
    }

    if stop.at < latest {
      refuse("rounds[{number}].stops[{position}].at", "goes back in time")
    }

    latest = stop.at
  }

  if round.back_at < latest { refuse("rounds[{number}].back_at", "goes back in time") }
}

fn check_policy(policy: Policy) {
  claim succeeds == is_valid_policy(policy)

  if policy.collection_period <= 0s { refuse("policy.collection_period", "isn't positive") }
  if policy.detour < 0s { refuse("policy.detour", "is negative") }
  if policy.max_attempts <= 0 { refuse("policy.max_attempts", "isn't positive") }
  if policy.extension < 0s { refuse("policy.extension", "is negative") }

  var latest = 0s
  for position, delay in policy.reminders {
    if delay <= latest {
      refuse("policy.reminders[{position}]", "isn't positive and rising")
    }

    latest = delay
  }
}

// Adding to a Moment stops at the end of its range, which would cut a period or an extension short.
fn Plan.check_end(self) {
  proved require is_valid_policy(@policy)
  claim succeeds == @ends_early_enough()

  if (@ends_at + @policy.collection_period) - @ends_at != @policy.collection_period {
    refuse("ends_at", "is too late for a whole collection period to follow it")
  }

  if (@ends_at + @policy.extension) - @ends_at != @policy.extension
      and @customers.any(customer => customer.extends) {
    refuse("ends_at", "is too late for a whole extension to follow it")
  }
}

// Otherwise a door would be barred, or an extension denied, only because the rounds ran out.
fn Plan.check_late_withdrawals(self) {
  proved require every round in @rounds { @is_valid_round(round) }
  claim succeeds == @has_rounds_for_withdrawals()

  final_stops = @final_stops()
  last_expiry = @ends_at + @policy.detour + @policy.collection_period + @policy.extension
  for number, site in @sites {
    for position, closure in site.closures {
      if closure.kind is :breakdown or closure.starts_at <= @ends_at { continue }
      if final_stops[number] is some(last) and last >= min(closure.starts_at, last_expiry) {
        continue
      }

      refuse(
        "sites[{number}].closures[{position}]",
        "is a withdrawal after the plan's end, and its site's stops run out too soon, "
          + "so list later rounds or leave the closure out",
      )
    }
  }
}

// Gives each site's final stop in the whole plan, if it has any.
fn Plan.final_stops(self) -> List<Moment?> {
  proved require every round in @rounds { @is_valid_round(round) }
  claim result.size == @sites.size
  claim every site, last in result {
    if last is some(time) { courier_comes(self, site, time) }
  }

  claim every round in @rounds {
    every stop in round.stops { result[stop.site] is some(last) and stop.at <= last }
  }

  var final_stops = List<Moment?>.filled(@sites.size, none)
  for round in @rounds {
    for Stop { site, at } in round.stops { final_stops[site] = max(final_stops[site] else at, at) }
  }

  final_stops
}

// Of the habits that are unset and could be needed, this names the lowest customer's.
fn Plan.check_for_unset_habits(self) {
  proved require every parcel in @parcels { @is_valid_parcel(parcel) }
  claim succeeds == every parcel in @parcels { @has_habits_for(parcel) }

  nearest_meters = @sites.map(site => site.neighbors.map(neighbor => neighbor.meters).min())
  var lowest: Int? = none
  for parcel in @parcels {
    if parcel.kind is :customer_return { continue }
    customer = @customers[parcel.customer]
    may_be_redirected =
      nearest_meters[parcel.site] is some(meters) and meters <= customer.allowed_meters
    if customer.at_chosen_site.is_unset()
        or (may_be_redirected and customer.when_redirected.is_unset()) {
      lowest = min(lowest else parcel.customer, parcel.customer)
    }
  }

  number = lowest else return
  habit = if @customers[number].at_chosen_site.is_unset() {
    "at_chosen_site"
  } else {
    "when_redirected"
  }

  refuse("customers[{number}].{habit}", "is unset")
}

fn Habit.is_unset(self) -> Bool { @collects_after == 0s and @after_reminders.is_empty() }

fn Plan.has_site(self, site: Int) -> Bool { 0 <= site < @sites.size }

fn refuse(field: Str, reason: Str) { fail InvalidPlan { field, reason } }
