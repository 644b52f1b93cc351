// What the planner supplies. Sites, doors, customers, parcels and rounds are known by their
// positions in these lists, from 0.

import ./rules/endings { courier_comes }
import ./shapes { Shape }

pub data Plan {
  sites: List<Site>,
  customers: List<Customer>,
  parcels: List<Parcel>,
  rounds: List<Round>,
  policy: Policy,
  // The simulation covers everything before this time.
  ends_at: Moment,
}

// A bank of lockers.
pub data Site {
  compartments: List<Shape>,
  // The other sites that this one's parcels could be sent to, in any order.
  neighbors: List<Neighbor>,
  // In any order. They may overlap.
  closures: List<Closure> = [],
}

pub data Neighbor { site: Int, meters: Int }

// A time when some of a site's doors take no parcels. It includes its start and not its end.
pub data Closure { kind: ClosureKind, doors: List<Int>, starts_at: Moment, ends_at: Moment }

pub type ClosureKind =
  | breakdown   // It comes without warning, and a parcel that's inside leaves as usual.
  | withdrawal  // It's known in advance, and the doors have to be empty by its start.

pub data Customer {
  // How far from the site that they chose a parcel may be left.
  allowed_meters: Int,
  at_chosen_site: Habit,
  when_redirected: Habit,
  // Whether they buy the policy's extension for a delivery that they haven't collected in time.
  extends: Bool = false,
}

// When a customer comes. To say that they never do, use a wait that outlasts the collection period
// and any extension. One with a wait of zero and no waits after reminders is unset, and is refused
// if it could be needed.
pub data Habit {
  // How long after a parcel is placed they come for it.
  collects_after: Duration,
  // How soon they come after the first reminder, the second and so on, if they haven't by then.
  // They ignore any further reminders.
  after_reminders: List<Duration>,
}

// A delivery comes from the depot. A customer brings a return to the site, for a courier to take.
pub type Kind = delivery | customer_return

pub data Parcel {
  kind: Kind,
  customer: Int,
  // The site that the customer chose.
  site: Int,
  shape: Shape,
  // When a delivery reaches the depot, or a return is brought to its site.
  ready_at: Moment,
}

// One courier's trip from the depot and back.
pub data Round { leaves_at: Moment, stops: List<Stop>, back_at: Moment }

pub data Stop { site: Int, at: Moment }

// The operator's rules.
pub data Policy {
  // How long a customer has to collect a parcel, from when it's placed.
  collection_period: Duration,
  // How long after a parcel is placed each reminder is sent, in rising order.
  reminders: List<Duration>,
  // How long it takes to get a redirected parcel to the next site.
  detour: Duration,
  // How many rounds may fail to deliver a parcel before it goes back to its sender.
  max_attempts: Int,
  // How much longer a customer who extends has to collect a parcel. Zero extends nothing.
  extension: Duration = 0s,
}

pub fn Plan.customer_of(self, parcel: Int) -> read Customer {
  proved require 0 <= parcel < @parcels.size and 0 <= @parcels[parcel].customer < @customers.size
  claim result == @customers[@parcels[parcel].customer]

  @customers[@parcels[parcel].customer]
}

pub fn Plan.is_redirected(self, parcel: Int, site: Int) -> Bool { site != @parcels[parcel].site }

// Says whether a site is the one that a parcel's customer chose, or within their distance of it.
pub spec fn Plan.allows(self, number: Int, site: Int) -> Bool {
  parcel = @parcels.get(number) else return false
  if site == parcel.site { return true }
  chosen = @sites.get(parcel.site) else return false
  customer = @customers.get(parcel.customer) else return false
  any neighbor in chosen.neighbors {
    neighbor.site == site and neighbor.meters <= customer.allowed_meters
  }
}

// How the customer behaves when their parcel is at this site.
pub fn Plan.habit(self, parcel: Int, site: Int) -> read Habit {
  proved require 0 <= parcel < @parcels.size and 0 <= @parcels[parcel].customer < @customers.size

  customer = @customer_of(parcel)
  if @is_redirected(parcel, site) { customer.when_redirected } else { customer.at_chosen_site }
}

// How much longer a delivery's customer would ask for, if they were late.
pub fn Plan.extension_for(self, parcel: Int) -> Duration {
  proved require 0 <= parcel < @parcels.size and 0 <= @parcels[parcel].customer < @customers.size

  if @customer_of(parcel).extends { @policy.extension } else { 0s }
}

// The first mistake in a plan. The field is a path, such as "parcels[3].site".
pub data InvalidPlan { field: Text, reason: Text }

// Says whether a plan makes sense.
pub spec fn Plan.is_valid(self) -> Bool {
  (every number, site in @sites { @is_valid_site(site, number) })
    and (every customer in @customers { is_valid_customer(customer) })
    and (every parcel in @parcels { @is_valid_parcel(parcel) })
    and (every round in @rounds { @is_valid_round(round) })
    and is_valid_policy(@policy)
    and @ends_at.micros() + @policy.collection_period.micros() <= 1 << 59
    and (every customer in @customers {
      if customer.extends { @ends_at.micros() + @policy.extension.micros() <= 1 << 59 }
    })
    and @has_rounds_for_withdrawals()
    and every parcel in @parcels { @has_habits_for(parcel) }
}

spec fn Plan.is_valid_site(self, site: Site, number: Int) -> Bool {
  (every shape in site.compartments { is_solid(shape) })
    and (every closure in site.closures { is_valid_closure(closure, site) })
    and every position, neighbor in site.neighbors {
      0 <= neighbor.site < @sites.size
        and neighbor.site != number
        and neighbor.meters >= 0
        and every earlier in 0..position { site.neighbors[earlier].site != neighbor.site }
    }
}

spec fn is_valid_closure(closure: Closure, site: Site) -> Bool {
  closure.doors.size > 0
    and closure.starts_at < closure.ends_at
    and every door in closure.doors { 0 <= door < site.compartments.size }
}

spec fn is_solid(shape: Shape) -> Bool { shape.width > 0 and shape.height > 0 and shape.depth > 0 }

spec fn is_valid_customer(customer: Customer) -> Bool {
  customer.allowed_meters >= 0
    and is_valid_habit(customer.at_chosen_site)
    and is_valid_habit(customer.when_redirected)
}

spec fn is_valid_habit(habit: Habit) -> Bool {
  habit.collects_after >= 0s and every wait in habit.after_reminders { wait >= 0s }
}

spec fn Plan.is_valid_parcel(self, parcel: Parcel) -> Bool {
  0 <= parcel.customer < @customers.size
    and 0 <= parcel.site < @sites.size
    and is_solid(parcel.shape)
}

// A plan can't show what rounds follow its last. So a withdrawal after its end needs the site's
// stops to go on until it starts, or until every parcel that the plan could place has expired.
pub spec fn Plan.has_rounds_for_withdrawals(self) -> Bool {
  opaque

  last_expiry = @ends_at + @policy.detour + @policy.collection_period + @policy.extension
  every number, site in @sites {
    every closure in site.closures {
      if closure.kind is :withdrawal and closure.starts_at > @ends_at {
        any time: Moment {
          courier_comes(self, number, time) and (time >= closure.starts_at or time >= last_expiry)
        }
      }
    }
  }
}

// A delivery's customer needs a habit for each site at which it could be left.
spec fn Plan.has_habits_for(self, parcel: Parcel) -> Bool {
  customer = @customers.get(parcel.customer) else return false
  site = @sites.get(parcel.site) else return false
  if parcel.kind is :delivery {
    is_set(customer.at_chosen_site) and every neighbor in site.neighbors {
      if neighbor.meters <= customer.allowed_meters { is_set(customer.when_redirected) }
    }
  }
}

pub spec fn is_set(habit: Habit) -> Bool {
  habit.collects_after != 0s or habit.after_reminders.size > 0
}

spec fn Plan.is_valid_round(self, round: Round) -> Bool {
  round.leaves_at <= round.back_at and every position, stop in round.stops {
    0 <= stop.site < @sites.size
      and round.leaves_at <= stop.at <= round.back_at
      and (position == 0 or round.stops[position - 1].at <= stop.at)
  }
}

spec fn is_valid_policy(policy: Policy) -> Bool {
  policy.collection_period > 0s
    and policy.detour >= 0s
    and policy.max_attempts > 0
    and policy.extension >= 0s
    and every position, delay in policy.reminders {
      delay > 0s and (position == 0 or policy.reminders[position - 1] < delay)
    }
}

// Fails if the plan makes no sense.
pub fn Plan.validate(self) {
  claim succeeds == @is_valid()

  for number, site in @sites { @check_site(site, number) }
  for number, customer in @customers { check_customer(customer, number) }
  for number, parcel in @parcels { @check_parcel(parcel, number) }
  for number, round in @rounds { @check_round(round, number) }
  check_policy(@policy)

  // Adding to a Moment stops at the end of its range, which would cut a collection period short.
  if (@ends_at + @policy.collection_period) - @ends_at != @policy.collection_period {
    refuse("ends_at", "is too late for a whole collection period to follow it")
  }

  if (@ends_at + @policy.extension) - @ends_at != @policy.extension
      and @customers.any(customer => customer.extends) {
    refuse("ends_at", "is too late for a whole extension to follow it")
  }

  @check_late_withdrawals()
  @check_for_unset_habits()
}

fn Plan.check_site(self, site: Site, number: Int) {
  claim succeeds == @is_valid_site(site, number)

  for door, shape in site.compartments {
    if shape.volume() == 0 {
      refuse("sites[{number}].compartments[{door}]", "has a side of 0")
    }
  }

  var seen = Set.of([number])
  for position, neighbor in site.neighbors {
    invariant every other: Int {
      seen.has(other)
        == (other == number or any earlier in 0..position { site.neighbors[earlier].site == other })
    }

    path = "sites[{number}].neighbors[{position}]"
    if not @has_site(neighbor.site) { refuse("{path}.site", "isn't a site") }
    if seen.has(neighbor.site) {
      refuse("{path}.site", "is the site itself, or is listed twice")
    }

    if neighbor.meters < 0 { refuse("{path}.meters", "is negative") }
    seen.add(neighbor.site)
  }

  for position, closure in site.closures {
    check_closure(closure, site, "sites[{number}].closures[{position}]")
  }
}

fn check_closure(closure: Closure, site: Site, path: Str) {
  claim succeeds == is_valid_closure(closure, site)

  if closure.doors.is_empty() { refuse("{path}.doors", "is empty") }
  if closure.doors.find_where(door => not 0 <= door < site.compartments.size) is some(position) {
    refuse("{path}.doors[{position}]", "isn't one of the site's doors")
  }

  if closure.ends_at <= closure.starts_at { refuse("{path}.ends_at", "isn't after its start") }
}

fn check_customer(customer: Customer, number: Int) {
  claim succeeds == is_valid_customer(customer)

  if customer.allowed_meters < 0 { refuse("customers[{number}].allowed_meters", "is negative") }
  check_habit(customer.at_chosen_site, "customers[{number}].at_chosen_site")
  check_habit(customer.when_redirected, "customers[{number}].when_redirected")
}

fn check_habit(habit: Habit, path: Str) {
  if habit.collects_after < 0s { refuse("{path}.collects_after", "is negative") }
  if habit.after_reminders.find_where(wait => wait < 0s) is some(position) {
    refuse("{path}.after_reminders[{position}]", "is negative")
  }
}

fn Plan.check_parcel(self, parcel: Parcel, number: Int) {
  claim succeeds == @is_valid_parcel(parcel)

  if not 0 <= parcel.customer < @customers.size {
    refuse("parcels[{number}].customer", "isn't a customer")
  }

  if not @has_site(parcel.site) { refuse("parcels[{number}].site", "isn't a site") }
  if parcel.shape.volume() == 0 { refuse("parcels[{number}].shape", "has a side of 0") }
}

fn Plan.check_round(self, round: Round, number: Int) {
  claim succeeds == @is_valid_round(round)

  var latest = round.leaves_at
  for position, stop in round.stops {
    if not @has_site(stop.site) {
      refuse("rounds[{number}].stops[{position}].site", "isn't a site")
    }

    if stop.at < latest {
      refuse("rounds[{number}].stops[{position}].at", "goes back in time")
    }

    latest = stop.at
  }

  if round.back_at < latest { refuse("rounds[{number}].back_at", "goes back in time") }
}

fn check_policy(policy: Policy) {
  claim succeeds == is_valid_policy(policy)

  if policy.collection_period <= 0s { refuse("policy.collection_period", "isn't positive") }
  if policy.detour < 0s { refuse("policy.detour", "is negative") }
  if policy.max_attempts <= 0 { refuse("policy.max_attempts", "isn't positive") }
  if policy.extension < 0s { refuse("policy.extension", "is negative") }

  var latest = 0s
  for position, delay in policy.reminders {
    if delay <= latest {
      refuse("policy.reminders[{position}]", "isn't positive and rising")
    }

    latest = delay
  }
}

// Otherwise a door would be barred, or an extension denied, only because the rounds ran out.
fn Plan.check_late_withdrawals(self) {
  proved require every round in @rounds { @is_valid_round(round) }
  claim succeeds == @has_rounds_for_withdrawals()

  last_stops = @last_stops()
  last_expiry = @ends_at + @policy.detour + @policy.collection_period + @policy.extension
  for number, site in @sites {
    for position, closure in site.closures {
      if closure.kind is :breakdown or closure.starts_at <= @ends_at { continue }
      if last_stops[number] is some(last) and last >= min(closure.starts_at, last_expiry) {
        continue
      }

      refuse(
        "sites[{number}].closures[{position}]",
        "is a withdrawal after the plan's end, and its site's stops run out too soon, "
          + "so list later rounds or leave the closure out",
      )
    }
  }
}

// Gives each site's last stop, if it has any.
fn Plan.last_stops(self) -> List<Moment?> {
  proved require every round in @rounds { @is_valid_round(round) }
  claim result.size == @sites.size
  claim every site, last in result {
    if last is some(time) { courier_comes(self, site, time) }
  }

  claim every round in @rounds {
    every stop in round.stops { result[stop.site] is some(last) and stop.at <= last }
  }

  var last_stops = List<Moment?>.filled(@sites.size, none)
  for round in @rounds {
    for Stop { site, at } in round.stops { last_stops[site] = max(last_stops[site] else at, at) }
  }

  last_stops
}

// Of the habits that are unset and could be needed, this names the lowest customer's.
fn Plan.check_for_unset_habits(self) {
  proved require every parcel in @parcels { @is_valid_parcel(parcel) }
  claim succeeds == every parcel in @parcels { @has_habits_for(parcel) }

  nearest_meters = @sites.map(site => site.neighbors.map(neighbor => neighbor.meters).min())
  var lowest: Int? = none
  for parcel in @parcels {
    if parcel.kind is :customer_return { continue }
    customer = @customers[parcel.customer]
    may_be_redirected =
      nearest_meters[parcel.site] is some(meters) and meters <= customer.allowed_meters
    if customer.at_chosen_site.is_unset()
        or (may_be_redirected and customer.when_redirected.is_unset()) {
      lowest = min(lowest else parcel.customer, parcel.customer)
    }
  }

  number = lowest else return
  habit = if @customers[number].at_chosen_site.is_unset() {
    "at_chosen_site"
  } else {
    "when_redirected"
  }

  refuse("customers[{number}].{habit}", "is unset")
}

fn Habit.is_unset(self) -> Bool { @collects_after == 0s and @after_reminders.is_empty() }

fn Plan.has_site(self, site: Int) -> Bool { 0 <= site < @sites.size }

fn refuse(field: Str, reason: Str) { fail InvalidPlan { field, reason } }
