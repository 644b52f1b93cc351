// A slow, plain version of the library, written from the rules in SPEC.md, README.md and NOTES.md.
// It walks through the hours and searches everything at each step. It shares only types with the
// library.

import /src/chains { Cause, Overflow, Shortage }
import /src/network { Stay }
import /src/occupancy { Reading }
import /src/plan { Closure, ClosureKind, Habit, Plan, Policy, Stop }
import /src/report { FailedDelivery, Reminder, Report, Status }
import /src/samples { unset }
import /src/shapes { Shape }

type Place = depot(Moment) | van(Int, Int) | detour(Int) | elsewhere

type Model {
  plan: Plan,
  now: Moment,
  report: Report,
  // For each parcel: where it is, the last round that took it, and the sites it has tried since.
  places: List<Place>,
  rounds: List<Int>,
  tried: List<List<Int>>,
  // What has been done. A stop is its round and position, and a reminder its stay and position.
  loaded: List<Int> = [],
  stopped: List<(Int, Int)> = [],
  reminded: List<(Int, Int)> = [],
  // The parcels that were kept out, for as long as they would have had the door.
  ghosts: List<Ghost> = [],
}

// A door is known by its site and number.
type Blamed = stay(Int) | door(Int, Int)
type Ghost { culprit: Blamed, parcel: Int, since: Moment }

// Names the first habit that's unset and could be needed.
pub fn model_unset_habit(plan: Plan) -> Text? {
  for number, customer in plan.customers {
    deliveries = plan.parcels.filter(p => p.kind is :delivery and p.customer == number)
    if customer.at_chosen_site == unset and not deliveries.is_empty() {
      return "customers[{number}].at_chosen_site"
    }

    neighbors = deliveries.flat_map(parcel => plan.sites[parcel.site].neighbors)
    if customer.when_redirected == unset
        and neighbors.any(neighbor => neighbor.meters <= customer.allowed_meters) {
      return "customers[{number}].when_redirected"
    }
  }

  none
}

// Names the first withdrawal after the plan's end for which its site's stops run out too soon.
pub fn model_late_withdrawal(plan: Plan) -> Text? {
  Policy { detour, collection_period, extension, .. } = plan.policy
  for number, site in plan.sites {
    stops = plan.rounds.flat_map(round => round.stops).filter(stop => stop.site == number)
    for position, closure in site.closures {
      is_covered = stops.any(stop => {
        stop.at >= closure.starts_at
          or stop.at - plan.ends_at >= detour + collection_period + extension
      })

      if closure.kind is :withdrawal and closure.starts_at > plan.ends_at and not is_covered {
        return "sites[{number}].closures[{position}]"
      }
    }
  }

  none
}

// All of the plan's times have to be whole hours from the epoch on.
pub fn model_report(plan: Plan) -> Report {
  var model = Model {
    plan,
    now: Moment.epoch(),
    report: Report {
      statuses: plan.parcels.map(_ => Status.pending),
      occupancy: plan.sites.map(_ => List<Reading>()),
      stays: [],
      reminders: [],
      overflows: [],
      shortages: [],
      failed_deliveries: [],
    },
    places: plan.parcels.map(p => if p.kind is :delivery {
      Place.depot(p.ready_at)
    } else {
      Place.elsewhere
    }),
    rounds: plan.parcels.map(_ => -1),
    tried: plan.parcels.map(_ => List<Int>()),
  }

  while model.now < plan.ends_at {
    while model.extend()
      or model.collect()
      or model.collect_ghost()
      or model.remind()
      or model.load()
      or model.stop()
      or model.arrive()
      or model.drop_off() {}
    for site in 0..plan.sites.size { model.take_reading(site) }
    model.now += 1h
  }

  model.report
}

// Each of the next eight does the first thing of its kind that's due, and says whether there was
// one.
fn Model.extend(edit self) -> Bool {
  for number, stay in copy @report.stays {
    if stay.ended_at is not none or stay.is_extended or stay.expires_at != @now { continue }
    if @extension_for(stay.parcel) == 0s { continue }
    extended = Stay { ..stay, expires_at: @now + @plan.policy.extension, is_extended: true }
    if @would_be_towed_away(extended) { continue }
    @report.stays[number] = extended
    return true
  }

  false
}

// Walks on through the hours, past the plan's end if need be, until the parcel or its door goes.
fn Model.would_be_towed_away(self, stay: Stay) -> Bool {
  parcel = @plan.parcels[stay.parcel]
  customer = @plan.customers[parcel.customer]
  habit = if stay.site == parcel.site { customer.at_chosen_site } else { customer.when_redirected }
  var at = @now
  while @closures(:withdrawal, stay.site, stay.door).any(closure => at < closure.ends_at) {
    is_taken = if stay.expires_at is some(expiry) and at < expiry {
      @comes_after(habit, at - stay.placed_at)
    } else {
      @plan.rounds.any(round => round.stops.has(Stop { site: stay.site, at }))
    }

    if is_taken { return false }
    if @is_closed(:withdrawal, stay.site, stay.door, at) { return true }
    at += 1h
  }

  false
}

fn Model.comes_after(self, habit: Habit, waited: Duration) -> Bool {
  for position, delay in @plan.policy.reminders {
    if habit.after_reminders.get(position) == waited - delay { return true }
  }

  habit.collects_after == waited
}

fn Model.collect(edit self) -> Bool {
  for number, stay in copy @report.stays {
    if not @is_collectable(stay) { continue }
    parcel = @plan.parcels[stay.parcel]
    customer = @plan.customers[parcel.customer]
    habit = if stay.site == parcel.site {
      customer.at_chosen_site
    } else {
      customer.when_redirected
    }

    var comes = stay.placed_at + habit.collects_after == @now
    for position, wait in habit.after_reminders {
      if @reminded.has((number, position))
          and stay.placed_at + @plan.policy.reminders[position] + wait == @now {
        comes = true
      }
    }

    if comes {
      @end_stay(number, :collected)
      return true
    }
  }

  false
}

fn Model.collect_ghost(edit self) -> Bool {
  for number, ghost in copy @ghosts {
    parcel = @plan.parcels[ghost.parcel]
    waited = @now - ghost.since
    if parcel.kind is :customer_return or @has_expired(ghost) { continue }

    if @comes_after(@plan.customers[parcel.customer].at_chosen_site, waited) {
      _ = @ghosts.remove(number)
      return true
    }
  }

  false
}

fn Model.remind(edit self) -> Bool {
  for number, stay in copy @report.stays {
    position = @plan.policy.reminders.find(@now - stay.placed_at) else continue
    if not @is_collectable(stay) or @reminded.has((number, position)) { continue }
    @reminded.push((number, position))
    @report.reminders.push(Reminder { parcel: stay.parcel, at: @now })
    return true
  }

  false
}

fn Model.load(edit self) -> Bool {
  for number, round in copy @plan.rounds {
    if round.leaves_at != @now or @loaded.has(number) { continue }
    @loaded.push(number)
    for parcel in 0..@places.size {
      position =
        round.stops.find_where(stop => stop.site == @plan.parcels[parcel].site) else continue
      if @places[parcel] is :depot(since) and since <= @now {
        @places[parcel] = :van(number, position)
        @rounds[parcel] = number
        @tried[parcel] = []
        @report.statuses[parcel] = :on_the_road
      }
    }

    return true
  }

  false
}

fn Model.stop(edit self) -> Bool {
  for number, round in copy @plan.rounds {
    for position, stop in round.stops {
      if stop.at != @now or @stopped.has((number, position)) { continue }
      @stopped.push((number, position))
      for stay_number, stay in copy @report.stays {
        if stay.site != stop.site { continue }
        if stay.ended_at is none and not @is_collectable(stay) { @end_stay(stay_number, :removed) }
      }

      @ghosts = @ghosts.filter(ghost => {
        parcel = @plan.parcels[ghost.parcel]
        is_due =
          parcel.kind is :customer_return or (@has_expired(ghost) and ghost.culprit is :door(_, _))
        not is_due or parcel.site != stop.site
      })

      aboard = numbers(@places.size).filter(parcel => @places[parcel] == :van(number, position))
      for parcel in aboard.sorted_by(parcel => @plan.parcels[parcel].ready_at) {
        @offer(parcel, stop.site, none)
      }

      return true
    }
  }

  false
}

fn Model.arrive(edit self) -> Bool {
  for number, overflow in copy @report.overflows {
    if @places[overflow.parcel] == :detour(number) and overflow.at + @plan.policy.detour == @now {
      @offer(overflow.parcel, overflow.sent_to else panic("a detour has a site"), number)
      return true
    }
  }

  false
}

fn Model.drop_off(edit self) -> Bool {
  for number, parcel in copy @plan.parcels {
    if parcel.kind is :customer_return
        and parcel.ready_at == @now
        and @report.statuses[number] is :pending {
      @offer(number, parcel.site, none)
      return true
    }
  }

  false
}

fn Model.offer(edit self, parcel: Int, site: Int, sent_by: Int?) {
  @places[parcel] = :elsewhere
  door = @free_doors(parcel, site).first() else return @turn_away(parcel, site, sent_by)
  var stay = Stay { parcel, site, door, placed_at: @now, expires_at: none, ended_at: none }
  if @plan.parcels[parcel].kind is :delivery {
    stay.expires_at = @now + @plan.policy.collection_period
  }

  @report.stays.push(stay)
  @report.statuses[parcel] = :in_locker
}

fn Model.turn_away(edit self, parcel: Int, site: Int, sent_by: Int?) {
  @tried[parcel].push(site)
  cause = if sent_by is some(earlier) { Cause.continued(earlier) } else { @cause(parcel, site) }
  shortage = match cause {
    :displaced(earlier) | :continued(earlier) => @report.overflows[earlier].shortage
    else => {
      @report.shortages.push_unique(Shortage { site, at: @now })
      @report.shortages.find(Shortage { site, at: @now }) else panic("it's there now")
    }
  }

  overflow = @report.overflows.size
  sent_to = @other_site(parcel)
  @report.overflows.push(Overflow { parcel, site, at: @now, cause, shortage, sent_to })
  if @plan.parcels[parcel].kind is :customer_return {
    @report.statuses[parcel] = :refused
  } else if sent_to is not none {
    @places[parcel] = :detour(overflow)
  } else {
    round = @rounds[parcel]
    attempt = 1 + @report.failed_deliveries.count(failure => failure.parcel == parcel)
    @report.failed_deliveries.push(FailedDelivery { parcel, round, at: @now, attempt, overflow })
    is_last = attempt == @plan.policy.max_attempts
    @report.statuses[parcel] = if is_last { :undeliverable } else { :pending }
    if not is_last { @places[parcel] = :depot(@plan.rounds[round].back_at) }
  }
}

fn Model.other_site(self, number: Int) -> Int? {
  parcel = @plan.parcels[number]
  if parcel.kind is :customer_return { return none }
  arrival = @now + @plan.policy.detour
  for neighbor in @plan.sites[parcel.site].neighbors.sorted_by(n => (n.meters, n.site)) {
    has_room = @empty_doors(number, neighbor.site).any(door => {
      not @is_closed(:breakdown, neighbor.site, door, @now)
        and not @is_closed(:withdrawal, neighbor.site, door, arrival)
        and not @is_barred(number, neighbor.site, door, arrival)
    })

    if neighbor.meters <= @plan.customers[parcel.customer].allowed_meters
        and not @tried[number].has(neighbor.site)
        and has_room {
      return neighbor.site
    }
  }

  none
}

fn Model.cause(edit self, parcel: Int, site: Int) -> Cause {
  doors = @fitting_doors(parcel, site)
  for door in doors {
    stay = @stay_in(site, door) else continue
    holder = @report.stays[stay].parcel
    if @plan.parcels[holder].site == site or not @is_open_to(parcel, site, door) { continue }
    if not @imagine(parcel, :stay(stay)) { continue }
    return :displaced(
      @report.overflows.find_last_where(o => o.parcel == holder) else panic("it was sent")
    )
  }

  for door in @empty_doors(parcel, site) {
    if @imagine(parcel, :door(site, door)) { return :closed(door) }
  }

  if doors.is_empty() { :too_large } else { :full }
}

// Imagines a parcel in a culprit's door from now, unless another parcel is imagined there.
fn Model.imagine(edit self, parcel: Int, culprit: Blamed) -> Bool {
  if @ghosts.any(ghost => ghost.culprit == culprit and ghost.parcel != parcel) { return false }
  @ghosts.retain(ghost => ghost.culprit != culprit)
  @ghosts.push(Ghost { culprit, parcel, since: @now })
  true
}

fn Model.take_reading(edit self, site: Int) {
  var reading = Reading { at: @now }
  for stay in @report.stays.filter(stay => stay.site == site and stay.ended_at is none) {
    parcel = @plan.parcels[stay.parcel]
    if parcel.kind is :customer_return {
      reading.returns += 1
    } else if not @is_collectable(stay) {
      reading.expired += 1
    } else if parcel.site == site {
      reading.waiting += 1
    } else {
      reading.redirected += 1
    }
  }

  reading.closed = numbers(@plan.sites[site].compartments.size).count(door => {
    ClosureKind.all.any(kind => @is_closed(kind, site, door, @now)) and @stay_in(site, door) is none
  })

  last = @report.occupancy[site].last() else Reading { at: @now }
  if reading != (Reading { ..last, at: @now }) { @report.occupancy[site].push(reading) }
}

fn Model.end_stay(edit self, number: Int, status: Status) {
  @report.stays[number].ended_at = @now
  @report.statuses[@report.stays[number].parcel] = status
}

fn Model.is_collectable(self, stay: Stay) -> Bool {
  @plan.parcels[stay.parcel].kind is :delivery
    and stay.ended_at is none
    and stay.expires_at is some(expiry)
    and @now < expiry
}

// A ghost that's still there as its period ends is extended, if its customer extends.
fn Model.has_expired(self, ghost: Ghost) -> Bool {
  @now - ghost.since >= @plan.policy.collection_period + @extension_for(ghost.parcel)
}

fn Model.extension_for(self, parcel: Int) -> Duration {
  if @plan.customers[@plan.parcels[parcel].customer].extends { @plan.policy.extension } else { 0s }
}

fn Model.stay_in(self, site: Int, door: Int) -> Int? {
  @report.stays.find_where(
    stay => stay.site == site and stay.door == door and stay.ended_at is none
  )
}

fn Model.free_doors(self, parcel: Int, site: Int) -> List<Int> {
  @empty_doors(parcel, site).filter(door => @is_open_to(parcel, site, door))
}

fn Model.empty_doors(self, parcel: Int, site: Int) -> List<Int> {
  @fitting_doors(parcel, site).filter(door => @stay_in(site, door) is none)
}

fn Model.is_open_to(self, parcel: Int, site: Int, door: Int) -> Bool {
  not ClosureKind.all.any(kind => @is_closed(kind, site, door, @now))
    and not @is_barred(parcel, site, door, @now)
}

fn Model.is_closed(self, kind: ClosureKind, site: Int, door: Int, at: Moment) -> Bool {
  @closures(kind, site, door).any(closure => closure.starts_at <= at < closure.ends_at)
}

fn Model.is_barred(self, parcel: Int, site: Int, door: Int, at: Moment) -> Bool {
  ahead = @closures(:withdrawal, site, door).filter(closure => closure.starts_at > at)
  ahead.any(withdrawal => not @plan.rounds.any(round => round.stops.any(stop => {
    clears = if @plan.parcels[parcel].kind is :delivery {
      stop.at >= at + @plan.policy.collection_period
    } else {
      stop.at > at
    }

    stop.site == site and stop.at <= withdrawal.starts_at and clears
  })))
}

fn Model.closures(self, kind: ClosureKind, site: Int, door: Int) -> List<Closure> {
  @plan.sites[site].closures.filter(closure => closure.kind == kind and closure.doors.has(door))
}

// The smallest comes first.
fn Model.fitting_doors(self, parcel: Int, site: Int) -> List<Int> {
  needed = sides(@plan.parcels[parcel].shape)
  doors = @plan.sites[site].compartments.map(shape => sides(shape))
  numbers(doors.size)
    .filter(door => [0, 1, 2].all(i => needed[i] <= doors[door][i]))
    .sorted_by(door => doors[door][0] * doors[door][1] * doors[door][2])
}

fn sides(shape: Shape) -> List<Int> {
  [Int(shape.width), Int(shape.height), Int(shape.depth)].sorted()
}

fn numbers(count: Int) -> List<Int> { List.filled_by(count, i => i) }
