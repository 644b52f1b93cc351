// Plays a plan out, one event at a time.

part rules/invariants, rules/at_the_end

import ./agenda { Action, Agenda, Event }
import ./chains { Cause, Chains, Overflow }
import ./culprits { Culprits }
import ./depot { Depot, Slot }
import ./network { Network, Refusal }
import ./occupancy
import ./plan { Plan }
import ./redirects
import ./report { FailedDelivery, Reminder, Report, Status }
import ./rules/blame { could_take_turns }
import ./rules/endings {
  customer_comes, ends_promptly, ends_properly, habit_for, has_ended_by, is_in_period,
}
import ./rules/links {
  brings, could_have_brought, failures_match_overflows, has_real_cause, is_sent_properly, led_to,
  name_rounds_and_attempts,
}
import ./rules/parcels {
  failure_count, is_accounted_for, is_on_a_side_trip, leaves_too_soon, may_be_in_a_van,
  statuses_match_stays, was_turned_away,
}

type Simulation {
  network: Network,
  agenda: Agenda,
  depot: Depot,
  chains: Chains,
  culprits: Culprits,
  // The parcels in the vans, by their round and the position of their stop in it.
  cargo: Map<(Int, Int), List<Int>>,
  // The redirected parcels that are on their way, by the overflow that sent each.
  detours: Map<Int, Trip>,
  // For each parcel.
  statuses: List<Status>,
  failure_counts: List<Int>,
  reminders: List<Reminder>,
  failed_deliveries: List<FailedDelivery>,
  // The parcels that have been taken out of a van, and are about to be offered to a site.
  in_hand: ProofOnly<List<Int>>,
  // While a round is leaving, how many of its stops have been loaded.
  stops_loaded: ProofOnly<Int>,
}
  claim @network.plan.is_valid()
  claim @statuses.size == @network.plan.parcels.size
  claim @failure_counts.size == @statuses.size
  claim @depot.site_count() == @network.plan.sites.size
  // The agenda has only events that belong there, and has each one that something is waiting for.
  claim (@agenda.current is none and @in_hand.is_empty()) or @network.now < @network.plan.ends_at
  claim every event: Event {
    if @agenda.has(event) { event.at >= @network.now and @expects(event) }
  }
  claim every event: Event {
    if @is_needed_once(event) is some(is_needed) { @agenda.count(event) == Int(is_needed) }
  }
  claim every event: Event {
    if event.action is :load(_) { @agenda.count(event) <= 1 }
  }
  // Within one moment, a site's doors are emptied before they're filled.
  claim every site: Int {
    if @network.offered.has(site) { @is_settled(site) }
  }
  // Each parcel is in just the place that its status says.
  claim statuses_match_stays(@statuses, @network.stays)
  claim every parcel: Int {
    @depot.slots.has(parcel) == @is_delivery_with(parcel, :pending)
  }
  claim every parcel: Int {
    @times_carried(parcel) == Int(@is_delivery_with(parcel, :on_the_road))
  }
  claim every parcel, _ in @statuses { @has_reason_for_status(parcel) }
  // A round takes every parcel that it can, and no other.
  claim every parcel, slot in @depot.slots { @is_right_slot(parcel, slot) }
  claim every round: Int {
    every position: Int {
      if @is_loaded(round, position) {
        @has_left_on_time(round) and @left_nothing_behind(round, position)
      }
    }
  }
  claim every key, parcels in @cargo {
    @is_loaded(key.0, key.1) and every parcel in parcels { @is_cargo_for(key.0, key.1, parcel) }
  }
  // A stay ends when its customer or a courier comes for it, and not otherwise.
  claim every stay in @network.stays { ends_properly(@network.plan, stay) }
  claim every stay, _ in @network.stays { @customer_is_coming(stay) }
  claim every round: Int {
    every position: Int {
      if @is_loaded(round, position) and not @cargo.has((round, position)) {
        @was_made(round, position)
      }
    }
  }
  // Each overflow really happened, for the reason that it gives.
  claim every shortage in @chains.shortages { shortage.at <= @network.now }
  claim every overflow in @chains.overflows { @network.refusals.has(overflow.refusal()) }
  claim every overflow in @chains.overflows {
    has_real_cause(@network.plan, @network.stays, @chains.overflows, overflow)
  }
  // A redirected parcel or a door is only blamed for one parcel at a time.
  claim could_take_turns(@network.plan, @chains.overflows)
  claim @culprits.overflows == @chains.overflows
  claim @culprits.remembers_blame(@network.plan, @network.now)
  // A parcel only leaves its chosen site by an overflow, for a site that its customer allows.
  claim every overflow in @chains.overflows { is_sent_properly(@network.plan, overflow) }
  claim every _, trip in @detours { @network.plan.allows(trip.parcel, trip.site) }
  claim every overflow, trip in @detours { trip.sent_by == overflow and @is_real(trip) }
  claim every number, stay in @network.stays {
    @culprits.guests.has(number) or @network.plan.parcels.get(stay.parcel)?.site == stay.site
  }
  claim every stay, overflow in @culprits.guests { @is_guest_of(stay, overflow) }
  // Every failed delivery is recorded and counted once.
  claim failures_match_overflows(@network.plan, @chains.overflows, @failed_deliveries)
  claim name_rounds_and_attempts(@network.plan, @failed_deliveries)
  claim every parcel, count in @failure_counts {
    count == failure_count(@failed_deliveries, parcel)
  }

// A parcel on its way to a site. No door is kept for it there.
type Trip {
  parcel: Int,
  round: Int,
  site: Int,
  // The overflow that redirected it to this site.
  sent_by: Int? = none,
  // The sites that have turned it away since it left the depot.
  tried: List<Int> = [],
}

// This is inline so that `simulate` can take its claims from those of a Simulation.
pub inline fn run(plan: Plan) -> Report {
  proved require plan.is_valid()

  simulation = play(plan)
  Report {
    statuses: simulation.statuses,
    occupancy: occupancy.readings(simulation.network),
    stays: simulation.network.stays,
    reminders: simulation.reminders,
    overflows: simulation.chains.overflows,
    shortages: simulation.chains.shortages,
    failed_deliveries: simulation.failed_deliveries,
  }
}

fn play(plan: Plan) -> Simulation {
  proved require plan.is_valid()
  claim identical(result.network.plan, plan) and result.is_over()
  claim every parcel, _ in result.statuses { result.accounts_for(parcel) }
  claim every stay in result.network.stays { ends_promptly(plan, stay) }

  var simulation = Simulation.new(plan)
  while simulation.begin_next() is some(action) { simulation.perform(action) }

  prove every parcel, _ in simulation.statuses { simulation.accounts_for(parcel) } by {
    none_is_forgotten(simulation, parcel)
  }

  prove every number, stay in simulation.network.stays { ends_promptly(plan, stay) } by {
    none_is_left_waiting(simulation, number)
  }

  simulation
}

fn Simulation.new(plan: Plan) -> Simulation {
  proved require plan.is_valid()
  claim result.agenda.current is none and result.is_at_rest()

  agenda = first_events(plan)
  Simulation {
    network: Network.new(plan, agenda.next_time() else plan.ends_at),
    agenda,
    depot: Depot.new(plan),
    chains: Chains.new(),
    culprits: Culprits.new(),
    cargo: Map(),
    detours: Map(),
    statuses: List.filled(plan.parcels.size, Status.pending),
    failure_counts: List.filled(plan.parcels.size, 0),
    reminders: [],
    failed_deliveries: [],
    in_hand: proof_only([]),
    stops_loaded: proof_only(0),
  }
}

fn first_events(plan: Plan) -> Agenda {
  claim result.current is none
  claim every event: Event {
    result.count(event) == Int(is_departure(plan, event) or is_drop_off(plan, event))
  }

  var agenda = Agenda.new()
  for number, round in plan.rounds {
    invariant every event: Event {
      agenda.count(event)
        == Int(is_departure(plan, event) and event.action is :load(i) and i < number)
    }

    agenda.add(round.leaves_at, :load(number))
  }

  for number, parcel in plan.parcels {
    invariant every event: Event {
      agenda.count(event) == Int(
        is_departure(plan, event)
          or (is_drop_off(plan, event) and event.action is :drop_off(i) and i < number)
      )
    }

    if parcel.kind is :customer_return { agenda.add(parcel.ready_at, :drop_off(number)) }
  }

  agenda
}

// Moves the clock on to the next event, unless the plan ends first.
fn Simulation.begin_next(edit self) -> Action? {
  proved require @agenda.current is none and @is_at_rest()
  claim if result is some(action) { @is_first(action) } else { @is_over() }

  event = try @agenda.next_before(@network.plan.ends_at)
  @network.advance_to(event.at)
  event.action
}

fn Simulation.perform(edit self, action: Action) {
  proved require @is_first(action) and @is_at_rest()
  claim @agenda.current is none and @is_at_rest()

  match action {
    :collect(stay) => @collect(stay)
    :remind(stay, position) => @remind(stay, position)
    :load(round) => @load(round)
    :stop(round, position) => @stop(round, position)
    :arrive(overflow) => @arrive(overflow)
    :drop_off(parcel) => @drop_off(parcel)
  }
}

fn Simulation.collect(edit self, stay: Int) {
  proved require @is_doing(:collect(stay))
  claim @agenda.current is none

  if @network.collect(stay) { @statuses[@network.stays[stay].parcel] = :collected }
  @agenda.finish()
}

fn Simulation.remind(edit self, stay: Int, position: Int) {
  proved require @is_doing(:remind(stay, position))
  claim @agenda.current is none

  @agenda.finish()
  now = @network.now
  if not @network.stays[stay].awaits_customer(now) { return }

  parcel = @network.stays[stay].parcel
  @reminders.push(Reminder { parcel, at: now })
  habit = @network.plan.habit(parcel, @network.stays[stay].site)
  if habit.after_reminders.get(position) is some(wait) { @agenda.add(now + wait, :collect(stay)) }
}

fn Simulation.load(edit self, round: Int) {
  proved require @is_doing(:load(round)) and @stops_loaded == 0
  claim @agenda.current is none and @stops_loaded == 0

  for position in 0..@network.plan.rounds[round].stops.size {
    invariant @is_doing(:load(round)) and @stops_loaded == position

    @load_for_stop(round, position)
  }

  @stops_loaded = proof_only(0)
  @agenda.finish()
}

fn Simulation.load_for_stop(edit self, round: Int, position: Int) {
  proved require @is_doing(:load(round)) and has_stop(@network.plan, round, position)
  proved require @stops_loaded == position
  claim @is_doing(:load(round)) and @stops_loaded == position + 1

  // The stop hasn't been loaded before, so no cargo is overwritten.
  prove not @cargo.has((round, position))

  plan = @network.plan
  stop = plan.rounds[round].stops[position]
  var parcels = @depot.hand_over(stop.site, @network.now)

  // The parcel that has waited longest gets the first choice of doors.
  parcels.sort_by(parcel => (plan.parcels[parcel].ready_at, parcel))
  prove every parcel in parcels { (old @depot).has_ready(parcel, stop.site, @network.now) }
  prove every parcel in parcels { (old self).is_cargo_for(round, position, parcel) }
  set_all(edit @statuses, parcels, :on_the_road)
  @cargo[(round, position)] = parcels
  @agenda.add(stop.at, :stop(round, position))
  @stops_loaded = proof_only(position + 1)

  // These steps only keep the proof quick.
  prove every key: (Int, Int) {
    @cargo.has(key) == ((old @cargo).has(key) or key == (round, position))
  }

  prove every parcel, status in old @statuses {
    @statuses[parcel] == status or @network.plan.parcels[parcel].kind is :delivery
  }
}

fn set_all(edit statuses: List<Status>, parcels: [Int], status: Status) {
  claim statuses.size == (old statuses).size
  claim every parcel, before in old statuses {
    statuses[parcel] == if parcels.has(parcel) { status } else { before }
  }

  for parcel in parcels { statuses[parcel] = status }
}

fn Simulation.stop(edit self, round: Int, position: Int) {
  proved require @is_first(:stop(round, position)) and @in_hand.is_empty()
  claim @agenda.current is none and @in_hand.is_empty()

  site = @network.plan.rounds[round].stops[position].site
  @culprits.begin_stop(site, @network.now)
  @clear(site)
  parcels = @unload(round, position)
  @deliver_all(parcels, round, site)
  @culprits.end_stop()
}

fn Simulation.unload(edit self, round: Int, position: Int) -> List<Int> {
  proved require @is_doing(:stop(round, position)) and @in_hand.is_empty()
  proved require has_stop(@network.plan, round, position)
  proved require @network.is_cleared(@network.plan.rounds[round].stops[position].site)
  claim @agenda.current is none and @in_hand == result
  claim every parcel in result { @is_cargo_for(round, position, parcel) }
  claim every event: Event {
    if @agenda.has(event) { (old @agenda).has(event) }
  }

  parcels = @cargo.swap_remove((round, position)) else panic("a stop is loaded before it's made")
  @in_hand = proof_only(parcels)
  @agenda.finish()
  parcels
}

fn Simulation.deliver_all(edit self, parcels: [Int], round: Int, site: Int) {
  proved require @agenda.current is none and @in_hand == parcels and @is_settled(site)
  proved require every parcel in parcels {
    could_have_brought(@network.plan, round, parcel, @network.now)
      and @network.plan.parcels[parcel].site == site
  }

  claim @agenda.current is none and @in_hand.is_empty()

  for done, parcel in parcels {
    invariant @agenda.current is none and @in_hand == parcels[done..] and @is_settled(site)

    @deliver(Trip { parcel, round, site })
  }
}

fn Simulation.clear(edit self, site: Int) {
  proved require @is_stopping_at(site)
  claim @network.is_cleared(site)

  removed = @network.clear(site)
  set_all(edit @statuses, removed.map(stay => @network.stays[stay].parcel), :removed)

  // Only the parcels that were removed have a new status.
  prove every i, stay in @network.stays {
    @statuses[stay.parcel]
      == if removed.has(i) { Status.removed } else { (old @statuses)[stay.parcel] }
  }

  prove every parcel, status in old @statuses {
    (@statuses[parcel] is :pending) == (status is :pending)
  }
}

fn Simulation.arrive(edit self, overflow: Int) {
  proved require @is_first(:arrive(overflow)) and @in_hand.is_empty()
  claim @agenda.current is none and @in_hand.is_empty()

  trip = @detours.swap_remove(overflow) else panic("a detour begins before it arrives")
  @in_hand = proof_only([trip.parcel])
  @agenda.finish()
  @deliver(trip)
}

fn Simulation.deliver(edit self, trip: Trip) {
  proved require @is_arriving(trip) and @is_settled(trip.site)
  proved require @network.plan.allows(trip.parcel, trip.site)
  proved require @in_hand.first() == trip.parcel and @agenda.current is none
  claim @in_hand == (old @in_hand)[1..] and @agenda.current is none
  claim @network.offered.has(trip.site)

  // These steps only keep the proof quick.
  prove trip.sent_by is not none or @network.plan.parcels.get(trip.parcel)?.site == trip.site
  prove @times_carried(trip.parcel) > 0
  prove @statuses[trip.parcel] is :on_the_road
  prove every stay in @network.stays { stay.parcel != trip.parcel }

  stay = @network.place(trip.parcel, trip.site) else return @redirect(trip)
  @in_hand = proof_only(@in_hand[1..])
  @statuses[trip.parcel] = :in_locker
  if trip.sent_by is some(overflow) { @culprits.note_redirected_stay(stay, overflow) }

  // The earlier stays are as they were. Saying so keeps the proof quick.
  prove every number in 0..stay {
    @network.stays[number] == (old @network.stays)[number]
      and @culprits.guests.get(number) == (old @culprits.guests).get(number)
  }

  plan = @network.plan
  wait = plan.habit(trip.parcel, trip.site).collects_after
  @agenda.add(@network.now + wait, :collect(stay))
  add_reminders(edit @agenda, stay, @network.now, plan.policy.reminders)
}

fn add_reminders(edit agenda: Agenda, stay: Int, placed_at: Moment, delays: [Duration]) {
  claim agenda.current == old agenda.current
  claim every event: Event {
    agenda.count(event)
      == (old agenda).count(event) + Int(is_reminder(event, stay, placed_at, delays))
  }

  for position, delay in delays { agenda.add(placed_at + delay, :remind(stay, position)) }
}

fn Simulation.redirect(edit self, trip: Trip) {
  proved require @was_just_refused(trip) and @agenda.current is none
  claim @in_hand == (old @in_hand)[1..] and @agenda.current is none
  claim @chains.overflows.get((old @chains.overflows).size) is some(overflow)
    and (old self).goes_next_to(trip, overflow.sent_to)

  Trip { parcel, round, site, sent_by, .. } = trip
  tried = trip.tried + [site]
  next = redirects.next_site(@network, parcel, tried) else return @fail_delivery(trip)
  overflow = record_overflow(edit @chains, edit @culprits, @network, parcel, site, sent_by, next)
  @in_hand = proof_only(@in_hand[1..])
  @detours[overflow] = Trip { parcel, round, site: next, sent_by: overflow, tried }
  @agenda.add(@network.now + @network.plan.policy.detour, :arrive(overflow))
}

fn Simulation.fail_delivery(edit self, trip: Trip) {
  proved require @was_just_refused(trip) and @goes_next_to(trip, none)
  claim @in_hand == (old @in_hand)[1..]

  Trip { parcel, round, site, sent_by, .. } = trip

  // This step only keeps the proof quick.
  prove @network.plan.parcels[parcel].ready_at <= @network.plan.rounds[round].back_at

  overflow = record_overflow(edit @chains, edit @culprits, @network, parcel, site, sent_by)
  plan = @network.plan
  @in_hand = proof_only(@in_hand[1..])
  @failure_counts[parcel] += 1
  attempt = @failure_counts[parcel]
  @failed_deliveries.push(FailedDelivery { parcel, round, at: @network.now, attempt, overflow })
  if attempt >= plan.policy.max_attempts {
    @statuses[parcel] = :undeliverable
  } else {
    @statuses[parcel] = :pending
    @depot.shelve(parcel, plan.parcels[parcel].site, plan.rounds[round].back_at)
  }
}

fn Simulation.drop_off(edit self, parcel: Int) {
  proved require @is_first(:drop_off(parcel))
  claim @agenda.current is none

  // These steps only keep the proof quick.
  prove is_drop_off(@network.plan, Event { at: @network.now, action: :drop_off(parcel) })
  prove @statuses[parcel] is :pending and @times_carried(parcel) == 0
  prove every stay in @network.stays { stay.parcel != parcel }

  site = @network.plan.parcels[parcel].site
  if @network.place(parcel, site) is none { return @refuse_return(parcel, site) }
  @statuses[parcel] = :in_locker
  @agenda.finish()
}

fn Simulation.refuse_return(edit self, parcel: Int, site: Int) {
  proved require @is_doing(:drop_off(parcel)) and @network.plan.parcels.get(parcel)?.site == site
  proved require @network.refusals.has(Refusal { parcel, site, at: @network.now })
  claim @agenda.current is none

  _ = record_overflow(edit @chains, edit @culprits, @network, parcel, site)
  @statuses[parcel] = :refused
  @agenda.finish()
}

// Records that a site has just turned a parcel away, and returns the overflow's number. `sent_by`
// is the overflow that redirected the parcel to this site, if one did.
fn record_overflow(
  edit chains: Chains,
  edit culprits: Culprits,
  network: Network,
  parcel: Int,
  site: Int,
  sent_by: Int? = none,
  sent_to: Int? = none,
) -> Int {
  proved require 0 <= parcel < network.plan.parcels.size and 0 <= site < network.plan.sites.size
  proved require if sent_by is some(earlier) { 0 <= earlier < chains.overflows.size }
  proved require every shortage in chains.shortages { shortage.at <= network.now }
  proved require network.plan.is_valid() and network.now < network.plan.ends_at
  proved require sent_by is not none or site == network.plan.parcels[parcel].site
  proved require culprits.overflows == chains.overflows
  proved require culprits.remembers_blame(network.plan, network.now)
  proved require could_take_turns(network.plan, chains.overflows)
  claim culprits.overflows == chains.overflows
  claim culprits.remembers_blame(network.plan, network.now)
  claim could_take_turns(network.plan, chains.overflows)
  claim result == (old chains.overflows).size and chains.overflows.size == result + 1
  claim chains.overflows[..result] == old chains.overflows
  claim chains.overflows[result]
    == Overflow { ..chains.overflows[result], parcel, site, at: network.now, sent_to }
  claim if sent_by is some(earlier) {
    chains.overflows[result].cause == :continued(earlier)
  } else {
    (old culprits).is_right_blame(network, parcel, site, chains.overflows[result].cause)
  }

  cause = if sent_by is some(earlier) {
    Cause.continued(earlier)
  } else {
    culprits.find_cause(network, parcel, site)
  }

  number = chains.record(parcel, site, network.now, cause, sent_to)
  culprits.remember(network.plan, number, chains.overflows[number])
  number
}
