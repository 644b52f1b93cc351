// The terms of the claims that hold throughout a simulation. The claims on a report follow from
// them.

part of simulation

// Says whether an event belongs on the agenda.
spec fn Simulation.expects(self, event: Event) -> Bool {
  plan = @network.plan
  stays = @network.stays
  match event.action {
    :collect(stay) => 0 <= stay < stays.size and customer_comes(plan, stays[stay], event.at)
    :remind(stay, position) => 0 <= stay < stays.size
      and 0 <= position < plan.policy.reminders.size
      and event.at == stays[stay].placed_at + plan.policy.reminders[position]
    :load(_) => is_departure(plan, event)
    :stop(round, position) =>
      has_stop(plan, round, position) and event.at == plan.rounds[round].stops[position].at
    :arrive(_) => true
    :drop_off(_) => is_drop_off(plan, event)
  }
}

spec fn is_departure(plan: Plan, event: Event) -> Bool {
  event.action is :load(round)
    and 0 <= round < plan.rounds.size
    and event.at == plan.rounds[round].leaves_at
}

spec fn is_drop_off(plan: Plan, event: Event) -> Bool {
  event.action is :drop_off(parcel)
    and 0 <= parcel < plan.parcels.size
    and plan.parcels[parcel].kind is :customer_return
    and event.at == plan.parcels[parcel].ready_at
}

spec fn has_stop(plan: Plan, round: Int, position: Int) -> Bool {
  0 <= round < plan.rounds.size and 0 <= position < plan.rounds[round].stops.size
}

// Says whether this is the event that's being played out.
spec fn Simulation.is_doing(self, action: Action) -> Bool {
  @agenda.current == Event { at: @network.now, action }
}

spec fn Simulation.is_delivery_with(self, parcel: Int, status: Status) -> Bool {
  0 <= parcel < @statuses.size
    and parcel < @network.plan.parcels.size
    and @network.plan.parcels[parcel].kind is :delivery
    and @statuses[parcel] == status
}

// How many times a parcel is in a van, on a side trip or in a courier's hands.
spec fn Simulation.times_carried(self, parcel: Int) -> Int {
  @cargo.values().sum(parcels => parcels.count_of(parcel))
    + @detours.values().count(trip => trip.parcel == parcel)
    + @in_hand.count_of(parcel)
}
