// The terms of the claims that hold throughout a simulation.

part of simulation

// Says whether every parcel has been put somewhere, as it has between events.
spec fn Simulation.is_at_rest(self) -> Bool { @in_hand.is_empty() and @stops_loaded == 0 }

// Says whether this is the event that's being played out.
spec fn Simulation.is_doing(self, action: Action) -> Bool {
  @agenda.current == Event { at: @network.now, action }
}

// Says whether this is the event that's being played out, and none should have come before it.
spec fn Simulation.is_first(self, action: Action) -> Bool {
  @is_doing(action) and @agenda.has_nothing_before(Event { at: @network.now, action })
}

spec fn Simulation.is_stopping_at(self, site: Int) -> Bool {
  @agenda.current is some(event)
    and event.at == @network.now
    and event.action is :stop(round, position)
    and has_stop(@network.plan, round, position)
    and @network.plan.rounds[round].stops[position].site == site
}

// Says whether an event belongs on the agenda.
spec fn Simulation.expects(self, event: Event) -> Bool {
  plan = @network.plan
  stays = @network.stays
  match event.action {
    :collect(stay) => 0 <= stay < stays.size and customer_comes(plan, stays[stay], event.at)
    :remind(stay, position) => 0 <= stay < stays.size
      and 0 <= position < plan.policy.reminders.size
      and event.at == stays[stay].placed_at + plan.policy.reminders[position]
    :load(_) => is_departure(plan, event)
    :stop(round, position) =>
      has_stop(plan, round, position) and event.at == plan.rounds[round].stops[position].at
    :arrive(number) => @chains.overflows.get(number) is some(overflow)
      and event.at == overflow.at + plan.policy.detour
    :drop_off(_) => is_drop_off(plan, event)
  }
}

spec fn is_departure(plan: Plan, event: Event) -> Bool {
  event.action is :load(round)
    and 0 <= round < plan.rounds.size
    and event.at == plan.rounds[round].leaves_at
}

spec fn is_drop_off(plan: Plan, event: Event) -> Bool {
  event.action is :drop_off(parcel)
    and 0 <= parcel < plan.parcels.size
    and plan.parcels[parcel].kind is :customer_return
    and event.at == plan.parcels[parcel].ready_at
}

spec fn is_reminder(event: Event, stay: Int, placed_at: Moment, delays: [Duration]) -> Bool {
  event.action is :remind(number, position)
    and number == stay
    and 0 <= position < delays.size
    and event.at == placed_at + delays[position]
}

spec fn has_stop(plan: Plan, round: Int, position: Int) -> Bool {
  0 <= round < plan.rounds.size and 0 <= position < plan.rounds[round].stops.size
}

// For the events that move a parcel on, says whether a parcel is waiting for this one.
spec fn Simulation.is_needed_once(self, event: Event) -> Bool? {
  plan = @network.plan
  match event.action {
    :stop(round, position) => @cargo.has((round, position)) and @expects(event)
    :arrive(overflow) => @detours.has(overflow) and @expects(event)
    :drop_off(parcel) => is_drop_off(plan, event) and @statuses.get(parcel) == Status.pending
    :collect(_) | :remind(_, _) | :load(_) => none
  }
}

// Says whether nothing that's still to come at this moment will free a door that was taken before
// it.
spec fn Simulation.is_settled(self, site: Int) -> Bool {
  every action: Action {
    if @agenda.has(Event { at: @network.now, action }) {
      match action {
        :collect(stay) | :remind(stay, _) => @network.stays.get(stay)?.placed_at == @network.now
        :load(_) | :stop(_, _) => @network.is_cleared(site)
        :arrive(_) | :drop_off(_) => true
      }
    }
  }
}

spec fn Simulation.is_delivery_with(self, parcel: Int, status: Status) -> Bool {
  0 <= parcel < @statuses.size
    and parcel < @network.plan.parcels.size
    and @network.plan.parcels[parcel].kind is :delivery
    and @statuses[parcel] == status
}

// How many times a parcel is in a van, on a side trip or in a courier's hands.
spec fn Simulation.times_carried(self, parcel: Int) -> Int {
  @cargo.values().sum(parcels => parcels.count_of(parcel))
    + @detours.values().count(trip => trip.parcel == parcel)
    + @in_hand.count_of(parcel)
}

spec fn Simulation.has_reason_for_status(self, number: Int) -> Bool {
  parcel = @network.plan.parcels.get(number) else return false
  status = @statuses.get(number) else return false
  failures = @failure_counts.get(number) else return false
  match status {
    :undeliverable => parcel.kind is :delivery and failures == @network.plan.policy.max_attempts
    :refused => parcel.kind is :customer_return
      and was_turned_away(@chains.overflows, number, parcel.ready_at)
    :on_the_road => parcel.kind is :delivery and failures < @network.plan.policy.max_attempts
    else => failures < @network.plan.policy.max_attempts
  }
}

// A parcel is shelved for its chosen site, from when it's ready or a failed round is back.
spec fn Simulation.is_right_slot(self, number: Int, slot: Slot) -> Bool {
  plan = @network.plan
  parcel = plan.parcels.get(number) else return false
  slot.site == parcel.site
    and slot.since >= parcel.ready_at
    and (slot.since == parcel.ready_at or any failure in @failed_deliveries {
      failure.parcel == number
        and plan.rounds.get(failure.round) is some(round)
        and round.back_at == slot.since
    })
}

// Says whether a round has taken on its parcels for a stop, whether or not it has made it yet.
spec fn Simulation.is_loaded(self, round: Int, position: Int) -> Bool {
  has_stop(@network.plan, round, position)
    and (not @agenda.has(Event { at: @network.plan.rounds[round].leaves_at, action: :load(round) })
      or (@is_doing(:load(round)) and position < @stops_loaded))
}

spec fn Simulation.has_left_on_time(self, number: Int) -> Bool {
  @network.plan.rounds.get(number) is some(round)
    and round.leaves_at <= @network.now
    and round.leaves_at < @network.plan.ends_at
}

spec fn Simulation.left_nothing_behind(self, round: Int, position: Int) -> Bool {
  plan = @network.plan
  has_stop(plan, round, position) and every parcel, slot in @depot.slots {
    if slot.site == plan.rounds[round].stops[position].site {
      leaves_too_soon(plan, @failed_deliveries, plan.rounds[round], parcel)
    }
  }
}

spec fn Simulation.is_cargo_for(self, round: Int, position: Int, number: Int) -> Bool {
  plan = @network.plan
  has_stop(plan, round, position)
    and plan.parcels.get(number) is some(parcel)
    and parcel.site == plan.rounds[round].stops[position].site
    and parcel.ready_at <= plan.rounds[round].leaves_at
}

// Each visit that would get the customer their parcel is on the agenda, or its reminder is.
spec fn Simulation.customer_is_coming(self, number: Int) -> Bool {
  stay = @network.stays.get(number) else return false
  habit = habit_for(@network.plan, stay) else return false
  reminders = @network.plan.policy.reminders
  @has_visit(number, stay.placed_at + habit.collects_after)
    and every position, wait in habit.after_reminders {
      if position < reminders.size {
        at = stay.placed_at + reminders[position]
        @has_visit(number, at + wait)
          or @agenda.has(Event { at, action: :remind(number, position) })
      }
    }
}

spec fn Simulation.has_visit(self, number: Int, at: Moment) -> Bool {
  stay = @network.stays.get(number) else return false
  not is_in_period(stay, at)
    or has_ended_by(stay, at)
    or @agenda.has(Event { at, action: :collect(number) })
}

// Says whether a stop is in the past, and took all that was due.
spec fn Simulation.was_made(self, round: Int, position: Int) -> Bool {
  if not has_stop(@network.plan, round, position) { return false }
  stop = @network.plan.rounds[round].stops[position]
  stop.at <= @network.now and every stay in @network.stays {
    if stay.site == stop.site and stay.placed_at < stop.at and not is_in_period(stay, stop.at) {
      has_ended_by(stay, stop.at)
    }
  }
}

// Says whether a trip agrees with the plan, and with the overflow that it names.
spec fn Simulation.is_real(self, trip: Trip) -> Bool {
  parcel = @network.plan.parcels.get(trip.parcel) else return false
  could_have_brought(@network.plan, trip.round, trip.parcel, @network.now)
    and if trip.sent_by is some(number) {
      @chains.overflows.get(number) is some(overflow)
        and overflow.parcel == trip.parcel
        and overflow.sent_to == trip.site
    } else {
      trip.site == parcel.site
    }
}

spec fn Simulation.is_arriving(self, trip: Trip) -> Bool {
  @is_real(trip)
    and if trip.sent_by is some(number) {
      brings(@network.plan, @chains.overflows[number], trip.parcel, trip.site, @network.now)
    }
}

spec fn Simulation.was_just_refused(self, trip: Trip) -> Bool {
  @is_arriving(trip)
    and @in_hand.first() == trip.parcel
    and @network.refusals.has(Refusal { parcel: trip.parcel, site: trip.site, at: @network.now })
}

// Says whether this is where a parcel that's just been turned away should be sent.
spec fn Simulation.goes_next_to(self, trip: Trip, site: Int?) -> Bool {
  redirects.is_right_choice(@network, trip.parcel, trip.tried + [trip.site], site)
}

spec fn Simulation.is_guest_of(self, stay: Int, overflow: Int) -> Bool {
  0 <= stay < @network.stays.size
    and 0 <= overflow < @chains.overflows.size
    and led_to(@network.plan, @chains.overflows[overflow], @network.stays[stay])
}
