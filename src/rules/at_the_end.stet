// What follows once the agenda has nothing left before the plan's end.

part of simulation

spec fn Simulation.is_over(self) -> Bool {
  @is_at_rest() and every event: Event {
    if @agenda.has(event) { event.at >= @network.plan.ends_at }
  }
}

spec fn Simulation.accounts_for(self, parcel: Int) -> Bool {
  @statuses.get(parcel) is some(status)
    and is_accounted_for(@network.plan, parcel, status, @chains.overflows, @failed_deliveries)
}

// A parcel that isn't in a door is waiting for some event, and all that are left come too late.
proof fn none_is_forgotten(simulation: Simulation, number: Int) {
  require simulation.is_over() and 0 <= number < simulation.statuses.size
  claim simulation.accounts_for(number)

  plan = simulation.network.plan
  parcel = plan.parcels[number]
  if simulation.statuses[number] is :on_the_road {
    prove simulation.times_carried(number) == 1
    prove every key, parcels in simulation.cargo {
      if parcels.count_of(number) > 0 { may_be_in_a_van(plan, number) }
    } by {
      prove simulation.agenda.has(Event {
        at: plan.rounds[key.0].stops[key.1].at,
        action: :stop(key.0, key.1),
      })
    }

    prove every overflow, trip in simulation.detours {
      if trip.parcel == number { is_on_a_side_trip(plan, simulation.chains.overflows, number) }
    } by {
      prove simulation.agenda.has(Event {
        at: simulation.chains.overflows[overflow].at + plan.policy.detour,
        action: :arrive(overflow),
      })
    }
  }

  if simulation.statuses[number] is :pending {
    if parcel.kind is :customer_return {
      prove simulation.agenda.has(Event { at: parcel.ready_at, action: :drop_off(number) })
    } else {
      // Every round that leaves before the end has been loaded, and took all that it could.
      prove every i, round in plan.rounds {
        every position, _ in round.stops {
          if round.leaves_at < plan.ends_at { simulation.left_nothing_behind(i, position) }
        }
      }
    }
  }
}

// Every customer and courier who was due before the end has been.
proof fn none_is_left_waiting(simulation: Simulation, number: Int) {
  require simulation.is_over() and 0 <= number < simulation.network.stays.size
  claim ends_promptly(simulation.network.plan, simulation.network.stays[number])

  plan = simulation.network.plan

  // A visit that would end the stay is on the agenda, and so comes too late.
  prove simulation.customer_is_coming(number)
  prove every i, round in plan.rounds {
    every position, stop in round.stops {
      if stop.at < plan.ends_at { simulation.was_made(i, position) }
    }
  } by {
    prove not simulation.agenda.has(Event { at: stop.at, action: :stop(i, position) })
  }
}
