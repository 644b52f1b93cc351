// How overflows are tied to each other, to stays and to failed deliveries. These terms are only for
// claims.

import ../chains { Overflow }
import ../network { Stay, fits, holds_its_door }
import ../plan { Kind, Plan }
import ../report { FailedDelivery }
import ./closures { is_open_to }
import ./endings { has_ended_by }
import ./parcels { failure_count }

// Says whether the cause that an overflow names is borne out by the rest of the report.
pub spec fn has_real_cause(
  plan: Plan,
  stays: [Stay],
  overflows: [Overflow],
  overflow: Overflow,
) -> Bool {
  is_at_chosen_site = plan.parcels.get(overflow.parcel)?.site == overflow.site
  match overflow.cause {
    :full => is_at_chosen_site and has_door_for(plan, overflow.parcel, overflow.site)
    :too_large => is_at_chosen_site and not has_door_for(plan, overflow.parcel, overflow.site)
    :closed(door) => is_at_chosen_site and was_shut_out_of(plan, stays, overflow, door)
    :continued(number) => overflows.get(number) is some(earlier)
      and brings(plan, earlier, overflow.parcel, overflow.site, overflow.at)
    :displaced(number) => is_at_chosen_site
      and overflows.get(number) is some(earlier)
      and any stay in stays {
        led_to(plan, earlier, stay) and keeps_out(plan, stay, overflow)
      }
  }
}

// Says whether a door fitted the overflow's parcel, and was empty, but was closed or barred to it.
spec fn was_shut_out_of(plan: Plan, stays: [Stay], overflow: Overflow, door: Int) -> Bool {
  fits(plan, overflow.parcel, overflow.site, door)
    and not is_open_to(plan, overflow.parcel, overflow.site, door, overflow.at)
    and every stay in stays {
      if stay.site == overflow.site and stay.door == door and stay.placed_at < overflow.at {
        has_ended_by(stay, overflow.at)
      }
    }
}

pub spec fn has_door_for(plan: Plan, parcel: Int, site: Int) -> Bool {
  any door: Int { fits(plan, parcel, site, door) }
}

// Says whether an overflow sent this parcel on a side trip that gets to this site at this time.
pub spec fn brings(plan: Plan, overflow: Overflow, parcel: Int, site: Int, time: Moment) -> Bool {
  overflow.parcel == parcel
    and overflow.sent_to == site
    and time == overflow.at + plan.policy.detour
}

pub spec fn led_to(plan: Plan, overflow: Overflow, stay: Stay) -> Bool {
  brings(plan, overflow, stay.parcel, stay.site, stay.placed_at)
}

// Says whether a stay had a door that the overflow's parcel could have had, there and then.
spec fn keeps_out(plan: Plan, stay: Stay, overflow: Overflow) -> Bool {
  stay.site == overflow.site
    and holds_its_door(stay, overflow.at)
    and fits(plan, overflow.parcel, stay.site, stay.door)
    and is_open_to(plan, overflow.parcel, stay.site, stay.door, overflow.at)
}

// A parcel is only left away from the site that was chosen if an overflow sent it there.
pub spec fn is_explained(plan: Plan, overflows: [Overflow], stay: Stay) -> Bool {
  plan.parcels.get(stay.parcel)?.site == stay.site
    or any overflow in overflows { led_to(plan, overflow, stay) }
}

// Only a delivery is redirected, and only to another site that its customer allows.
pub spec fn is_sent_properly(plan: Plan, overflow: Overflow) -> Bool {
  if overflow.sent_to is some(site) {
    plan.parcels.get(overflow.parcel)?.kind == Kind.delivery
      and site != overflow.site
      and plan.allows(overflow.parcel, site)
  }
}

// Each delivery that was turned away and sent nowhere has one failure, and there are no others.
pub spec fn failures_match_overflows(
  plan: Plan,
  overflows: [Overflow],
  failures: [FailedDelivery],
) -> Bool {
  (every failure in failures {
    overflows.get(failure.overflow) is some(overflow)
      and is_dead_end(plan, overflow)
      and overflow.parcel == failure.parcel
      and overflow.at == failure.at
  })
    and (every later, failure in failures {
      every earlier in 0..later { failures[earlier].overflow < failure.overflow }
    })
    and every number, overflow in overflows {
      if is_dead_end(plan, overflow) {
        any failure in failures { failure.overflow == number }
      }
    }
}

spec fn is_dead_end(plan: Plan, overflow: Overflow) -> Bool {
  overflow.sent_to is none and plan.parcels.get(overflow.parcel)?.kind == Kind.delivery
}

// A failure names a round that could have had its parcel, and counts that parcel's failures so far.
pub spec fn name_rounds_and_attempts(plan: Plan, failures: [FailedDelivery]) -> Bool {
  every number, failure in failures {
    could_have_brought(plan, failure.round, failure.parcel, failure.at)
      and failure.attempt == failure_count(failures[..number], failure.parcel) + 1
      and failure.attempt <= plan.policy.max_attempts
  }
}

// Says whether a round left once a parcel was ready, and had been to its site by this time.
pub spec fn could_have_brought(
  plan: Plan,
  round_number: Int,
  parcel_number: Int,
  time: Moment,
) -> Bool {
  round = plan.rounds.get(round_number) else return false
  parcel = plan.parcels.get(parcel_number) else return false
  parcel.ready_at <= round.leaves_at
    and any stop in round.stops { stop.site == parcel.site and stop.at <= time }
}
