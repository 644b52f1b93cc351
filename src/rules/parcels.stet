// That no parcel is lost, or is in two places. These terms are only for claims.

import ../chains { Overflow }
import ../network { Stay }
import ../plan { Plan, Round }
import ../report { FailedDelivery, Status }
import ./endings { is_in_period }

// No parcel has two stays, and one has a stay exactly if its status says so.
pub spec fn statuses_match_stays(statuses: [Status], stays: [Stay]) -> Bool {
  (every stay in stays {
    0 <= stay.parcel < statuses.size and statuses[stay.parcel] == status_of(stay)
  })
    and (every later, stay in stays {
      every earlier in 0..later { stays[earlier].parcel != stay.parcel }
    })
    and every parcel, status in statuses {
      if status is :in_locker | :collected | :removed {
        any stay in stays { stay.parcel == parcel }
      }
    }
}

spec fn status_of(stay: Stay) -> Status {
  end = stay.ended_at else return :in_locker
  if is_in_period(stay, end) { :collected } else { :removed }
}

// A parcel that never got a door has a reason, so none was forgotten on the way.
pub spec fn is_accounted_for(
  plan: Plan,
  number: Int,
  status: Status,
  overflows: [Overflow],
  failures: [FailedDelivery],
) -> Bool {
  opaque

  parcel = plan.parcels.get(number) else return false
  count = failure_count(failures, number)
  match (parcel.kind, status) {
    (_, :in_locker | :collected | :removed) => true
    (:delivery, :pending) => count < plan.policy.max_attempts and every round in plan.rounds {
      if round.leaves_at < plan.ends_at and stops_at(round, parcel.site) {
        leaves_too_soon(plan, failures, round, number)
      }
    }
    (:delivery, :on_the_road) =>
      may_be_in_a_van(plan, number) or is_on_a_side_trip(plan, overflows, number)
    (:delivery, :undeliverable) => count == plan.policy.max_attempts
    (:customer_return, :pending) => parcel.ready_at >= plan.ends_at
    (:customer_return, :refused) => was_turned_away(overflows, number, parcel.ready_at)
    (:delivery, :refused) | (:customer_return, :on_the_road | :undeliverable) => false
  }
}

pub spec fn failure_count(failures: [FailedDelivery], parcel: Int) -> Int {
  failures.count(failure => failure.parcel == parcel)
}

spec fn stops_at(round: Round, site: Int) -> Bool {
  any stop in round.stops { stop.site == site }
}

// Says whether a round leaves before a parcel is ready, or before it's back from a failed delivery.
pub spec fn leaves_too_soon(
  plan: Plan,
  failures: [FailedDelivery],
  round: Round,
  number: Int,
) -> Bool {
  parcel = plan.parcels.get(number) else return false
  round.leaves_at < parcel.ready_at or any failure in failures {
    failure.parcel == number
      and plan.rounds.get(failure.round) is some(failed_round)
      and (round.leaves_at <= failure.at or round.leaves_at < failed_round.back_at)
  }
}

// Says whether a round that left once the parcel was ready has yet to reach its site, at the end.
pub spec fn may_be_in_a_van(plan: Plan, number: Int) -> Bool {
  parcel = plan.parcels.get(number) else return false
  any round in plan.rounds {
    parcel.ready_at <= round.leaves_at < plan.ends_at
      and any stop in round.stops { stop.site == parcel.site and stop.at >= plan.ends_at }
  }
}

pub spec fn is_on_a_side_trip(plan: Plan, overflows: [Overflow], parcel: Int) -> Bool {
  any overflow in overflows {
    overflow.parcel == parcel
      and overflow.sent_to is not none
      and overflow.at + plan.policy.detour >= plan.ends_at
  }
}

pub spec fn was_turned_away(overflows: [Overflow], parcel: Int, time: Moment) -> Bool {
  any overflow in overflows { overflow.parcel == parcel and overflow.at == time }
}
