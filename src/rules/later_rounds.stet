// That a plan's answers don't depend on where its list of rounds happens to stop. Only two rules
// look at stops after the plan's end, and there's a proof here for each.

import ../plan { Plan }
import ./closures { is_barred }
import ./endings { courier_comes }
import ./extensions { earns_an_extension }

// A door is judged as a parcel comes, or a detour ahead of that.
pub proof fn later_rounds_unbar_no_door(
  plan: Plan,
  longer: Plan,
  parcel: Int,
  site: Int,
  door: Int,
  at: Moment,
) {
  require plan.is_valid() and only_adds_later_stops(plan, longer)
  require at <= plan.ends_at + plan.policy.detour
  claim is_barred(longer, parcel, site, door, at) == is_barred(plan, parcel, site, door, at)
}

pub proof fn later_rounds_extend_no_stay(
  plan: Plan,
  longer: Plan,
  parcel: Int,
  site: Int,
  door: Int,
  placed_at: Moment,
) {
  require plan.is_valid() and only_adds_later_stops(plan, longer)
  claim earns_an_extension(longer, parcel, site, door, placed_at)
    == earns_an_extension(plan, parcel, site, door, placed_at)
}

// Says whether two plans only differ in stops that are after the first one's end and all its stops.
spec fn only_adds_later_stops(plan: Plan, longer: Plan) -> Bool {
  identical(longer, Plan { ..plan, rounds: longer.rounds }) and every site: Int {
    every time: Moment {
      if courier_comes(longer, site, time) != courier_comes(plan, site, time) {
        time > plan.ends_at and every round in plan.rounds {
          every stop in round.stops { stop.at < time }
        }
      }
    }
  }
}
