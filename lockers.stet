// Simulates a neighborhood's parcel lockers for a planner that's written in Go.

import ./src/chains { lead_back_to_shortages }
import ./src/network {
  fits_its_door, had_an_open_door, had_no_room, has_whole_period, never_share_a_door,
  take_smallest_doors,
}
import ./src/occupancy { Reading }
import ./src/plan { InvalidPlan, Plan }
import ./src/report { Report }
import ./src/rules/blame { could_take_turns }
import ./src/rules/closures { is_out_for_withdrawals }
import ./src/rules/endings { ends_promptly, ends_properly, rests_on_a_set_habit }
import ./src/rules/extensions {
  has_one_extension, may_be_extended, outlasted_its_period, stay_if_placed, waits_for_its_customer,
  would_leave_in_time,
}
import ./src/rules/links {
  failures_match_overflows, has_real_cause, is_explained, is_sent_properly,
  name_rounds_and_attempts,
}
import ./src/rules/parcels { is_accounted_for, statuses_match_stays }
import ./src/simulation

// Plays out a plan. Nothing is random, so the same plan always gives the same report.
export fn simulate(plan: Plan) -> Report fails InvalidPlan {
  // The exception is because occupancy's counts aren't proved to fit in 64 bits.
  claim never panics except [Reading.apply]
  claim succeeds == plan.is_valid()

  // The numbers are those of the rules in NOTES.md.
  // 1. A parcel goes into the smallest free door that fits and is open to it, and is only turned
  //    away if there's none.
  claim if succeeds {
    every stay in result.stays { fits_its_door(plan, stay) }
  }

  claim if succeeds { take_smallest_doors(plan, result.stays) }
  claim if succeeds {
    every overflow in result.overflows { had_no_room(plan, result.stays, overflow.refusal()) }
  }

  // 2. No compartment holds two parcels.
  claim if succeeds { never_share_a_door(result.stays) }

  // 3. Nobody is sent further than they allowed.
  claim if succeeds {
    every stay in result.stays { plan.allows(stay.parcel, stay.site) }
  }

  claim if succeeds {
    every overflow in result.overflows { is_sent_properly(plan, overflow) }
  }

  // 4 and 5. A customer gets the whole period, and after it only a courier frees the door.
  claim if succeeds {
    every stay in result.stays { has_whole_period(plan, stay) }
  }

  claim if succeeds {
    every stay in result.stays { ends_properly(plan, stay) and ends_promptly(plan, stay) }
  }

  // 6. No parcel is lost, or is in two places.
  claim if succeeds { result.statuses.size == plan.parcels.size }
  claim if succeeds { statuses_match_stays(result.statuses, result.stays) }
  claim if succeeds {
    every parcel, status in result.statuses {
      is_accounted_for(plan, parcel, status, result.overflows, result.failed_deliveries)
    }
  }

  // 7. Every redirection and failed delivery leads back to one shortage.
  claim if succeeds { lead_back_to_shortages(result.overflows, result.shortages) }
  claim if succeeds {
    every overflow in result.overflows {
      has_real_cause(plan, result.stays, result.overflows, overflow)
    }
  }

  claim if succeeds {
    every stay in result.stays { is_explained(plan, result.overflows, stay) }
  }

  claim if succeeds {
    failures_match_overflows(plan, result.overflows, result.failed_deliveries)
  }

  claim if succeeds { name_rounds_and_attempts(plan, result.failed_deliveries) }

  // 8. Neither a redirected parcel nor a closed or barred door is blamed for two different parcels
  //    that would have needed the door at the same time.
  claim if succeeds { could_take_turns(plan, result.overflows) }

  // 9. No stay rests on a habit that was left unset, and nor does one that's imagined for blame.
  claim if succeeds {
    every stay in result.stays { rests_on_a_set_habit(plan, stay) }
  }

  claim if succeeds {
    every overflow in result.overflows {
      if overflow.cause is :displaced(_) | :closed(_) {
        rests_on_a_set_habit(
          plan,
          stay_if_placed(plan, overflow.parcel, overflow.site, overflow.at),
        )
      }
    }
  }

  // 10. No parcel is placed in a door that's closed or barred, or is in one while it's withdrawn.
  claim if succeeds {
    every stay in result.stays { had_an_open_door(plan, stay) }
  }

  claim if succeeds {
    every stay in result.stays { is_out_for_withdrawals(plan, stay) }
  }

  // 12. A parcel is extended once at most, and only if its customer extends and it was still there
  //    when its period ended.
  claim if succeeds {
    every stay in result.stays {
      if stay.is_extended { has_one_extension(plan, stay) }
    }
  }

  claim if succeeds {
    every stay in result.stays {
      if stay.is_extended {
        may_be_extended(plan, stay.parcel) and outlasted_its_period(plan, stay)
      }
    }
  } by {
    if stay.is_extended { waits_for_its_customer(plan, stay) }
  }

  // Every such parcel is extended, unless that would break rule 10.
  claim if succeeds {
    every stay in result.stays {
      if may_be_extended(plan, stay.parcel) and outlasted_its_period(plan, stay) {
        stay.is_extended
          == would_leave_in_time(plan, stay.parcel, stay.site, stay.door, stay.placed_at)
      }
    }
  }

  plan.validate()
  simulation.run(plan)
}
