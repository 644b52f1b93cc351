// Simulates a neighborhood's parcel lockers for a planner that's written in Go.

import ./src/chains { lead_back_to_shortages }
import ./src/network {
  Refusal, had_no_room, fits_its_door, has_whole_period, never_share_a_door, take_smallest_doors,
}
import ./src/occupancy { Reading }
import ./src/plan { InvalidPlan, Plan }
import ./src/report { Report }
import ./src/rules/endings { ends_promptly, ends_properly }
import ./src/rules/links {
  failures_match_overflows, name_rounds_and_attempts, has_real_cause, is_explained,
  is_sent_properly,
}
import ./src/rules/parcels { is_accounted_for, statuses_match_stays }
import ./src/simulation

// Plays out a plan. Nothing is random, so the same plan always gives the same report.
export fn simulate(plan: Plan) -> Report fails InvalidPlan {
  claim never panics except [Reading.apply]
  claim succeeds == plan.is_valid()
  claim if succeeds {
    every stay in result.stays { fits_its_door(plan, stay) }
  }

  claim if succeeds { take_smallest_doors(plan, result.stays) }
  claim if succeeds {
    every overflow in result.overflows {
      had_no_room(plan, result.stays, Refusal {
        parcel: overflow.parcel,
        site: overflow.site,
        at: overflow.at,
      })
    }
  }

  claim if succeeds { never_share_a_door(result.stays) }
  claim if succeeds {
    every stay in result.stays { plan.allows(stay.parcel, stay.site) }
  }

  claim if succeeds {
    every stay in result.stays { has_whole_period(plan, stay) }
  }

  claim if succeeds {
    every stay in result.stays { ends_properly(plan, stay) and ends_promptly(plan, stay) }
  }

  claim if succeeds { result.statuses.size == plan.parcels.size }
  claim if succeeds { statuses_match_stays(result.statuses, result.stays) }
  claim if succeeds {
    every parcel, status in result.statuses {
      is_accounted_for(plan, parcel, status, result.overflows, result.failed_deliveries)
    }
  }

  claim if succeeds { lead_back_to_shortages(result.overflows, result.shortages) }
  claim if succeeds {
    every overflow in result.overflows {
      has_real_cause(plan, result.stays, result.overflows, overflow)
    }
  }

  claim if succeeds {
    every overflow in result.overflows { is_sent_properly(plan, overflow) }
  }

  claim if succeeds {
    every stay in result.stays { is_explained(plan, result.overflows, stay) }
  }

  claim if succeeds {
    failures_match_overflows(plan, result.overflows, result.failed_deliveries)
  }

  claim if succeeds { name_rounds_and_attempts(plan, result.failed_deliveries) }

  plan.validate()
  simulation.run(plan)
}
