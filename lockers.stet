// Simulates a neighborhood's parcel lockers for a planner that's written in Go.

import ./src/plan { InvalidPlan, Plan }
import ./src/report { Report }
import ./src/simulation

// Plays out a plan. Nothing is random, so the same plan always gives the same report.
export fn simulate(plan: Plan) -> Report fails InvalidPlan {
  plan.validate()
  simulation.run(plan)
}
