// When a door takes no parcels. These terms are only for claims.

import ../network { Stay, holds_its_door }
import ../plan { Closure, ClosureKind, Plan }
import ./endings { courier_comes }

// Nothing is towed away inside a locker. This doesn't mention stops or expiry, so it would catch a
// mistake in the rule on barring.
pub spec fn is_out_for_withdrawals(plan: Plan, stay: Stay) -> Bool {
  every time: Moment {
    if time < plan.ends_at and is_closed_by(plan, :withdrawal, stay.site, stay.door, time) {
      not holds_its_door(stay, time)
    }
  }
}

pub spec fn is_open_to(plan: Plan, parcel: Int, site: Int, door: Int, time: Moment) -> Bool {
  opaque

  not is_closed(plan, site, door, time) and not is_barred(plan, parcel, site, door, time)
}

pub spec fn is_closed(plan: Plan, site: Int, door: Int, time: Moment) -> Bool {
  is_closed_by(plan, :breakdown, site, door, time)
    or is_closed_by(plan, :withdrawal, site, door, time)
}

pub spec fn is_closed_by(
  plan: Plan,
  kind: ClosureKind,
  site: Int,
  door: Int,
  time: Moment,
) -> Bool {
  plan.sites.get(site) is some(bank) and any closure in bank.closures {
    applies_to(closure, kind, door) and closure.starts_at <= time < closure.ends_at
  }
}

// Says whether a withdrawal is ahead, and no stop is sure to clear the door by its start.
pub spec fn is_barred(plan: Plan, parcel: Int, site: Int, door: Int, time: Moment) -> Bool {
  plan.sites.get(site) is some(bank) and any closure in bank.closures {
    applies_to(closure, :withdrawal, door)
      and time < closure.starts_at
      and not is_cleared_by(plan, parcel, site, time, closure.starts_at)
  }
}

pub spec fn applies_to(closure: Closure, kind: ClosureKind, door: Int) -> Bool {
  closure.kind == kind and closure.doors.has(door)
}

// Says whether a courier is sure to have taken a parcel by a deadline, if its customer hasn't.
// No extension is counted, since one is only given if the parcel would still leave in time.
pub spec fn is_cleared_by(
  plan: Plan,
  number: Int,
  site: Int,
  placed_at: Moment,
  deadline: Moment,
) -> Bool {
  parcel = plan.parcels.get(number) else return false
  any visit: Moment {
    visit <= deadline and courier_comes(plan, site, visit) and match parcel.kind {
      :delivery => visit.micros() >= placed_at.micros() + plan.policy.collection_period.micros()
      :customer_return => visit > placed_at
    }
  }
}
