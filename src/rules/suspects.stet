// Which culprit should be blamed, and what has to be remembered. These terms are only for claims.

part of culprits

// The cause to give when a site turns away one of its own parcels now.
pub spec fn Culprits.is_right_blame(
  self,
  network: Network,
  parcel: Int,
  site: Int,
  cause: Cause,
) -> Bool {
  match cause {
    :too_large => not has_door_for(network.plan, parcel, site)
    :full => has_door_for(network.plan, parcel, site)
      and (every number, _ in network.stays { not @is_suspect(network, parcel, site, number) })
      and every door: Int { not @is_closed_door(network, parcel, site, door) }
    :closed(door) => @is_first_closed_door(network, parcel, site, door)
      and every number, _ in network.stays { not @is_suspect(network, parcel, site, number) }
    :displaced(overflow) => any number, _ in network.stays {
      @guests.get(number) == overflow and @is_first_suspect(network, parcel, site, number)
    }
    :continued(_) => false
  }
}

spec fn Culprits.is_first_suspect(
  self,
  network: Network,
  parcel: Int,
  site: Int,
  number: Int,
) -> Bool {
  @is_suspect(network, parcel, site, number) and every other, stay in network.stays {
    if @is_suspect(network, parcel, site, other) {
      not comes_before(network.plan.sites[site].compartments, stay.door, network.stays[number].door)
    }
  }
}

// Says whether a stay is a redirected parcel's, has a door that this one fits and that's open to
// it, and may still be blamed.
spec fn Culprits.is_suspect(self, network: Network, parcel: Int, site: Int, number: Int) -> Bool {
  network.stays.get(number) is some(stay)
    and stay.site == site
    and stay.ended_at is none
    and fits(network.plan, parcel, site, stay.door)
    and is_open_to(network.plan, parcel, site, stay.door, network.now)
    and @guests.get(number) is some(guest)
    and not @is_spared(:guest(guest), parcel, network.now)
}

spec fn Culprits.is_first_closed_door(
  self,
  network: Network,
  parcel: Int,
  site: Int,
  door: Int,
) -> Bool {
  @is_closed_door(network, parcel, site, door) and every other: Int {
    if @is_closed_door(network, parcel, site, other) {
      not comes_before(network.plan.sites[site].compartments, other, door)
    }
  }
}

// Says whether a door is empty and fits, is closed or barred, and may still be blamed.
spec fn Culprits.is_closed_door(self, network: Network, parcel: Int, site: Int, door: Int) -> Bool {
  network.is_free_for(parcel, site, door)
    and not is_open_to(network.plan, parcel, site, door, network.now)
    and not @is_spared(:door(site, door), parcel, network.now)
}

// Only another parcel can spare a culprit from blame. Which came last is read from the overflows,
// and not from what's kept about blame.
spec fn Culprits.is_spared(self, culprit: Culprit, parcel: Int, now: Moment) -> Bool {
  @is_still_blamed(culprit, now) and any number, overflow in @overflows {
    is_last_blamed_on(@overflows, number, culprit) and overflow.parcel != parcel
  }
}

spec fn is_last_blamed_on(overflows: [Overflow], number: Int, culprit: Culprit) -> Bool {
  overflows.get(number) is some(last)
    and culprit_of(last.cause, last.site) == culprit
    and every later, overflow in overflows {
      if later > number { culprit_of(overflow.cause, overflow.site) != culprit }
    }
}

// Says whether the last parcel that a culprit kept out would still be in its door.
spec fn Culprits.is_still_blamed(self, culprit: Culprit, now: Moment) -> Bool {
  @blamed.get(culprit) is some(blame) and match blame.leaving {
    :collected(at) => now < at or @blamed_at_this_stop.has(culprit)
    :uncollected(site, expiry) => culprit is :guest(_)
      or if @latest_stops.get(site) is some(stop) { stop < expiry }
    :next_stop(site, since) => if @latest_stops.get(site) is some(stop) { stop <= since }
  }
}

// Says whether an overflow's culprit, if it has one, may be blamed for it.
spec fn Culprits.is_fair(self, plan: Plan, overflow: Overflow) -> Bool {
  if culprit_of(overflow.cause, overflow.site) is some(culprit) {
    plan.parcels.get(overflow.parcel)?.site == overflow.site
      and not @is_spared(culprit, overflow.parcel, overflow.at)
  }
}

// Says whether what's kept is enough to stop a culprit from being blamed again too soon.
pub spec fn Culprits.remembers_blame(self, plan: Plan, now: Moment) -> Bool {
  (every site, at in @latest_stops { at <= now and courier_comes(plan, site, at) })
    and every overflow in @overflows {
      if culprit_of(overflow.cause, overflow.site) is some(culprit) {
        plan.parcels.get(overflow.parcel)?.site == overflow.site
          and @blamed.get(culprit) is some(blame)
          and @overflows.get(blame.overflow) is some(last)
          and overflow.at <= last.at <= now
          and is_gone_by(plan, last, blame.leaving)
      }
    }
}

spec fn culprit_of(cause: Cause, site: Int) -> Culprit? {
  match cause {
    :displaced(guest) => Culprit.guest(guest)
    :closed(door) => Culprit.door(site, door)
    :full | :too_large | :continued(_) => none
  }
}

// Says whether a parcel that was kept out would have left by then, or sooner.
spec fn is_gone_by(plan: Plan, overflow: Overflow, leaving: Leaving) -> Bool {
  match leaving {
    :collected(at) => would_have_left(plan, overflow, at)
    :uncollected(site, expiry) => would_have_left(plan, overflow, expiry)
      or (overflow.site == site
        and overflow.at < expiry
        and stay_if_placed(plan, overflow.parcel, site, overflow.at).expires_at == expiry)
    :next_stop(site, since) => would_have_left(plan, overflow, since)
      or (plan.parcels.get(overflow.parcel)?.kind == Kind.customer_return
        and overflow.site == site
        and overflow.at == since)
  }
}

// If a culprit may be blamed for a parcel, every other that it has kept out would have left by now.
proof fn others_have_left(
  culprits: Culprits,
  plan: Plan,
  culprit: Culprit,
  parcel: Int,
  now: Moment,
) {
  require plan.is_valid() and could_take_turns(plan, culprits.overflows)
  require culprits.remembers_blame(plan, now) and not culprits.is_spared(culprit, parcel, now)
  claim every earlier in culprits.overflows {
    if culprit_of(earlier.cause, earlier.site) == culprit and earlier.parcel != parcel {
      would_have_left(plan, earlier, now)
    }
  } by {
    if culprits.blamed.get(culprit) is some(blame) {
      leaves_no_later(plan, earlier, culprits.overflows[blame.overflow], now)
    }
  }
}
