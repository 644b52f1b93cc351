// Traces each parcel that's turned away back to the shortage that began it.

import ./kept_out { Leaving }
import ./network { Network, Refusal, comes_before, fits }
import ./plan { Kind, Plan }
import ./rules/blame { could_take_turns, leaves_no_later, would_have_left }
import ./rules/closures { is_open_to }
import ./rules/endings { courier_comes }
import ./rules/extensions { stay_if_placed }
import ./rules/links { has_door_for }

// A parcel that found no room at a site.
pub data Overflow {
  parcel: Int,
  site: Int,
  at: Moment,
  cause: Cause,
  // The original shortage behind it.
  shortage: Int,
  // Where it was redirected to. With none, its delivery failed, or it's a return that was refused.
  sent_to: Int?,
}

pub spec fn Overflow.refusal(self) -> Refusal { Refusal { parcel: @parcel, site: @site, at: @at } }

// The first three causes begin a chain. The others hold the overflow before this one in its chain.
pub type Cause =
  | full         // There's no room, and no redirected parcel or closed door is to blame.
  | too_large    // The site has no door that fits, open or closed.
  | closed(Int)  // This door is empty and fits, but is closed or barred.
  // That overflow's parcel was sent here, and has a door that this could have had.
  | displaced(Int)
  | continued(Int)  // That overflow sent this parcel here, and the room was gone when it came.

// A time when a site was short of room for its own parcels. All that it turned away at that moment
// share it, unless a redirected parcel is to blame.
pub data Shortage { site: Int, at: Moment }

// What can be blamed for keeping a parcel out.
type Culprit =
  | guest(Int)      // The parcel that this overflow redirected.
  | door(Int, Int)  // At this site, this door.

// The last overflow that was blamed on a culprit, and when its parcel would have left.
type Blame { overflow: Int, leaving: Leaving }

pub type Chains {
  pub readonly overflows: List<Overflow> = [],
  pub readonly shortages: List<Shortage> = [],
  // The overflow behind each stay of a redirected parcel.
  pub readonly guests: Map<Int, Int> = Map(),
  // One door can only have held one parcel at a time. So for each culprit, this has the last parcel
  // that it kept out.
  blamed: Map<Culprit, Blame> = Map(),
  // The culprits that have been blamed during the stop that's being made. Nobody collects until
  // it's over, even after a wait of zero.
  blamed_at_this_stop: Set<Culprit> = Set(),
  // Each site's latest stop so far.
  latest_stops: Map<Int, Moment> = Map(),
  // Each site's latest shortage.
  latest: Map<Int, Int> = Map(),
}
  claim lead_back_to_shortages(@overflows, @shortages)
  claim every _, overflow in @guests { 0 <= overflow < @overflows.size }
  claim every culprit, blame in @blamed { is_last_blamed_on(@overflows, blame.overflow, culprit) }
  claim every _, number in @latest { 0 <= number < @shortages.size }
  claim every site, number in @latest { @shortages[number].site == site }

// Each overflow either is at the site and time of its shortage, or follows an earlier overflow that
// has the same shortage. So a chain can't loop, or change its shortage on the way.
pub spec fn lead_back_to_shortages(overflows: [Overflow], shortages: [Shortage]) -> Bool {
  every number, overflow in overflows {
    0 <= overflow.shortage < shortages.size
      and shortages[overflow.shortage].at <= overflow.at
      and match overflow.cause {
        :full | :too_large | :closed(_) => shortages[overflow.shortage]
          == Shortage { site: overflow.site, at: overflow.at }
        :displaced(earlier) | :continued(earlier) =>
          0 <= earlier < number and overflows[earlier].shortage == overflow.shortage
      }
  }
}

// Says whether what's kept is enough to stop a culprit from being blamed again too soon.
pub spec fn Chains.remembers_blame(self, plan: Plan, now: Moment) -> Bool {
  (every site, at in @latest_stops { at <= now and courier_comes(plan, site, at) })
    and every overflow in @overflows {
      if culprit_of(overflow.cause, overflow.site) is some(culprit) {
        plan.parcels.get(overflow.parcel)?.site == overflow.site
          and @blamed.get(culprit) is some(blame)
          and @overflows.get(blame.overflow) is some(last)
          and overflow.at <= last.at <= now
          and is_gone_by(plan, last, blame.leaving)
      }
    }
}

spec fn culprit_of(cause: Cause, site: Int) -> Culprit? {
  match cause {
    :displaced(guest) => Culprit.guest(guest)
    :closed(door) => Culprit.door(site, door)
    :full | :too_large | :continued(_) => none
  }
}

// Says whether a parcel that was kept out would have left by then, or sooner.
spec fn is_gone_by(plan: Plan, overflow: Overflow, leaving: Leaving) -> Bool {
  match leaving {
    :collected(at) => would_have_left(plan, overflow, at)
    :uncollected(site, expiry) => would_have_left(plan, overflow, expiry)
      or (overflow.site == site
        and overflow.at < expiry
        and stay_if_placed(plan, overflow.parcel, site, overflow.at).expires_at == expiry)
    :next_stop(site, since) => would_have_left(plan, overflow, since)
      or (plan.parcels.get(overflow.parcel)?.kind == Kind.customer_return
        and overflow.site == site
        and overflow.at == since)
  }
}

pub fn Chains.new() -> Chains { Chains {} }

pub fn Chains.begin_stop(edit self, site: Int, now: Moment) { @latest_stops[site] = now }

pub fn Chains.end_stop(edit self) { @blamed_at_this_stop = Set() }

pub fn Chains.note_redirected_stay(edit self, stay: Int, overflow: Int) {
  proved require 0 <= overflow < @overflows.size

  @guests[stay] = overflow
}

// Records that a site has just turned a parcel away, and returns the overflow's number. `sent_by`
// is the overflow that redirected the parcel to this site, if one did.
pub fn Chains.record(
  edit self,
  network: Network,
  parcel: Int,
  site: Int,
  sent_by: Int?,
  sent_to: Int?,
) -> Int {
  proved require 0 <= parcel < network.plan.parcels.size and 0 <= site < network.plan.sites.size
  proved require if sent_by is some(earlier) { 0 <= earlier < @overflows.size }
  proved require every shortage in @shortages { shortage.at <= network.now }
  proved require network.plan.is_valid() and network.now < network.plan.ends_at
  proved require sent_by is not none or site == network.plan.parcels[parcel].site
  proved require @remembers_blame(network.plan, network.now)
  proved require could_take_turns(network.plan, @overflows)
  claim @remembers_blame(network.plan, network.now)
  claim could_take_turns(network.plan, @overflows)
  claim result == (old @overflows).size and @overflows.size == result + 1
  claim @overflows[..result] == old @overflows
  claim @overflows[result]
    == Overflow { ..@overflows[result], parcel, site, at: network.now, sent_to }
  claim if sent_by is some(earlier) {
    @overflows[result].cause == :continued(earlier)
  } else {
    (old self).is_right_blame(network, parcel, site, @overflows[result].cause)
  }

  cause = if sent_by is some(earlier) {
    Cause.continued(earlier)
  } else {
    @blame(network, parcel, site)
  }

  shortage = match cause {
    :full | :too_large | :closed(_) => @shortage_at(site, network.now)
    :displaced(earlier) | :continued(earlier) => @overflows[earlier].shortage
  }

  overflow = @overflows.size
  @overflows.push(Overflow { parcel, site, at: network.now, cause, shortage, sent_to })
  culprit = match cause {
    :displaced(guest) => Culprit.guest(guest)
    :closed(door) => Culprit.door(site, door)
    :full | :too_large | :continued(_) => return overflow
  }

  proof others_have_left(old self, network.plan, culprit, parcel, network.now)
  leaving = kept_out.leaving(network.plan, parcel, network.now)
  @blamed[culprit] = Blame { overflow, leaving }
  if network.plan.parcels[parcel].kind is :delivery { @blamed_at_this_stop.add(culprit) }
  overflow
}

// If a culprit may be blamed for a parcel, every other that it has kept out would have left by now.
proof fn others_have_left(chains: Chains, plan: Plan, culprit: Culprit, parcel: Int, now: Moment) {
  require plan.is_valid() and could_take_turns(plan, chains.overflows)
  require chains.remembers_blame(plan, now) and not chains.is_spared(culprit, parcel, now)
  claim every earlier in chains.overflows {
    if culprit_of(earlier.cause, earlier.site) == culprit and earlier.parcel != parcel {
      would_have_left(plan, earlier, now)
    }
  } by {
    if chains.blamed.get(culprit) is some(blame) {
      leaves_no_later(plan, earlier, chains.overflows[blame.overflow], now)
    }
  }
}

// Blames the redirected parcel in the smallest door that fits, since that's the door it would get,
// or failing that the smallest closed door. A tie goes to the lower number, as it does when a door
// is chosen.
fn Chains.blame(self, network: Network, parcel: Int, site: Int) -> Cause {
  proved require 0 <= parcel < network.plan.parcels.size and 0 <= site < network.plan.sites.size
  proved require network.plan.is_valid()
  claim @is_right_blame(network, parcel, site, result)

  shape = network.plan.parcels[parcel].shape
  compartments = network.plan.sites[site].compartments
  if not compartments.any(compartment => shape.fits_in(compartment)) { return :too_large }

  if @first_suspect(network, parcel, site) is some(stay) {
    return :displaced(@guests.get(stay) else panic("every suspect is a guest"))
  }

  door = @first_closed_door(network, parcel, site) else return :full
  :closed(door)
}

// Says whether every other parcel that a culprit has kept out would have left its door by now.
fn Chains.may_blame(self, culprit: Culprit, parcel: Int, now: Moment) -> Bool {
  claim result == not @is_spared(culprit, parcel, now)

  blame = @blamed.get(culprit) else return true
  if @overflows[blame.overflow].parcel == parcel { return true }
  match blame.leaving {
    :collected(at) => at <= now and not @blamed_at_this_stop.has(culprit)
    :uncollected(site, expiry) =>
      culprit is :door(_, _) and @latest_stops.get(site) is some(stop) and stop >= expiry
    :next_stop(site, since) => @latest_stops.get(site) is some(stop) and stop > since
  }
}

fn Chains.first_suspect(self, network: Network, parcel: Int, site: Int) -> Int? {
  proved require 0 <= parcel < network.plan.parcels.size and 0 <= site < network.plan.sites.size
  claim if result is some(stay) {
    @is_first_suspect(network, parcel, site, stay)
  } else {
    every number, _ in network.stays { not @is_suspect(network, parcel, site, number) }
  }

  holders = network.holders[site]
  smallest = try network.smallest_door(parcel, site, :taken, door => {
    holders[door] is some(stay)
      and @guests.get(stay) is some(guest)
      and @may_blame(:guest(guest), parcel, network.now)
  })

  holders[smallest]
}

fn Chains.first_closed_door(self, network: Network, parcel: Int, site: Int) -> Int? {
  proved require 0 <= parcel < network.plan.parcels.size and 0 <= site < network.plan.sites.size
  claim if result is some(door) {
    @is_first_closed_door(network, parcel, site, door)
  } else {
    every door: Int { not @is_closed_door(network, parcel, site, door) }
  }

  network.smallest_door(
    parcel,
    site,
    :not_open,
    door => @may_blame(:door(site, door), parcel, network.now),
  )
}

// The cause to give when a site turns away one of its own parcels now.
pub spec fn Chains.is_right_blame(
  self,
  network: Network,
  parcel: Int,
  site: Int,
  cause: Cause,
) -> Bool {
  match cause {
    :too_large => not has_door_for(network.plan, parcel, site)
    :full => has_door_for(network.plan, parcel, site)
      and (every number, _ in network.stays { not @is_suspect(network, parcel, site, number) })
      and every door: Int { not @is_closed_door(network, parcel, site, door) }
    :closed(door) => @is_first_closed_door(network, parcel, site, door)
      and every number, _ in network.stays { not @is_suspect(network, parcel, site, number) }
    :displaced(overflow) => any number, _ in network.stays {
      @guests.get(number) == overflow and @is_first_suspect(network, parcel, site, number)
    }
    :continued(_) => false
  }
}

spec fn Chains.is_first_suspect(
  self,
  network: Network,
  parcel: Int,
  site: Int,
  number: Int,
) -> Bool {
  @is_suspect(network, parcel, site, number) and every other, stay in network.stays {
    if @is_suspect(network, parcel, site, other) {
      not comes_before(network.plan.sites[site].compartments, stay.door, network.stays[number].door)
    }
  }
}

// Says whether a stay is a redirected parcel's, has a door that this one fits and that's open to
// it, and may still be blamed.
spec fn Chains.is_suspect(self, network: Network, parcel: Int, site: Int, number: Int) -> Bool {
  network.stays.get(number) is some(stay)
    and stay.site == site
    and stay.ended_at is none
    and fits(network.plan, parcel, site, stay.door)
    and is_open_to(network.plan, parcel, site, stay.door, network.now)
    and @guests.get(number) is some(guest)
    and not @is_spared(:guest(guest), parcel, network.now)
}

spec fn Chains.is_first_closed_door(
  self,
  network: Network,
  parcel: Int,
  site: Int,
  door: Int,
) -> Bool {
  @is_closed_door(network, parcel, site, door) and every other: Int {
    if @is_closed_door(network, parcel, site, other) {
      not comes_before(network.plan.sites[site].compartments, other, door)
    }
  }
}

// Says whether a door is empty and fits, is closed or barred, and may still be blamed.
spec fn Chains.is_closed_door(self, network: Network, parcel: Int, site: Int, door: Int) -> Bool {
  network.is_free_for(parcel, site, door)
    and not is_open_to(network.plan, parcel, site, door, network.now)
    and not @is_spared(:door(site, door), parcel, network.now)
}

// Only another parcel can spare a culprit from blame. Which came last is read from the overflows,
// and not from what's kept about blame.
spec fn Chains.is_spared(self, culprit: Culprit, parcel: Int, now: Moment) -> Bool {
  @is_still_blamed(culprit, now) and any number, overflow in @overflows {
    is_last_blamed_on(@overflows, number, culprit) and overflow.parcel != parcel
  }
}

spec fn is_last_blamed_on(overflows: [Overflow], number: Int, culprit: Culprit) -> Bool {
  overflows.get(number) is some(last)
    and culprit_of(last.cause, last.site) == culprit
    and every later, overflow in overflows {
      if later > number { culprit_of(overflow.cause, overflow.site) != culprit }
    }
}

// Says whether the last parcel that a culprit kept out would still be in its door.
spec fn Chains.is_still_blamed(self, culprit: Culprit, now: Moment) -> Bool {
  @blamed.get(culprit) is some(blame) and match blame.leaving {
    :collected(at) => now < at or @blamed_at_this_stop.has(culprit)
    :uncollected(site, expiry) => culprit is :guest(_)
      or if @latest_stops.get(site) is some(stop) { stop < expiry }
    :next_stop(site, since) => if @latest_stops.get(site) is some(stop) { stop <= since }
  }
}

fn Chains.shortage_at(edit self, site: Int, at: Moment) -> Int {
  if @latest.get(site) is some(number) and @shortages[number].at == at { return number }
  @latest[site] = @shortages.size
  @shortages.push(Shortage { site, at })
  @shortages.size - 1
}
