// Decides what's to blame when a site turns away one of its own parcels, and remembers it. A
// redirected parcel is called a guest while it has a door.

part rules/suspects

import ./chains { Cause, Overflow }
import ./kept_out { Leaving }
import ./network { Network, comes_before, fits }
import ./plan { Kind, Plan }
import ./rules/blame { could_take_turns, leaves_no_later, would_have_left }
import ./rules/closures { is_open_to }
import ./rules/endings { courier_comes }
import ./rules/extensions { stay_if_placed }
import ./rules/links { has_door_for }

// What can be blamed for keeping a parcel out.
type Culprit =
  | guest(Int)      // The parcel that this overflow redirected.
  | door(Int, Int)  // At this site, this door.

// The last parcel that a culprit kept out, when it would have left, and its overflow.
type Blame { parcel: Int, leaving: Leaving, overflow: ProofOnly<Int> }

pub type Culprits {
  // The overflow behind each guest's stay.
  pub readonly guests: Map<Int, Int> = Map(),
  // One door can only have held one parcel at a time. So for each culprit, this has the last parcel
  // that it kept out.
  blamed: Map<Culprit, Blame> = Map(),
  // The culprits that have been blamed during the stop that's being made. Nobody collects until
  // it's over, even after a wait of zero.
  blamed_at_this_stop: Set<Culprit> = Set(),
  // Each site's latest stop so far.
  latest_stops: Map<Int, Moment> = Map(),
  // Every overflow so far, which is what the claims go by.
  pub readonly overflows: ProofOnly<List<Overflow>>,
}
  claim every _, overflow in @guests { 0 <= overflow < @overflows.size }
  claim every culprit, blame in @blamed {
    is_last_blamed_on(@overflows, blame.overflow, culprit)
      and @overflows[blame.overflow].parcel == blame.parcel
  }

pub fn Culprits.new() -> Culprits { Culprits { overflows: proof_only([]) } }

pub fn Culprits.begin_stop(edit self, site: Int, now: Moment) { @latest_stops[site] = now }

pub fn Culprits.end_stop(edit self) { @blamed_at_this_stop = Set() }

pub fn Culprits.note_redirected_stay(edit self, stay: Int, overflow: Int) {
  proved require 0 <= overflow < @overflows.size

  @guests[stay] = overflow
}

// Blames the redirected parcel in the smallest door that fits, since that's the door it would get,
// or failing that the smallest closed door. A tie goes to the lower number, as it does when a door
// is chosen.
pub fn Culprits.find_cause(self, network: Network, parcel: Int, site: Int) -> Cause {
  proved require 0 <= parcel < network.plan.parcels.size and 0 <= site < network.plan.sites.size
  proved require network.plan.is_valid()
  claim @is_right_blame(network, parcel, site, result)

  shape = network.plan.parcels[parcel].shape
  compartments = network.plan.sites[site].compartments
  if not compartments.any(compartment => shape.fits_in(compartment)) { return :too_large }

  if @first_suspect(network, parcel, site) is some(stay) {
    return :displaced(@guests.get(stay) else panic("every suspect is a guest"))
  }

  door = @first_closed_door(network, parcel, site) else return :full
  :closed(door)
}

fn Culprits.first_suspect(self, network: Network, parcel: Int, site: Int) -> Int? {
  proved require 0 <= parcel < network.plan.parcels.size and 0 <= site < network.plan.sites.size
  claim if result is some(stay) {
    @is_first_suspect(network, parcel, site, stay)
  } else {
    every number, _ in network.stays { not @is_suspect(network, parcel, site, number) }
  }

  holders = network.holders[site]
  smallest = try network.smallest_door(parcel, site, :taken, door => {
    holders.get(door) is some(some(stay))
      and @guests.get(stay) is some(guest)
      and @may_blame(:guest(guest), parcel, network.now)
  })

  holders[smallest]
}

fn Culprits.first_closed_door(self, network: Network, parcel: Int, site: Int) -> Int? {
  proved require 0 <= parcel < network.plan.parcels.size and 0 <= site < network.plan.sites.size
  claim if result is some(door) {
    @is_first_closed_door(network, parcel, site, door)
  } else {
    every door: Int { not @is_closed_door(network, parcel, site, door) }
  }

  network.smallest_door(
    parcel,
    site,
    :not_open,
    door => @may_blame(:door(site, door), parcel, network.now),
  )
}

// Says whether every other parcel that a culprit has kept out would have left its door by now.
fn Culprits.may_blame(self, culprit: Culprit, parcel: Int, now: Moment) -> Bool {
  claim result == not @is_spared(culprit, parcel, now)

  blame = @blamed.get(culprit) else return true
  if blame.parcel == parcel { return true }
  match blame.leaving {
    :collected(at) => at <= now and not @blamed_at_this_stop.has(culprit)
    :uncollected(site, expiry) => match culprit {
      // A guest came before the parcel that it kept out. So unless it was extended, it's gone by
      // the stop that would have taken that parcel. The rule makes no exception for one that was.
      :guest(_) => false
      // A door can stay closed for much longer than any parcel would have had it.
      :door(_, _) => @latest_stops.get(site) is some(stop) and stop >= expiry
    }
    :next_stop(site, since) => @latest_stops.get(site) is some(stop) and stop > since
  }
}

// Takes note of an overflow. If its cause is a culprit, its parcel is imagined in that door from
// now.
pub fn Culprits.remember(edit self, plan: Plan, number: Int, overflow: Overflow) {
  proved require number == @overflows.size
  proved require plan.is_valid()
    and 0 <= overflow.parcel < plan.parcels.size
    and overflow.at < plan.ends_at
  proved require @remembers_blame(plan, overflow.at) and could_take_turns(plan, @overflows)
  proved require @is_fair(plan, overflow)
  claim @remembers_blame(plan, overflow.at) and could_take_turns(plan, @overflows)
  claim @overflows == old @overflows + [overflow]

  Overflow { parcel, at, .. } = overflow
  if named_culprit(overflow) is some(culprit) {
    proof others_have_left(old self, plan, culprit, parcel, at)
    leaving = kept_out.leaving(plan, parcel, at)
    @blamed[culprit] = Blame { parcel, leaving, overflow: proof_only(number) }
    if plan.parcels[parcel].kind is :delivery { @blamed_at_this_stop.add(culprit) }
  }

  @overflows = proof_only(@overflows + [overflow])
}

fn named_culprit(overflow: Overflow) -> Culprit? {
  match overflow.cause {
    :displaced(guest) => Culprit.guest(guest)
    :closed(door) => Culprit.door(overflow.site, door)
    :full | :too_large | :continued(_) => none
  }
}
