// The doors of every site, and the record of what has been behind them. Only this module can put a
// parcel into a compartment or take one out.

import ./calendar { Calendar }
import ./extending { will_extend }
import ./plan { Plan }
import ./rules/closures { is_open_to }
import ./rules/extensions { earns_an_extension }
import ./shapes { Shape }

// One parcel's time in a compartment.
pub data Stay {
  parcel: Int,
  site: Int,
  door: Int,
  placed_at: Moment,
  // The first moment at which it's too late to collect the parcel, after any extension. A return
  // has none.
  expires_at: Moment?,
  // When the compartment was emptied, if it has been.
  ended_at: Moment?,
  // Whether its expiry was moved later by the policy's extension.
  is_extended: Bool = false,
}

// A time when a site had no free compartment that fitted a parcel and was open to it.
pub data Refusal { parcel: Int, site: Int, at: Moment }

pub type Network {
  pub readonly plan: read Plan,
  pub readonly calendar: Calendar,
  pub readonly now: Moment,
  // In the order that they began.
  pub readonly stays: List<Stay>,
  // For each site and door, the number of the stay that's going on there.
  pub readonly holders: List<List<Int?>>,
  pub readonly refusals: ProofOnly<SpecSet<Refusal>>,
  // The sites that have been offered a parcel at this moment. It's too late to empty their doors,
  // since the record would then say that a door was free when it wasn't.
  pub readonly offered: ProofOnly<SpecSet<Int>>,
}
  claim identical(@calendar.plan, @plan)
  claim @holders.size == @plan.sites.size
  claim every site, doors in @holders { doors.size == @plan.sites[site].compartments.size }
  claim every stay in @stays { fits_its_door(@plan, stay) and has_whole_period(@plan, stay) }
  claim every stay in @stays {
    stay.placed_at <= @now and if stay.ended_at is some(end) { stay.placed_at <= end <= @now }
  }
  // A door has a holder exactly while a stay is going on there.
  claim every number, stay in @stays {
    if stay.ended_at is none { @holders[stay.site][stay.door] == number }
  }
  claim every site, doors in @holders {
    every door, holder in doors {
      if holder is some(number) {
        0 <= number < @stays.size
          and is_in(@stays[number], site, door)
          and @stays[number].ended_at is none
      }
    }
  }
  claim every stay in @stays { @plan.allows(stay.parcel, stay.site) }
  claim every stay in @stays { had_an_open_door(@plan, stay) }
  claim every stay in @stays {
    stay.is_extended == earns_an_extension(@plan, stay.parcel, stay.site, stay.door, stay.placed_at)
  }
  claim never_share_a_door(@stays)
  claim take_smallest_doors(@plan, @stays)
  claim every stay in @stays { @is_final_at(stay.site, stay.placed_at) }
  claim every refusal: Refusal {
    if @refusals.has(refusal) {
      @is_final_at(refusal.site, refusal.at) and had_no_room(@plan, @stays, refusal)
    }
  }

// Says whether it's too late to change which of a site's doors were free at a time.
spec fn Network.is_final_at(self, site: Int, time: Moment) -> Bool {
  time < @now or (time == @now and @offered.has(site))
}

spec fn is_in(stay: Stay, site: Int, door: Int) -> Bool { stay.site == site and stay.door == door }

// Says whether the plan has this parcel and this door, and the one fits the other.
pub spec fn fits(plan: Plan, parcel: Int, site: Int, door: Int) -> Bool {
  0 <= parcel < plan.parcels.size
    and 0 <= site < plan.sites.size
    and 0 <= door < plan.sites[site].compartments.size
    and plan.parcels[parcel].shape.fits_in(plan.sites[site].compartments[door])
}

pub spec fn fits_its_door(plan: Plan, stay: Stay) -> Bool {
  fits(plan, stay.parcel, stay.site, stay.door)
}

pub spec fn had_an_open_door(plan: Plan, stay: Stay) -> Bool {
  is_open_to(plan, stay.parcel, stay.site, stay.door, stay.placed_at)
}

// A delivery gets one collection period, and one extension after it if its stay says so.
pub spec fn has_whole_period(plan: Plan, stay: Stay) -> Bool {
  extension = if stay.is_extended { plan.policy.extension } else { 0s }
  0 <= stay.parcel < plan.parcels.size and match plan.parcels[stay.parcel].kind {
    :delivery => stay.expires_at == stay.placed_at + plan.policy.collection_period + extension
    :customer_return => stay.expires_at is none
  }
}

// Of any two stays in one compartment, the first had ended by the time that the second began.
pub spec fn never_share_a_door(stays: [Stay]) -> Bool {
  every later, second in stays {
    every earlier in 0..later {
      if is_in(stays[earlier], second.site, second.door) {
        stays[earlier].ended_at is some(end) and end <= second.placed_at
      }
    }
  }
}

// When each stay began, an earlier parcel was in every compartment that fitted, was open to it
// and was smaller, or was as small and had a lower number.
pub spec fn take_smallest_doors(plan: Plan, stays: [Stay]) -> Bool {
  every number, stay in stays {
    every door: Int {
      if is_better_fit(plan, stay, door) {
        any earlier in 0..number {
          is_in(stays[earlier], stay.site, door) and holds_its_door(stays[earlier], stay.placed_at)
        }
      }
    }
  }
}

spec fn is_better_fit(plan: Plan, stay: Stay, door: Int) -> Bool {
  fits_its_door(plan, stay)
    and fits(plan, stay.parcel, stay.site, door)
    and is_open_to(plan, stay.parcel, stay.site, door, stay.placed_at)
    and comes_before(plan.sites[stay.site].compartments, door, stay.door)
}

// The order in which doors are chosen: by volume, and then by number.
pub spec fn comes_before(compartments: [Shape], door: Int, other: Int) -> Bool {
  a = compartments.get(door) else return false
  b = compartments.get(other) else return false
  a.volume() < b.volume() or (a.volume() == b.volume() and door < other)
}

// Every compartment that would have fitted held a parcel, or was closed or barred to this one.
pub spec fn had_no_room(plan: Plan, stays: [Stay], refusal: Refusal) -> Bool {
  every door: Int {
    if fits(plan, refusal.parcel, refusal.site, door)
        and is_open_to(plan, refusal.parcel, refusal.site, door, refusal.at) {
      any stay in stays {
        is_in(stay, refusal.site, door) and holds_its_door(stay, refusal.at)
      }
    }
  }
}

// A door is free from the very moment at which it's emptied. The exception is a parcel that was
// also placed at that moment, since times alone can't say what happened in between.
pub spec fn holds_its_door(stay: Stay, time: Moment) -> Bool {
  stay.placed_at == time or (stay.placed_at < time and if stay.ended_at is some(end) { time < end })
}

pub fn Network.new(plan: Plan, now: Moment) -> Network {
  proved require plan.is_valid()

  holders = plan.sites.map(site => List<Int?>.filled(site.compartments.size, none))
  Network {
    plan,
    calendar: Calendar.new(plan),
    now,
    stays: [],
    holders,
    refusals: proof_only(SpecSet()),
    offered: proof_only(SpecSet()),
  }
}

pub fn Network.advance_to(edit self, time: Moment) {
  require time >= @now

  @offered = proof_only(if time == @now { @offered } else { SpecSet<Int>() })
  @now = time
}

// Returns the door of the smallest free compartment that fits a parcel, and is open to it now.
fn Network.free_door(self, parcel: Int, site: Int) -> Int? {
  require 0 <= parcel < @plan.parcels.size and 0 <= site < @plan.sites.size
  claim if result is some(door) { @would_take(parcel, site, door) }
  claim every other, _ in @plan.sites[site].compartments {
    if @would_take(parcel, site, other) {
      result is some(door) and not comes_before(@plan.sites[site].compartments, other, door)
    }
  }

  @smallest_door(parcel, site, :free, _ => true)
}

// The doors that a search is among. One is open to a parcel if it's neither closed nor barred to
// it.
pub table Doors | are_empty: Bool | are_open: Bool {
  free          | true            | true
  taken         | false           | true
  not_open      | true            | false
}

// Returns the smallest of these doors that fits a parcel and is wanted, and in a tie the lower
// number.
pub fn Network.smallest_door(
  self,
  parcel: Int,
  site: Int,
  doors: Doors,
  is_wanted: fn(Int) -> Bool,
) -> Int? {
  proved require 0 <= parcel < @plan.parcels.size and 0 <= site < @plan.sites.size
  claim if result is some(door) { @is_among(doors, parcel, site, door) and is_wanted(door) }
  claim every other, _ in @plan.sites[site].compartments {
    if @is_among(doors, parcel, site, other) and is_wanted(other) {
      result is some(door) and not comes_before(@plan.sites[site].compartments, other, door)
    }
  }

  shape = @plan.parcels[parcel].shape
  compartments = @plan.sites[site].compartments
  holders = @holders[site]
  var best: Int? = none
  for door, compartment in compartments {
    if (holders[door] is none) != doors.are_empty or not shape.fits_in(compartment) { continue }
    if best is some(other) and compartments[other].volume() <= compartment.volume() { continue }
    if is_wanted(door) and @calendar.is_open_to(parcel, site, door, @now) == doors.are_open {
      best = door
    }
  }

  best
}

spec fn Network.is_among(self, doors: Doors, parcel: Int, site: Int, door: Int) -> Bool {
  fits(@plan, parcel, site, door)
    and (@holders[site][door] is none) == doors.are_empty
    and is_open_to(@plan, parcel, site, door, @now) == doors.are_open
}

spec fn Network.would_take(self, parcel: Int, site: Int, door: Int) -> Bool {
  @is_free_for(parcel, site, door) and is_open_to(@plan, parcel, site, door, @now)
}

// Says whether a door is empty and fits a parcel, whether or not it's open.
pub spec fn Network.is_free_for(self, parcel: Int, site: Int, door: Int) -> Bool {
  fits(@plan, parcel, site, door) and @holders[site][door] is none
}

// Puts a parcel into a compartment now, and returns the number of its stay. Returns none if the
// site has no room for it.
pub fn Network.place(edit self, parcel: Int, site: Int) -> Int? {
  require 0 <= parcel < @plan.parcels.size and 0 <= site < @plan.sites.size

  proved require @plan.allows(parcel, site)

  // A parcel is only turned away if no free compartment fits it and is open to it.
  claim if result is none {
    @stays == old @stays and every door: Int { not (old self).would_take(parcel, site, door) }
  }

  claim if result is some(number) {
    number == (old @stays).size
      and @stays.size == number + 1
      and @stays[..number] == old @stays
      and @stays[number] is Stay { ended_at: none, .. }
      and @stays[number].parcel == parcel
      and @stays[number].site == site
      and @stays[number].placed_at == @now
  }

  claim identical(@offered, (old @offered).with_key(site))
  claim identical(
    @refusals,
    if result is none {
      (old @refusals).with_key(Refusal { parcel, site, at: @now })
    } else {
      old @refusals
    },
  )

  @offered = proof_only(@offered.with_key(site))
  door = @free_door(parcel, site) else {
    @refusals = proof_only(@refusals.with_key(Refusal { parcel, site, at: @now }))
    return none
  }

  is_extended = will_extend(@calendar, parcel, site, door, @now)
  extension = if is_extended { @plan.policy.extension } else { 0s }
  expires_at: Moment? = match @plan.parcels[parcel].kind {
    :delivery => @now + @plan.policy.collection_period + extension
    :customer_return => none
  }

  number = @stays.size
  @stays.push(Stay { parcel, site, door, placed_at: @now, expires_at, ended_at: none, is_extended })
  @holders[site][door] = number
  number
}

// Lets a customer take their parcel. Returns false if it has gone or expired.
pub fn Network.collect(edit self, number: Int) -> Bool {
  require 0 <= number < @stays.size

  proved require @may_end(@stays[number])
  spec before = old @stays[number]
  claim result == (before.ended_at is none and before.expires_at is some(expiry) and @now < expiry)
  claim @stays.size == (old @stays).size
  claim every i, stay in old @stays {
    @stays[i] == if result and i == number { Stay { ..stay, ended_at: @now } } else { stay }
  }

  if not @stays[number].awaits_customer(@now) { return false }
  @empty(number)
  true
}

// Lets a courier take every return and expired parcel from a site, and gives their stays.
pub fn Network.clear(edit self, site: Int) -> List<Int> {
  require 0 <= site < @plan.sites.size

  proved require not @offered.has(site) or @is_cleared(site)
  claim @stays.size == (old @stays).size
  claim every number: Int {
    result.has(number) == (0 <= number < @stays.size and @stays[number] != (old @stays)[number])
  }

  claim every i, stay in old @stays {
    @stays[i]
      == if stay.site == site and is_for_courier(stay, @now) {
        Stay { ..stay, ended_at: @now }
      } else {
        stay
      }
  }

  var removed = List<Int>()
  for door in 0..@holders[site].size {
    invariant every i, stay in old @stays {
      @stays[i]
        == if stay.site == site and stay.door < door and is_for_courier(stay, @now) {
          Stay { ..stay, ended_at: @now }
        } else {
          stay
        }
    }

    number = @holders[site][door] else continue
    if @stays[number].awaits_customer(@now) { continue }
    @empty(number)
    removed.push(number)
  }

  removed
}

// Says whether a site has nothing for a courier that was there before this moment.
pub spec fn Network.is_cleared(self, site: Int) -> Bool {
  every stay in @stays {
    if stay.site == site and is_for_courier(stay, @now) { stay.placed_at == @now }
  }
}

spec fn Network.may_end(self, stay: Stay) -> Bool {
  stay.placed_at == @now or not @offered.has(stay.site)
}

spec fn is_for_courier(stay: Stay, now: Moment) -> Bool {
  stay.ended_at is none and if stay.expires_at is some(expiry) { expiry <= now }
}

pub fn Stay.awaits_customer(self, now: Moment) -> Bool {
  @ended_at is none and @expires_at is some(expiry) and now < expiry
}

fn Network.empty(edit self, number: Int) {
  proved require 0 <= number < @stays.size and @stays[number].ended_at is none
  proved require @may_end(@stays[number])

  @stays[number].ended_at = @now
  @holders[@stays[number].site][@stays[number].door] = none
}
