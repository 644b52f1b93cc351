// The doors of every site, and the record of what has been behind them. Only this module can put a
// parcel into a compartment or take one out.

import ./plan { Plan }
import ./shapes { Shape }

// One parcel's time in a compartment.
pub data Stay {
  parcel: Int,
  site: Int,
  door: Int,
  placed_at: Moment,
  // The first moment at which it's too late to collect the parcel. A return has none.
  expires_at: Moment?,
  // When the compartment was emptied, if it has been.
  ended_at: Moment?,
}

pub type Network {
  pub readonly plan: read Plan,
  pub readonly now: Moment,
  // In the order that they began.
  pub readonly stays: List<Stay>,
  // For each site and door, the number of the stay that's going on there.
  pub readonly holders: List<List<Int?>>,
}

pub fn Network.new(plan: Plan, now: Moment) -> Network {
  holders = plan.sites.map(site => List<Int?>.filled(site.compartments.size, none))
  Network { plan, now, stays: [], holders }
}

pub fn Network.advance_to(edit self, time: Moment) {
  require time >= @now

  @now = time
}

// Returns the door of the smallest free compartment that fits.
pub fn Network.free_door(self, site: Int, shape: Shape) -> Int? {
  compartments = @plan.sites[site].compartments
  holders = @holders[site]
  var best: Int? = none
  for door, compartment in compartments {
    if holders[door] is not none or not shape.fits_in(compartment) { continue }
    if best is some(other) and compartments[other].volume() <= compartment.volume() { continue }
    best = door
  }

  best
}

// Puts a parcel into a compartment now, and returns the number of its stay. Returns none if the
// site has no room for it.
pub fn Network.place(edit self, parcel: Int, site: Int) -> Int? {
  door = try @free_door(site, @plan.parcels[parcel].shape)
  expires_at: Moment? = match @plan.parcels[parcel].kind {
    :delivery => @now + @plan.policy.collection_period
    :customer_return => none
  }

  number = @stays.size
  @stays.push(Stay { parcel, site, door, placed_at: @now, expires_at, ended_at: none })
  @holders[site][door] = number
  number
}

// Lets a customer take their parcel. Returns false if it has gone or expired.
pub fn Network.collect(edit self, number: Int) -> Bool {
  if not @stays[number].awaits_customer(@now) { return false }
  @empty(number)
  true
}

// Lets a courier take every return and expired parcel from a site, and gives their stays.
pub fn Network.clear(edit self, site: Int) -> List<Int> {
  var removed = List<Int>()
  for door in 0..@holders[site].size {
    number = @holders[site][door] else continue
    if @stays[number].awaits_customer(@now) { continue }
    @empty(number)
    removed.push(number)
  }

  removed
}

pub fn Stay.awaits_customer(self, now: Moment) -> Bool {
  @ended_at is none and @expires_at is some(expiry) and now < expiry
}

fn Network.empty(edit self, number: Int) {
  @stays[number].ended_at = @now
  @holders[@stays[number].site][@stays[number].door] = none
}
