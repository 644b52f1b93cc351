// Where a parcel goes when its site has no room.

import ./network { Network }
import ./plan { Neighbor }
import ./rules/closures { is_barred, is_closed_by }

// Returns the nearest site that the customer allows, and that has room for the parcel. A tie goes
// to the lower number. Distances are from the site that they chose, wherever the parcel is.
pub fn next_site(network: Network, parcel: Int, tried: [Int]) -> Int? {
  proved require network.plan.is_valid() and 0 <= parcel < network.plan.parcels.size
  claim if result is some(site) { network.plan.allows(parcel, site) and not tried.has(site) }
  claim is_right_choice(network, parcel, tried, result)

  spec neighbors = network.plan.sites[network.plan.parcels[parcel].site].neighbors

  plan = network.plan
  allowed_meters = plan.customer_of(parcel).allowed_meters
  var best: Neighbor? = none
  for done, neighbor in plan.sites[plan.parcels[parcel].site].neighbors {
    invariant if best is some(chosen) {
      neighbors.has(chosen) and is_option(network, parcel, tried, chosen)
    }

    invariant every i in 0..done {
      if is_option(network, parcel, tried, neighbors[i]) {
        best is some(chosen) and not is_nearer(neighbors[i], chosen)
      }
    }

    if neighbor.meters > allowed_meters or tried.has(neighbor.site) { continue }
    if best is some(other) and not is_nearer(neighbor, other) { continue }
    if has_room(network, parcel, neighbor.site) { best = neighbor }
  }

  best?.site
}

// Only withdrawals are known in advance, so all else is judged by how it is now.
fn has_room(network: Network, parcel: Int, site: Int) -> Bool {
  proved require 0 <= parcel < network.plan.parcels.size and 0 <= site < network.plan.sites.size
  claim result == any door: Int { is_worth_a_trip(network, parcel, site, door) }

  shape = network.plan.parcels[parcel].shape
  compartments = network.plan.sites[site].compartments
  arrives_at = network.now + network.plan.policy.detour
  for door, holder in network.holders[site] {
    if holder is none
        and shape.fits_in(compartments[door])
        and not network.calendar.is_closed_by(:breakdown, site, door, network.now)
        and not network.calendar.is_withdrawn_or_barred(parcel, site, door, arrives_at) {
      return true
    }
  }

  false
}

// A parcel is sent to the nearest option, and only goes nowhere if there's none.
pub spec fn is_right_choice(network: Network, number: Int, tried: [Int], sent_to: Int?) -> Bool {
  parcel = network.plan.parcels.get(number) else return false
  chosen_site = network.plan.sites.get(parcel.site) else return false
  if sent_to is some(site) {
    any nearest in chosen_site.neighbors {
      nearest.site == site
        and is_option(network, number, tried, nearest)
        and every other in chosen_site.neighbors {
          if is_option(network, number, tried, other) {
            (nearest.meters, nearest.site) <= (other.meters, other.site)
          }
        }
    }
  } else {
    every neighbor in chosen_site.neighbors { not is_option(network, number, tried, neighbor) }
  }
}

// Says whether a site is untried, within the customer's distance, and has a door to go for.
spec fn is_option(network: Network, number: Int, tried: [Int], neighbor: Neighbor) -> Bool {
  parcel = network.plan.parcels.get(number) else return false
  customer = network.plan.customers.get(parcel.customer) else return false
  neighbor.meters <= customer.allowed_meters
    and not tried.has(neighbor.site)
    and any door: Int { is_worth_a_trip(network, number, neighbor.site, door) }
}

// Says whether a door fits, is empty and unbroken now, and won't be withdrawn or barred on arrival.
spec fn is_worth_a_trip(network: Network, parcel: Int, site: Int, door: Int) -> Bool {
  opaque

  plan = network.plan
  arrives_at = network.now + plan.policy.detour
  network.is_free_for(parcel, site, door)
    and not is_closed_by(plan, :breakdown, site, door, network.now)
    and not is_closed_by(plan, :withdrawal, site, door, arrives_at)
    and not is_barred(plan, parcel, site, door, arrives_at)
}

fn is_nearer(a: Neighbor, b: Neighbor) -> Bool {
  a.meters < b.meters or (a.meters == b.meters and a.site < b.site)
}
