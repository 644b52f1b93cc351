// Where a parcel goes when its site has no room.

import ./network { Network }
import ./plan { Neighbor }

// Returns the nearest site that the customer allows, and that has room for the parcel now. A tie
// goes to the lower number. Distances are from the site that they chose, wherever the parcel is.
pub fn next_site(network: Network, parcel: Int, tried: [Int]) -> Int? {
  proved require network.plan.is_valid() and 0 <= parcel < network.plan.parcels.size
  claim if result is some(site) { network.plan.allows(parcel, site) and not tried.has(site) }
  claim is_right_choice(network, parcel, tried, result)

  spec neighbors = network.plan.sites[network.plan.parcels[parcel].site].neighbors

  plan = network.plan
  allowed_meters = plan.customer_of(parcel).allowed_meters
  var best: Neighbor? = none
  for done, neighbor in plan.sites[plan.parcels[parcel].site].neighbors {
    invariant if best is some(chosen) {
      neighbors.has(chosen) and is_option(network, parcel, tried, chosen)
    }

    invariant every i in 0..done {
      if is_option(network, parcel, tried, neighbors[i]) {
        best is some(chosen) and not is_nearer(neighbors[i], chosen)
      }
    }

    if neighbor.meters > allowed_meters or tried.has(neighbor.site) { continue }
    if best is some(other) and not is_nearer(neighbor, other) { continue }
    if network.free_door(parcel, neighbor.site) is not none { best = neighbor }
  }

  best?.site
}

// A parcel is sent to the nearest option, and only goes nowhere if there's none.
pub spec fn is_right_choice(network: Network, number: Int, tried: [Int], sent_to: Int?) -> Bool {
  parcel = network.plan.parcels.get(number) else return false
  chosen_site = network.plan.sites.get(parcel.site) else return false
  if sent_to is some(site) {
    any nearest in chosen_site.neighbors {
      nearest.site == site
        and is_option(network, number, tried, nearest)
        and every other in chosen_site.neighbors {
          if is_option(network, number, tried, other) {
            (nearest.meters, nearest.site) <= (other.meters, other.site)
          }
        }
    }
  } else {
    every neighbor in chosen_site.neighbors { not is_option(network, number, tried, neighbor) }
  }
}

// Says whether a site is untried, within the customer's distance, and has a free door that fits.
spec fn is_option(network: Network, number: Int, tried: [Int], neighbor: Neighbor) -> Bool {
  parcel = network.plan.parcels.get(number) else return false
  customer = network.plan.customers.get(parcel.customer) else return false
  neighbor.meters <= customer.allowed_meters
    and not tried.has(neighbor.site)
    and any door: Int { network.would_take(number, neighbor.site, door) }
}

fn is_nearer(a: Neighbor, b: Neighbor) -> Bool {
  a.meters < b.meters or (a.meters == b.meters and a.site < b.site)
}
