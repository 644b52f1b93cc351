// Where a parcel goes when its site has no room.

import ./network { Network }
import ./plan { Neighbor }

// Returns the nearest site that the customer allows, and that has room for the parcel now. A tie
// goes to the lower number. Distances are from the site that they chose, wherever the parcel is.
pub fn next_site(network: Network, parcel: Int, tried: [Int]) -> Int? {
  claim if result is some(site) { network.plan.allows(parcel, site) and not tried.has(site) }

  // It gives up only if no untried site within the distance has a free compartment that fits.
  claim if result is none {
    every neighbor in network.plan.sites[network.plan.parcels[parcel].site].neighbors {
      neighbor.meters > network.plan.customer_of(parcel).allowed_meters
        or tried.has(neighbor.site)
        or every door: Int {
          not network.is_free_for(neighbor.site, door, network.plan.parcels[parcel].shape)
        }
    }
  }

  plan = network.plan
  allowed_meters = plan.customer_of(parcel).allowed_meters
  var best: Neighbor? = none
  for neighbor in plan.sites[plan.parcels[parcel].site].neighbors {
    if neighbor.meters > allowed_meters or tried.has(neighbor.site) { continue }
    if best is some(other) and not is_nearer(neighbor, other) { continue }
    if network.free_door(neighbor.site, plan.parcels[parcel].shape) is not none { best = neighbor }
  }

  best?.site
}

fn is_nearer(a: Neighbor, b: Neighbor) -> Bool {
  a.meters < b.meters or (a.meters == b.meters and a.site < b.site)
}
