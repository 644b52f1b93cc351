// The parcels that are waiting for a round.

import ./plan { Plan }

pub type Depot {
  // For each site, its parcels, and when each one is or will be at the depot.
  shelves: List<Heap<Shelved>>,
}

type Shelved { since: Moment, parcel: Int }

// Starts with each of the plan's deliveries.
pub fn Depot.new(plan: Plan) -> Depot {
  var depot = Depot { shelves: plan.sites.map(_ => Heap<Shelved>()) }
  for number, parcel in plan.parcels {
    if parcel.kind is :delivery { depot.shelve(number, parcel.site, parcel.ready_at) }
  }

  depot
}

// Makes a parcel available to the rounds that leave at `since` or later.
pub fn Depot.shelve(edit self, parcel: Int, site: Int, since: Moment) {
  @shelves[site].push(Shelved { since, parcel }, is_earlier)
}

// Takes every parcel for a site that's at the depot now.
pub fn Depot.hand_over(edit self, site: Int, now: Moment) -> List<Int> {
  var parcels = List<Int>()
  edit shelf = @shelves[site]
  while shelf.peek() is some(next) and next.since <= now {
    parcels.push(next.parcel)
    shelf.pop(is_earlier)
  }

  parcels
}

fn is_earlier(a: Shelved, b: Shelved) -> Bool { a.since < b.since }
