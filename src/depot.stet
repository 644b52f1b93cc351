// The parcels that are waiting for a round.

import ./plan { Plan }

pub type Depot {
  // For each site, its parcels, and when each one is or will be at the depot.
  shelves: List<Heap<Shelved>>,
  // The same, by parcel.
  pub readonly slots: ProofOnly<SpecMap<Int, Slot>>,
}
  claim every shelf in @shelves { is_heap(shelf.items(), is_earlier) }
  claim every _, slot in @slots { 0 <= slot.site < @shelves.size }
  claim every site, shelf in @shelves {
    every item: Shelved {
      shelf.items().count_of(item)
        == Int(@slots.get(item.parcel) == Slot { site, since: item.since })
    }
  }

type Shelved { since: Moment, parcel: Int }
pub data Slot { site: Int, since: Moment }

// Starts with each of the plan's deliveries.
pub fn Depot.new(plan: Plan) -> Depot {
  proved require plan.is_valid()
  claim result.site_count() == plan.sites.size
  claim every parcel: Int { result.slots.get(parcel) == first_slot(plan, parcel) }

  var depot = Depot { shelves: plan.sites.map(_ => Heap<Shelved>()), slots: proof_only(SpecMap()) }
  for number, parcel in plan.parcels {
    invariant every other: Int {
      depot.slots.get(other) == if other < number { first_slot(plan, other) } else { none }
    }

    if parcel.kind is :delivery { depot.shelve(number, parcel.site, parcel.ready_at) }
  }

  depot
}

spec fn first_slot(plan: Plan, number: Int) -> Slot? {
  parcel = try plan.parcels.get(number)
  if parcel.kind is :delivery { Slot { site: parcel.site, since: parcel.ready_at } } else { none }
}

// Makes a parcel available to the rounds that leave at `since` or later.
pub fn Depot.shelve(edit self, parcel: Int, site: Int, since: Moment) {
  proved require 0 <= site < @site_count() and not @slots.has(parcel)
  claim @site_count() == (old self).site_count()
  claim identical(@slots, (old @slots).with_entry(parcel, Slot { site, since }))

  @shelves[site].push(Shelved { since, parcel }, is_earlier)
  @slots = proof_only(@slots.with_entry(parcel, Slot { site, since }))
}

// Takes every parcel for a site that's at the depot now.
pub fn Depot.hand_over(edit self, site: Int, now: Moment) -> List<Int> {
  proved require 0 <= site < @site_count()
  claim @site_count() == (old self).site_count()
  claim every parcel: Int {
    result.count_of(parcel) == Int((old self).has_ready(parcel, site, now))
  }

  claim every parcel: Int {
    @slots.get(parcel)
      == if (old self).has_ready(parcel, site, now) { none } else { (old @slots).get(parcel) }
  }

  var parcels = List<Int>()
  while @take_one(site, now) is some(next) {
    invariant every parcel: Int {
      parcels.count_of(parcel)
        == Int((old self).has_ready(parcel, site, now) and not @slots.has(parcel))
    }

    invariant every parcel: Int {
      @slots.get(parcel) == (old @slots).get(parcel)
        or ((old self).has_ready(parcel, site, now) and not @slots.has(parcel))
    }

    parcels.push(next)
  }

  parcels
}

fn Depot.take_one(edit self, site: Int, now: Moment) -> Int? {
  proved require 0 <= site < @site_count()
  claim @site_count() == (old self).site_count()
  claim if result is some(parcel) {
    (old self).has_ready(parcel, site, now) and identical(@slots, (old @slots).without(parcel))
  } else {
    identical(@slots, old @slots) and every parcel: Int { not @has_ready(parcel, site, now) }
  }

  edit shelf = @shelves[site]
  proof heap_root_is_minimum(shelf.items(), is_earlier)
  prove every parcel, slot in @slots {
    if slot.site == site {
      shelf.items().count_of(Shelved { since: slot.since, parcel }) == 1
    }
  }

  Shelved { since, parcel } = try shelf.peek()
  if since > now { return none }
  shelf.pop(is_earlier)
  @slots = proof_only(@slots.without(parcel))
  parcel
}

pub spec fn Depot.site_count(self) -> Int { @shelves.size }

pub spec fn Depot.has_ready(self, parcel: Int, site: Int, now: Moment) -> Bool {
  @slots.get(parcel) is some(slot) and slot.site == site and slot.since <= now
}

fn is_earlier(a: Shelved, b: Shelved) -> Bool { a.since < b.since }
