// How full each site was, worked out from the stays and the closures.

import ./calendar { Calendar }
import ./network { Network, Stay, fits_its_door }
import ./plan { Plan, Site }

// What a site holds once everything at this moment has happened, and until its next reading. Each
// parcel is counted once.
pub data Reading {
  at: Moment,
  // Parcels that can be collected, whose customers chose this site.
  waiting: Int = 0,
  // Parcels that can be collected, whose customers chose another.
  redirected: Int = 0,
  expired: Int = 0,
  returns: Int = 0,
  // Doors that are both closed and empty. One that's only barred isn't counted.
  closed: Int = 0,
}

type Content = waiting | redirected | expired | returns | closed
type Change { at: Moment, content: Content, amount: Int }

// A time when a door may start or stop being both closed and empty.
type DoorEvent { at: Moment, door: Int, kind: DoorEventKind }
type DoorEventKind = filled | emptied | closure_starts_or_ends

// Gives each site a reading for every moment at which its counts changed. Sites start empty.
pub fn readings(network: Network) -> List<List<Reading>> {
  plan = network.plan
  var changes = plan.sites.map(_ => List<Change>())
  for stay in network.stays { add_changes(edit changes[stay.site], plan, stay) }
  for site, events in door_events(network) {
    add_closed_changes(edit changes[site], network.calendar, site, events)
  }

  changes.map(of_site => running_totals(of_site.sorted_by(change => change.at)))
}

fn add_changes(edit changes: List<Change>, plan: Plan, stay: Stay) {
  proved require fits_its_door(plan, stay)

  var content = first_content(plan, stay)
  changes.push(Change { at: stay.placed_at, content, amount: 1 })
  if stay.expires_at is some(at) and at < (stay.ended_at else plan.ends_at) {
    changes.push(Change { at, content, amount: -1 })
    content = :expired
    changes.push(Change { at, content, amount: 1 })
  }

  if stay.ended_at is some(at) { changes.push(Change { at, content, amount: -1 }) }
}

fn first_content(plan: Plan, stay: Stay) -> Content {
  proved require fits_its_door(plan, stay)

  match plan.parcels[stay.parcel].kind {
    :customer_return => :returns
    :delivery if plan.is_redirected(stay.parcel, stay.site) => :redirected
    :delivery => :waiting
  }
}

// Gives the events of each site that has closures. One door's stays are listed in order.
fn door_events(network: Network) -> List<List<DoorEvent>> {
  claim result.size == network.plan.sites.size

  plan = network.plan
  var events = plan.sites.map(site => closure_events(site, plan.ends_at))
  for Stay { site, door, placed_at, ended_at, .. } in network.stays {
    if plan.sites[site].closures.is_empty() { continue }
    events[site].push(DoorEvent { at: placed_at, door, kind: :filled })
    if ended_at is some(at) { events[site].push(DoorEvent { at, door, kind: :emptied }) }
  }

  events
}

fn closure_events(site: Site, end: Moment) -> List<DoorEvent> {
  var events = List<DoorEvent>()
  for closure in site.closures {
    for at in [closure.starts_at, closure.ends_at] {
      if at >= end { continue }
      for door in closure.doors {
        events.push(DoorEvent { at, door, kind: :closure_starts_or_ends })
      }
    }
  }

  events
}

fn add_closed_changes(
  edit changes: List<Change>,
  calendar: Calendar,
  site: Int,
  events: [DoorEvent],
) {
  var held = Set<Int>(), counted = Set<Int>()

  // The sort is stable, so a door that's emptied and filled at one moment ends up as it should.
  for DoorEvent { at, door, kind } in events.sorted_by(event => event.at) {
    match kind {
      :filled => held.add(door)
      :emptied => held.swap_remove(door)
      :closure_starts_or_ends => {}
    }

    counts = not held.has(door) and calendar.is_closed(site, door, at)
    if counts == counted.has(door) { continue }
    if counts { counted.add(door) } else { counted.swap_remove(door) }
    changes.push(Change { at, content: :closed, amount: if counts { 1 } else { -1 } })
  }
}

fn running_totals(changes: [Change]) -> List<Reading> {
  var totals = List<Reading>()
  for together in changes.chunks_by(change => change.at) {
    at = together[0].at
    before = if totals.last() is some(last) { Reading { ..last, at } } else { Reading { at } }
    var after = copy before
    for change in together { after.apply(change) }
    if after != before { totals.push(after) }
  }

  totals
}

fn Reading.apply(edit self, change: Change) {
  match change.content {
    :waiting => @waiting += change.amount
    :redirected => @redirected += change.amount
    :expired => @expired += change.amount
    :returns => @returns += change.amount
    :closed => @closed += change.amount
  }
}
