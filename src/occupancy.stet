// How full each site was, worked out from the stays.

import ./network { Stay, fits_its_door }
import ./plan { Plan }

// What a site holds once everything at this moment has happened, and until its next reading. Each
// parcel is counted once.
pub data Reading {
  at: Moment,
  // Parcels that can be collected, whose customers chose this site.
  waiting: Int = 0,
  // Parcels that can be collected, whose customers chose another.
  redirected: Int = 0,
  expired: Int = 0,
  returns: Int = 0,
}

type Content = waiting | redirected | expired | returns
type Change { at: Moment, content: Content, amount: Int }

// Gives each site a reading for every moment at which its counts changed. Sites start empty.
pub fn readings(plan: Plan, stays: [Stay]) -> List<List<Reading>> {
  proved require every stay in stays { fits_its_door(plan, stay) }

  var changes = plan.sites.map(_ => List<Change>())
  for stay in stays { add_changes(edit changes[stay.site], plan, stay) }
  changes.map(of_site => running_totals(of_site.sorted_by(change => change.at)))
}

fn add_changes(edit changes: List<Change>, plan: Plan, stay: Stay) {
  proved require fits_its_door(plan, stay)

  var content = first_content(plan, stay)
  changes.push(Change { at: stay.placed_at, content, amount: 1 })
  if stay.expires_at is some(at) and at < (stay.ended_at else plan.ends_at) {
    changes.push(Change { at, content, amount: -1 })
    content = :expired
    changes.push(Change { at, content, amount: 1 })
  }

  if stay.ended_at is some(at) { changes.push(Change { at, content, amount: -1 }) }
}

fn first_content(plan: Plan, stay: Stay) -> Content {
  proved require fits_its_door(plan, stay)

  match plan.parcels[stay.parcel].kind {
    :customer_return => :returns
    :delivery if plan.is_redirected(stay.parcel, stay.site) => :redirected
    :delivery => :waiting
  }
}

fn running_totals(changes: [Change]) -> List<Reading> {
  var totals = List<Reading>()
  for together in changes.chunks_by(change => change.at) {
    at = together[0].at
    before = if totals.last() is some(last) { Reading { ..last, at } } else { Reading { at } }
    var after = copy before
    for change in together { after.apply(change) }
    if after != before { totals.push(after) }
  }

  totals
}

fn Reading.apply(edit self, change: Change) {
  match change.content {
    :waiting => @waiting += change.amount
    :redirected => @redirected += change.amount
    :expired => @expired += change.amount
    :returns => @returns += change.amount
  }
}
