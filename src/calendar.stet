// The plan's closures and stops, in order of time, so that asking about a door is quick however
// many there are.

import ./plan { ClosureKind, Plan }
import ./rules/closures as rules

pub type Calendar {
  pub readonly plan: read Plan,
  // By site, door and kind. A closure that's within another is left out, so both the starts and the
  // ends are in order.
  spans: Map<(Int, Int, ClosureKind), List<Span>>,
  // For each site, when a courier stops there.
  stops: List<List<Moment>>,
}

type Span { starts_at: Moment, ends_at: Moment }

pub fn Calendar.new(plan: Plan) -> Calendar {
  proved require plan.is_valid()

  var spans = spans_by_door(plan)
  for _, edit of_door in spans { of_door = outermost(of_door) }
  Calendar { plan, spans, stops: stops_by_site(plan).map(times => times.sorted()) }
}

fn spans_by_door(plan: Plan) -> Map<(Int, Int, ClosureKind), List<Span>> {
  var spans = Map<(Int, Int, ClosureKind), List<Span>>()
  for number, site in plan.sites {
    for closure in site.closures {
      span = Span { starts_at: closure.starts_at, ends_at: closure.ends_at }
      for door in closure.doors {
        spans.get_or_insert((number, door, closure.kind), []).push(span)
      }
    }
  }

  spans
}

fn outermost(spans: [Span]) -> List<Span> {
  var kept = List<Span>()
  for span in spans.sorted_by(span => span.starts_at) {
    if kept.last() is some(last) and span.ends_at <= last.ends_at { continue }
    kept.push(span)
  }

  kept
}

fn stops_by_site(plan: Plan) -> List<List<Moment>> {
  proved require plan.is_valid()

  var stops = plan.sites.map(_ => List<Moment>())
  for round in plan.rounds {
    for stop in round.stops { stops[stop.site].push(stop.at) }
  }

  stops
}

// Says whether a door is neither closed nor barred to a parcel that comes at this time.
pub fn Calendar.is_open_to(self, parcel: Int, site: Int, door: Int, at: Moment) -> Bool {
  proved require 0 <= parcel < @plan.parcels.size and 0 <= site < @plan.sites.size
  claim result == rules.is_open_to(@plan, parcel, site, door, at)

  not @is_closed_by(:breakdown, site, door, at) and not @is_withheld(parcel, site, door, at)
}

pub fn Calendar.is_closed(self, site: Int, door: Int, at: Moment) -> Bool {
  claim result == rules.is_closed(@plan, site, door, at)

  @is_closed_by(:breakdown, site, door, at) or @is_closed_by(:withdrawal, site, door, at)
}

pub fn Calendar.is_closed_by(self, kind: ClosureKind, site: Int, door: Int, at: Moment) -> Bool {
  claim result == rules.is_closed_by(@plan, kind, site, door, at)

  @first_start(kind, site, door, at) is some(start) and start <= at
}

// Says whether a withdrawal closes a door, or bars it to a parcel that comes at this time.
pub fn Calendar.is_withheld(self, parcel: Int, site: Int, door: Int, at: Moment) -> Bool {
  proved require 0 <= parcel < @plan.parcels.size and 0 <= site < @plan.sites.size
  claim result
    == (rules.is_closed_by(@plan, :withdrawal, site, door, at)
      or rules.is_barred(@plan, parcel, site, door, at))

  // No stop is in time for a withdrawal that has begun.
  start = @first_start(:withdrawal, site, door, at) else return false
  not @is_cleared_by(parcel, site, at, start)
}

// Of a door's closures of one kind that aren't over by this time, gives the earliest start.
fn Calendar.first_start(self, kind: ClosureKind, site: Int, door: Int, at: Moment) -> Moment? {
  spans = try @spans.get((site, door, kind))
  spans.get(spans.partition_point(span => span.ends_at <= at))?.starts_at
}

fn Calendar.is_cleared_by(
  self,
  parcel: Int,
  site: Int,
  placed_at: Moment,
  deadline: Moment,
) -> Bool {
  proved require 0 <= parcel < @plan.parcels.size and 0 <= site < @plan.sites.size
  claim result == rules.is_cleared_by(@plan, parcel, site, placed_at, deadline)

  stops = @stops[site]
  last = stops.get(stops.partition_point(stop => stop <= deadline) - 1) else return false
  match @plan.parcels[parcel].kind {
    :delivery => last - placed_at >= @plan.policy.collection_period
    :customer_return => last > placed_at
  }
}
