// The plan's closures and stops, in order of time, so that asking about a door is quick however
// many there are.

import ./plan { Closure, ClosureKind, Plan, Stop }
import ./rules/closures as rules
import ./rules/endings { courier_comes }

pub type Calendar {
  pub readonly plan: read Plan,
  // A closure that's within another is left out, so both the starts and the ends are in order.
  spans: Map<Subject, List<Span>>,
  // For each site, when a courier stops there.
  stops: List<List<Moment>>,
}
  claim has_the_closures(@plan, @spans)
  claim has_the_stops(@plan, @stops)
  claim @plan.is_valid()

// One kind of closure, of one door.
type Subject { site: Int, door: Int, kind: ClosureKind }
type Span { starts_at: Moment, ends_at: Moment }

spec fn has_the_closures(plan: Plan, spans: Map<Subject, List<Span>>) -> Bool {
  opaque

  (every subject, kept in spans {
    is_rising(kept) and every span in kept { is_listed(plan, subject, span) }
  })
    and every subject: Subject {
      every span: Span {
        if is_listed(plan, subject, span) {
          spans.get(subject) is some(kept) and covers(kept, span)
        }
      }
    }
}

spec fn has_the_stops(plan: Plan, stops: [List<Moment>]) -> Bool {
  opaque

  stops.size == plan.sites.size and every site, times in stops {
    times.is_sorted() and every time: Moment { times.has(time) == courier_comes(plan, site, time) }
  }
}

spec fn is_listed(plan: Plan, subject: Subject, span: Span) -> Bool {
  plan.sites.get(subject.site) is some(site)
    and any closure in site.closures { is_span_of(closure, subject, span) }
}

spec fn is_span_of(closure: Closure, subject: Subject, span: Span) -> Bool {
  rules.applies_to(closure, subject.kind, subject.door)
    and closure.starts_at == span.starts_at
    and closure.ends_at == span.ends_at
}

spec fn is_rising(spans: [Span]) -> Bool {
  every later, span in spans {
    every earlier in 0..later {
      spans[earlier].starts_at <= span.starts_at and spans[earlier].ends_at <= span.ends_at
    }
  }
}

spec fn covers(spans: [Span], inner: Span) -> Bool {
  any span in spans {
    span.starts_at <= inner.starts_at and inner.ends_at <= span.ends_at
  }
}

spec fn holds(spans: Map<Subject, List<Span>>, subject: Subject, span: Span) -> Bool {
  spans.get(subject) is some(all) and all.has(span)
}

pub fn Calendar.new(plan: Plan) -> Calendar {
  proved require plan.is_valid()
  claim identical(result.plan, plan)

  Calendar { plan, spans: outermost_spans(plan), stops: sorted_stops(plan) }
}

fn outermost_spans(plan: Plan) -> Map<Subject, List<Span>> {
  claim has_the_closures(plan, result)

  var spans = all_spans(plan)
  for _, edit of_door in spans { of_door = outermost(of_door) }
  spans
}

fn all_spans(plan: Plan) -> Map<Subject, List<Span>> {
  claim every subject: Subject {
    every span: Span {
      holds(result, subject, span) == is_listed(plan, subject, span)
    }
  }

  var spans = Map<Subject, List<Span>>()
  for number, site in plan.sites {
    for done, closure in site.closures {
      invariant every subject: Subject {
        every span: Span {
          holds(spans, subject, span)
            == if subject.site == number {
              any i in 0..done { is_span_of(site.closures[i], subject, span) }
            } else {
              subject.site < number and is_listed(plan, subject, span)
            }
        }
      }

      add_spans(edit spans, number, closure)
    }
  }

  spans
}

fn add_spans(edit spans: Map<Subject, List<Span>>, site: Int, closure: Closure) {
  claim every subject: Subject {
    every span: Span {
      holds(spans, subject, span)
        == (holds(old spans, subject, span)
          or (subject.site == site and is_span_of(closure, subject, span)))
    }
  }

  Closure { kind, doors, starts_at, ends_at } = closure
  for done, door in doors {
    invariant every subject: Subject {
      every span: Span {
        holds(spans, subject, span)
          == (holds(old spans, subject, span)
            or (subject.site == site
              and subject.kind == kind
              and doors[..done].has(subject.door)
              and span == Span { starts_at, ends_at }))
      }
    }

    spans.get_or_insert(Subject { site, door, kind }, []).push(Span { starts_at, ends_at })
  }
}

fn outermost(spans: [Span]) -> List<Span> {
  claim is_rising(result)
  claim every span in result { spans.has(span) }
  claim every span in spans { covers(result, span) }

  sorted = spans.sorted_by(span => span.starts_at)
  var kept = List<Span>()
  for done, span in sorted {
    invariant every other in kept {
      any i in 0..done { sorted[i] == other }
    }

    invariant every i in 0..done { covers(kept, sorted[i]) }

    if kept.last() is some(last) and span.ends_at <= last.ends_at { continue }
    kept.push(span)
  }

  kept
}

fn sorted_stops(plan: Plan) -> List<List<Moment>> {
  proved require plan.is_valid()
  claim has_the_stops(plan, result)

  var stops = plan.sites.map(_ => List<Moment>())
  for done, round in plan.rounds {
    invariant stops.size == plan.sites.size and every site, times in stops {
      every at: Moment {
        times.has(at) == any i in 0..done { plan.rounds[i].stops.has(Stop { site, at }) }
      }
    }

    for position, stop in round.stops {
      invariant stops.size == plan.sites.size and every site, times in stops {
        every at: Moment {
          times.has(at)
            == (round.stops[..position].has(Stop { site, at })
              or any i in 0..done { plan.rounds[i].stops.has(Stop { site, at }) })
        }
      }

      stops[stop.site].push(stop.at)
    }
  }

  stops.map(times => times.sorted())
}

// Says whether a door is neither closed nor barred to a parcel that comes at this time.
pub fn Calendar.is_open_to(self, parcel: Int, site: Int, door: Int, at: Moment) -> Bool {
  proved require 0 <= parcel < @plan.parcels.size and 0 <= site < @plan.sites.size
  claim result == rules.is_open_to(@plan, parcel, site, door, at)

  not @is_closed_by(:breakdown, site, door, at)
    and not @is_withdrawn_or_barred(parcel, site, door, at)
}

pub fn Calendar.is_closed(self, site: Int, door: Int, at: Moment) -> Bool {
  claim result == rules.is_closed(@plan, site, door, at)

  @is_closed_by(:breakdown, site, door, at) or @is_closed_by(:withdrawal, site, door, at)
}

pub fn Calendar.is_closed_by(self, kind: ClosureKind, site: Int, door: Int, at: Moment) -> Bool {
  claim result == rules.is_closed_by(@plan, kind, site, door, at)

  @first_start(kind, site, door, at) is some(start) and start <= at
}

// Says whether a withdrawal closes a door, or bars it to a parcel that comes at this time.
pub fn Calendar.is_withdrawn_or_barred(
  self,
  parcel: Int,
  site: Int,
  door: Int,
  at: Moment,
) -> Bool {
  proved require 0 <= parcel < @plan.parcels.size and 0 <= site < @plan.sites.size
  claim result
    == (rules.is_closed_by(@plan, :withdrawal, site, door, at)
      or rules.is_barred(@plan, parcel, site, door, at))

  // No stop is in time for a withdrawal that has begun.
  start = @first_start(:withdrawal, site, door, at) else return false
  not @is_cleared_by(parcel, site, at, start)
}

// Of a door's closures of one kind that aren't over by this time, gives the earliest start.
pub fn Calendar.first_start(self, kind: ClosureKind, site: Int, door: Int, at: Moment) -> Moment? {
  spec closures = @plan.sites.get(site)?.closures else []
  claim if result is some(start) {
    any closure in closures {
      rules.applies_to(closure, kind, door) and at < closure.ends_at and closure.starts_at == start
    }
  }

  claim every closure in closures {
    if rules.applies_to(closure, kind, door) and at < closure.ends_at {
      result is some(start) and start <= closure.starts_at
    }
  }

  prove every closure in closures {
    if rules.applies_to(closure, kind, door) {
      is_listed(
        @plan,
        Subject { site, door, kind },
        Span { starts_at: closure.starts_at, ends_at: closure.ends_at },
      )
    }
  }

  spans = try @spans.get(Subject { site, door, kind })
  spans.get(spans.partition_point(span => span.ends_at <= at))?.starts_at
}

fn Calendar.is_cleared_by(
  self,
  parcel: Int,
  site: Int,
  placed_at: Moment,
  deadline: Moment,
) -> Bool {
  proved require 0 <= parcel < @plan.parcels.size and 0 <= site < @plan.sites.size
  claim result == rules.is_cleared_by(@plan, parcel, site, placed_at, deadline)

  last = @last_stop(site, deadline) else return false
  match @plan.parcels[parcel].kind {
    :delivery => last - placed_at >= @plan.policy.collection_period
    :customer_return => last > placed_at
  }
}

// Gives a site's last stop that's no later than a deadline.
pub fn Calendar.last_stop(self, site: Int, deadline: Moment) -> Moment? {
  proved require 0 <= site < @plan.sites.size
  claim if result is some(last) { last <= deadline and courier_comes(@plan, site, last) }
  claim every time: Moment {
    if time <= deadline and courier_comes(@plan, site, time) {
      result is some(last) and time <= last
    }
  }

  stops = @stops[site]
  stops.get(stops.partition_point(stop => stop <= deadline) - 1)
}
