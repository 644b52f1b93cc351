// What's going to happen, in the order that it will.

// Each case holds the position of what it's about.
pub type Action =
  | collect(Int)      // A customer comes for the parcel of this stay.
  | remind(Int, Int)  // This stay is due this one of the policy's reminders.
  | load(Int)         // This round leaves the depot.
  | stop(Int, Int)    // This round makes this one of its stops.
  | arrive(Int)       // The parcel that this overflow redirected reaches its next site.
  | drop_off(Int)     // A customer brings this parcel as a return.

pub data Event { at: Moment, action: Action }

pub type Agenda {
  events: Heap<Event>,
  // The event that was taken last, until it's finished. It still counts as being on the agenda.
  pub readonly current: ProofOnly<Event?>,
}
  claim is_heap(@events.items(), comes_first)

// How many times an event is on the agenda.
pub spec fn Agenda.count(self, event: Event) -> Int {
  opaque

  claim result >= Int(@current == event)

  @events.items().count_of(event) + Int(@current == event)
}

pub spec fn Agenda.has(self, event: Event) -> Bool { @count(event) > 0 }

pub fn Agenda.new() -> Agenda {
  claim result.current is none
  claim every event: Event { result.count(event) == 0 }

  Agenda { events: Heap(), current: proof_only(none) }
}

pub fn Agenda.add(edit self, at: Moment, action: Action) {
  claim @current == old @current
  claim every event: Event {
    @count(event) == (old self).count(event) + Int(event == Event { at, action })
  }

  @events.push(Event { at, action }, comes_first)
}

pub fn Agenda.next_time(self) -> Moment? {
  proved require @current is none
  claim every event: Event {
    if @has(event) { result is some(time) and time <= event.at }
  }

  @events.peek()?.at
}

// Takes the next event, unless it's at `end` or later.
pub fn Agenda.next_before(edit self, end: Moment) -> Event? {
  proved require @current is none
  claim @current == result
  claim every event: Event { @count(event) == (old self).count(event) }
  claim if result is some(next) { next.at < end }
  claim if result is some(next) {
    @has_nothing_before(next)
  } else {
    every event: Event {
      if @has(event) { event.at >= end }
    }
  }

  if (try @next_time()) >= end { return none }
  next = @events.pop(comes_first)
  @current = proof_only(next)
  next
}

// Marks the event that was taken as dealt with. This only matters to proofs.
pub fn Agenda.finish(edit self) {
  claim @current is none
  claim every event: Event {
    @count(event) == (old self).count(event) - Int(old @current == event)
  }

  @current = proof_only(none)
}

pub spec fn Agenda.has_nothing_before(self, first: Event) -> Bool {
  every event: Event {
    if @has(event) { is_no_later(first, event) }
  }
}

// At one moment, the customers come first, then the rounds, and then all else that brings a parcel.
spec fn is_no_later(a: Event, b: Event) -> Bool {
  a.at < b.at or (a.at == b.at and turn(a.action) <= turn(b.action))
}

spec fn turn(action: Action) -> Int {
  match action {
    :collect(_) | :remind(_, _) => 0
    :load(_) | :stop(_, _) => 1
    :arrive(_) | :drop_off(_) => 2
  }
}

fn comes_first(a: Event, b: Event) -> Bool {
  if a.at != b.at { a.at < b.at } else { rank(a.action) < rank(b.action) }
}

// Settles every tie, so that a result never depends on the order in which events were added.
// Customers collect first, and so free their doors for a courier who comes at the same moment.
fn rank(action: Action) -> (Int, Int, Int) {
  match action {
    :collect(stay) => (0, stay, 0)
    :remind(stay, position) => (1, stay, position)
    :load(round) => (2, round, 0)
    :stop(round, position) => (3, round, position)
    :arrive(overflow) => (4, overflow, 0)
    :drop_off(parcel) => (5, parcel, 0)
  }
}
