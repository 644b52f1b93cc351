// What's going to happen, in the order that it will.

// Each case holds the position of what it's about.
pub type Action =
  | collect(Int)      // A customer comes for the parcel of this stay.
  | remind(Int, Int)  // This stay is due this one of the policy's reminders.
  | load(Int)         // This round leaves the depot.
  | stop(Int, Int)    // This round makes this one of its stops.
  | arrive(Int)       // The parcel that this overflow redirected reaches its next site.
  | drop_off(Int)     // A customer brings this parcel as a return.

pub data Event { at: Moment, action: Action }

pub type Agenda { events: Heap<Event> }

pub fn Agenda.new() -> Agenda { Agenda { events: Heap() } }

pub fn Agenda.add(edit self, at: Moment, action: Action) {
  @events.push(Event { at, action }, comes_first)
}

pub fn Agenda.next_time(self) -> Moment? { @events.peek()?.at }

// Takes the next event, unless it's at `end` or later.
pub fn Agenda.next_before(edit self, end: Moment) -> Event? {
  if (try @next_time()) >= end { return none }
  @events.pop(comes_first)
}

fn comes_first(a: Event, b: Event) -> Bool {
  if a.at != b.at { a.at < b.at } else { rank(a.action) < rank(b.action) }
}

// Settles every tie, so that a result never depends on the order in which events were added.
// Customers collect first, and so free their doors for a courier who comes at the same moment.
fn rank(action: Action) -> (Int, Int, Int) {
  match action {
    :collect(stay) => (0, stay, 0)
    :remind(stay, position) => (1, stay, position)
    :load(round) => (2, round, 0)
    :stop(round, position) => (3, round, position)
    :arrive(overflow) => (4, overflow, 0)
    :drop_off(parcel) => (5, parcel, 0)
  }
}
