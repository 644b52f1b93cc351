import ./samples { hour }

test "events come by time, then by kind, then by number, and stop at the end" {
  events = [
    Event { at: hour(1), action: :stop(7, 0) },
    Event { at: hour(2), action: :collect(9) },
    Event { at: hour(2), action: :load(8) },
    Event { at: hour(2), action: :stop(0, 1) },
    Event { at: hour(2), action: :stop(0, 2) },
    Event { at: hour(2), action: :stop(1, 0) },
  ]

  var agenda = Agenda.new()
  agenda.add(hour(3), :collect(0))
  for event in reverse events { agenda.add(event.at, event.action) }

  for event in events {
    expect agenda.next_before(hour(3)) == event
    agenda.finish()
  }

  expect agenda.next_before(hour(3)) is none
}
