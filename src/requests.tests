// Returns whether none of its own requests is open, and no other node's is waiting.
pub fn are_all_closed(requests: Requests) -> Bool {
  not requests.has_waiting() and requests.attempts.all((_, attempt) => attempt is not :open)
}

test "of two requests that cross, the higher node's waits until the lower node's is closed" {
  var room = Room.new(9, Map()), requests = Requests.new(1)
  for other in [NodeId(0), 2] { requests.open(other) }
  expect requests.answer(:asked(2, 3), edit room, reserved: 0) == []
  expect requests.answer(:letter_read, edit room, reserved: 0) == []
  expect requests.answer(:asked(0, 3), edit room, reserved: 0) == [Grant { to: 0, places: 3 }]

  requests.close(2)
  expect requests.answer(:closed(2), edit room, reserved: 0) == [Grant { to: 2, places: 3 }]
}

test "a node that a promise shut out waits the next time, unless that promise was used" {
  var room = Room.new(2, Map()), requests = Requests.new(0)
  expect requests.answer(:asked(1, 5), edit room, reserved: 0) == [Grant { to: 1, places: 2 }]
  expect requests.answer(:asked(2, 1), edit room, reserved: 0) == [Grant { to: 2, places: 0 }]

  if each(false, true) {
    requests.note_promise_used()
    expect requests.answer(:asked(2, 1), edit room, reserved: 0) == [Grant { to: 2, places: 0 }]
  } else {
    expect requests.answer(:asked(2, 1), edit room, reserved: 0) == []
    expect requests.answer(:letter_read, edit room, reserved: 0) == []
    room.move_in(1, [])
    expect requests.answer(:letter_read, edit room, reserved: 0) == [Grant { to: 2, places: 1 }]
  }

  expect are_all_closed(requests)
}
