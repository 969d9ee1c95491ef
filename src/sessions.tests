import ./samples { at }

// Returns the session that village 1 is believed to run, once these have been heard at these times.
fn running_after(heard: [(u32, Duration)]) -> u32? {
  var sessions = Sessions.new()
  for (session, elapsed) in heard {
    sessions.heard_from(Station { village: 1, session }, at(elapsed))
    sessions.heard_from(Station { village: 2, session: 9 }, at(elapsed))
  }

  expect sessions.running.get(2) == 9
  sessions.running.get(1)
}

test "a new session is believed at once" {
  expect running_after([(7, 0s)]) == 7 and running_after([(7, 0s), (3, 1s)]) == 3
}

test "after a late frame, neither session is believed until the newest is heard again" {
  expect running_after([(7, 0s), (8, 1s), (7, 2s)]) is none
  expect running_after([(7, 0s), (8, 1s), (7, 2s), (8, 3s)]) == 8
  expect running_after([(7, 0s), (8, 1s), (7, 2s), (9, 3s), (8, 4s)]) is none
}

test "a session that's still heard five minutes after a newer one is believed again" {
  expect running_after([(8, 0s), (7, 1s), (8, 1s + 5m - 1us)]) is none
  expect running_after([(8, 0s), (7, 1s), (8, 4m), (8, 1s + 5m)]) == 8
}
