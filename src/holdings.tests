import ./samples { ack_of, at, overheard_by, sample }

const id = sample(1, 2).id

fn after_village_3_reports() -> Holdings {
  var holdings = Holdings.new()
  holdings.hear(overheard_by(3, id), at(0s))
  holdings
}

test "only the village that reported a packet is known to hold it" {
  holdings = after_village_3_reports()
  expect holdings.holds(3, id, at(1s))
  expect not holdings.holds(4, id, at(1s))
  expect not holdings.holds(3, sample(1, 2, number: 1).id, at(1s))
}

test "a report is trusted for five minutes" {
  var holdings = after_village_3_reports()
  holdings.forget_expired(at(5m - 1us))
  expect holdings.holds(3, id, at(5m - 1us)) and not holdings.holds(3, id, at(5m))
  holdings.forget_expired(at(5m))
  expect holdings.trusted_until.is_empty()
}

test "a village that has restarted holds nothing" {
  var holdings = after_village_3_reports()
  holdings.hear(:hello(Station { village: 3, session: 8 }), at(1s))
  expect not holdings.holds(3, id, at(1s))
}

test "an acknowledgment doesn't say that its village holds the packet" {
  var holdings = Holdings.new()
  holdings.hear(ack_of(id), at(0s))
  expect not holdings.holds(2, id, at(0s))
}
