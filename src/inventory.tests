import ./samples { ack_of, at, overheard_by, sample }

const id = sample(1, 2).id

fn after_village_3_reports() -> Inventory {
  var inventory = Inventory.new()
  inventory.hear(overheard_by(3, id), at(0s))
  inventory
}

test "only the village that reported a packet is known to have it" {
  inventory = after_village_3_reports()
  expect inventory.has(3, id, at(1s))
  expect not inventory.has(4, id, at(1s))
  expect not inventory.has(3, sample(1, 2, number: 1).id, at(1s))
}

test "a report is trusted for five minutes" {
  var inventory = after_village_3_reports()
  inventory.forget_expired(at(5m - 1us))
  expect inventory.has(3, id, at(5m - 1us)) and not inventory.has(3, id, at(5m))
  inventory.forget_expired(at(5m))
  expect inventory.trusted_until.is_empty()
}

test "a village that has restarted has nothing" {
  var inventory = after_village_3_reports()
  inventory.hear(:hello(Station { village: 3, session: 8 }), at(1s))
  expect not inventory.has(3, id, at(1s))
}

test "an acknowledgment doesn't say that its village keeps the packet" {
  var inventory = Inventory.new()
  inventory.hear(ack_of(id), at(0s))
  expect not inventory.has(2, id, at(0s))
}
