import ./samples { at, sample }

test "the most urgent packet may be anywhere in any queue" {
  var queues = Queues.new()
  expect queues.most_urgent(_ => true) is none
  expect queues.add(sample(1, 2), at(0s), at(3s)) and queues.add(sample(2, 1), at(0s), at(2s))
  expect queues.add(sample(3, 1), at(0s), at(1s))
  expect queues.most_urgent(_ => true)?.packet == sample(3, 1)

  expect queues.remove(sample(3, 1).id) and not queues.remove(sample(3, 1).id)
  expect queues.most_urgent(_ => true)?.packet == sample(2, 1) and queues.size() == 2
}

test "a full queue doesn't affect another destination" {
  var queues = Queues.new()
  for number in 0..max_queue_size {
    expect queues.add(sample(1, 2, number: u32(number)), at(0s), at(0s))
  }

  expect not queues.add(sample(3, 2), at(0s), at(0s))
  expect queues.add(sample(3, 1), at(0s), at(0s))
}

test "a packet is given up only once its last attempt has had time to be answered" {
  var queues = Queues.new()
  (id, patience) = (sample(1, 2).id, Patience { max_attempts: 2 })
  expect queues.add(sample(1, 2), at(0s), at(0s))
  queues.mark_sent([id], at(1s))
  expect queues.give_up(patience, at(1s)).is_empty()
  queues.mark_sent([id], at(2s))
  expect queues.give_up(patience, at(1999ms)).is_empty()
  expect queues.give_up(patience, at(2s)) == [id] and queues.size() == 0
}

test "a packet's hold runs from when it was taken, and only runs out while it's held" {
  var queues = Queues.new()
  (held, spared) = (sample(1, 2), sample(3, 2))
  patience = Patience { max_attempts: 2, max_hold: 1m }
  for packet in [held, spared, sample(2, 1)] { expect queues.add(packet, at(1s), at(2s)) }
  expect queues.hold(2, [spared.id]) == [held.id] and queues.count_held() == 1
  expect queues.give_up(patience, at(61s - 1us)).is_empty()

  queues.release(2, 2, at(61s))
  expect queues.give_up(patience, at(61s)).is_empty() and queues.count_held() == 0
  expect queues.hold(2, [spared.id]).is_empty() and queues.give_up(patience, at(61s)) == [held.id]
}

test "a released packet is due at once, unless it has no attempts left" {
  (max_attempts, is_ready) = each((2, true), (1, false))
  var queues = Queues.new()
  id = sample(1, 2).id
  expect queues.add(sample(1, 2), at(0s), at(0s))
  queues.mark_sent([id], at(3s))
  expect queues.hold(2, []) == [id]
  queues.release(2, max_attempts, at(1s))
  expect queues.find(id)?.is_ready(at(1s)) == is_ready
}
