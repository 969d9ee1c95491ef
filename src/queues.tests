import ./samples { at, sample }

test "the most urgent packet may be anywhere in any queue" {
  var queues = Queues.new()
  expect queues.most_urgent() is none
  expect queues.add(sample(1, 2), at(3s)) and queues.add(sample(2, 1), at(2s))
  expect queues.add(sample(3, 1), at(1s))
  expect queues.most_urgent()?.packet == sample(3, 1)

  expect queues.remove(sample(3, 1).id) and not queues.remove(sample(3, 1).id)
  expect queues.most_urgent()?.packet == sample(2, 1) and queues.size() == 2
}

test "a full queue doesn't affect another destination" {
  var queues = Queues.new()
  for number in 0..max_queue_size { expect queues.add(sample(1, 2, number: u32(number)), at(0s)) }
  expect not queues.add(sample(3, 2), at(0s))
  expect queues.add(sample(3, 1), at(0s))
}

test "a packet is given up only once its last attempt has had time to be answered" {
  var queues = Queues.new()
  id = sample(1, 2).id
  expect queues.add(sample(1, 2), at(0s))
  queues.mark_sent([id], at(1s))
  expect queues.give_up(2, at(1s)).is_empty()
  queues.mark_sent([id], at(2s))
  expect queues.give_up(2, at(1999ms)).is_empty()
  expect queues.give_up(2, at(2s)) == [id] and queues.size() == 0
}
