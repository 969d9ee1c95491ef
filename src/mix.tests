import ./samples { at, sample }

fn pool_of(packets: [Packet]) -> Pool {
  var pool = Pool.new()
  for kept in packets { pool.keep(kept, at(0s)) }
  pool
}

test "a mix is the exclusive-or of its packets, and as long as the longest" {
  expect Mix.of([sample(1, 2, [0x0f, 0xff]), sample(2, 1, [0xff, 0x01, 0x07])]).bytes
    == [0xf0, 0xfe, 0x07]
}

test "a packet's own trailing zeros are kept, and the padding isn't" {
  short = sample(1, 2, [5, 0, 0])
  long = sample(2, 1, "a longer packet")
  expect Mix.of([short, long]).extract(0, pool_of([long])) == short
  expect Mix.of([short, long]).extract(1, pool_of([short])) == long
}

test "nothing comes out unless all the other packets are kept" {
  packets = [sample(1, 2), sample(2, 3), sample(3, 1)]
  expect Mix.of(packets).extract(0, pool_of([packets[each(1, 2)]])) is none
}

test "each packet comes back out of a mix" (payloads: List<Payload>) {
  packets = List.filled_by(payloads.size, i => sample(1, 2, payloads[i], u32(i)))
  mix = Mix.of(packets)
  for i, original in packets {
    expect mix.extract(i, pool_of(packets.filter(other => other.id != original.id))) == original
  }
}

test "a packet is kept for the promised time, and then forgotten" {
  var pool = pool_of([sample(1, 2)])
  pool.forget_expired(at(10m - 1us))
  expect pool.has(sample(1, 2).id)
  pool.forget_expired(at(10m))
  expect not pool.has(sample(1, 2).id)
}
