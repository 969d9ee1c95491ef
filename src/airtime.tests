import ./samples { at }

// At this rate a byte takes a millisecond, and the largest frame takes 1,383 ms.
fn three_seconds_a_minute() -> Airtime {
  Airtime.new(Allowance { airtime: 3s, period: 1m, bit_rate: 8000 })
}

expect time_on_air(120, 9600) == 100ms
expect time_on_air(1, 1_000_000_000) == 1us

test "the radio is busy until its frame has ended" {
  var airtime = three_seconds_a_minute()
  expect airtime.spend(500, at(0s)) == 500ms
  expect not airtime.is_free(at(499ms)) and airtime.is_free(at(500ms))
}

test "a spent allowance comes back a period after its oldest frame" {
  var airtime = three_seconds_a_minute()
  _ = airtime.spend(1000, at(0s))
  _ = airtime.spend(617, at(10s))
  expect airtime.free_at == at(10s + 617ms)  // There's just room for the largest frame.
  _ = airtime.spend(20, at(20s))
  expect airtime.free_at == at(61s)
}

test "the radio is free as soon as the largest frame would fit" (frames: List<(FrameSize, u16)>) {
  var airtime = three_seconds_a_minute(), now = at(0s), sent = List<(MonotonicTime, Int)>()
  for (size, pause_ms) in frames {
    now = max(now + Int(pause_ms) * 1ms, airtime.free_at)
    _ = airtime.spend(size, now)
    end = now + size * 1ms
    sent.push((end, size))

    free_at = airtime.free_at
    expect free_at >= end and bytes_since(sent, free_at - 1m) + 1383 <= 3000
    expect free_at == end or bytes_since(sent, free_at - 1m - 1us) + 1383 > 3000
  }
}

test "a resumed account is free when the one that it carries on from is" (
  frames: List<(FrameSize, u16)>,
) {
  var airtime = three_seconds_a_minute(), now = at(0s), bursts = List<Burst>()
  for (size, pause_ms) in frames {
    now = max(now + Int(pause_ms) * 1ms, airtime.free_at)
    bursts.push(Burst { start: now, length: airtime.spend(size, now) })
    expect Airtime.resume(airtime.allowance, bursts).free_at == airtime.free_at
  }
}

test "what a larger allowance spent keeps the radio silent for no more than a period" {
  bursts = List.filled_by(30, i => Burst { start: at(i * 1s), length: 1s })
  expect Airtime.resume(three_seconds_a_minute().allowance, bursts).free_at == at(29s + 1m)
}

test "a forecast is what spending would do" (
  sent: List<(FrameSize, u16)>,
  planned: List<FrameSize>,
  pause_ms: u16,
) {
  var airtime = three_seconds_a_minute(), now = at(0s)
  for (size, gap_ms) in sent {
    now = max(now + Int(gap_ms) * 1ms, airtime.free_at)
    _ = airtime.spend(size, now)
  }

  now += Int(pause_ms) * 1ms
  starts = airtime.forecast(planned.map(size => size * 1ms), now)
  expect starts.size == planned.size
  for i, size in planned {
    expect starts[i] == max(now, airtime.free_at)
    _ = airtime.spend(size, starts[i])
  }
}

fn bytes_since(sent: [(MonotonicTime, Int)], since: MonotonicTime) -> Int {
  sent.sum(((end, size)) => if end > since { size } else { 0 })
}
