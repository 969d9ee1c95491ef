import ./samples { at, sample }

const noon = Moment.from_seconds(1_800_000_000)

fn frame_of(length: Duration) -> Entry { :planned(Outgoing { packets: [], length }) }

// The entries were saved at noon, 10 s into a run.
fn resumed(entries: List<Entry>, date: Moment) -> Ledger {
  Ledger.resume(1m, [Record { uptime: 10s, date: noon, entries }], date)
}

test "a frame ages by the time spent off, and not at all if the date has gone back" {
  (date, start) = each((noon, -2s), (noon + 30s, -32s), (noon - 1h, -2s))
  ledger = resumed([frame_of(1s), :sent(8s)], date)
  expect ledger.bursts(at(0s)) == [Burst { start: at(start), length: 1s }]
  expect resumed([frame_of(1s), :sent(8s)], noon + 59s).bursts(at(0s)).is_empty()
}

test "a frame that was planned last is charged from the restart, unless it was withdrawn" {
  expect resumed([frame_of(2s), frame_of(1s)], noon + 1h).bursts(at(0s))
    == [Burst { start: at(0s), length: 1s }]
  expect resumed([frame_of(1s), :planned(none)], noon).bursts(at(0s)).is_empty()
}

test "a packet keeps its attempts and its partners until it's finished, even through a rewrite" {
  (salt, rice) = (sample(1, 2, "salt"), sample(2, 1, "rice"))
  mix = Entry.planned(Outgoing { packets: [salt, rice], length: 1s })
  retry = Entry.planned(Outgoing { packets: [salt], length: 1s })
  ledger = resumed([mix, :sent(1s), :finished(rice.id), retry], noon)
  expect ledger.unfinished.values()
    == [Retry { packet: salt, attempts: 2, mixed_with: [salt.id, rice.id, salt.id] }]

  var rewritten = Ledger.new(1m)
  for entry in ledger.entries() { rewritten.apply(entry) }
  expect rewritten == ledger
}

test "a fast radio's frames are all charged, in about a thousand entries" {
  var ledger = Ledger.new(1m)
  for number in 0..100_000 {
    ledger.apply(frame_of(100us))
    ledger.apply(:sent(number * 1ms))
  }

  expect ledger.entries().size <= 1003
  charged = ledger.bursts(at(0s)).sum(burst => burst.length.micros()) * 1us
  expect 6s <= charged <= 6007ms
}
