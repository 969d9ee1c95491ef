import system { FakeDisk }
import ./journal { Journal }
import ./samples { at, held_journal, sample }

with Fs, Disk, FileInfo, FileControl = FakeDisk.new()

const noon = Moment.from_seconds(1_800_000_000)

fn frame_of(length: Duration) -> Entry { :planned(Outgoing { packets: [], length }) }

// The entries were saved at noon, 10 s into a run.
fn resumed(entries: List<Entry>, date: Moment) -> Ledger {
  Ledger.resume(1m, [Record { uptime: 10s, date: noon, entries }], date)
}

test "a frame ages by the time spent off, and not at all if the date has gone back" {
  (date, start) = each((noon, -2s), (noon + 30s, -32s), (noon - 1h, -2s))
  ledger = resumed([frame_of(1s), :sent(8s)], date)
  expect ledger.bursts(at(0s)) == [Burst { start: at(start), length: 1s }]
  expect resumed([frame_of(1s), :sent(8s)], noon + 59s).bursts(at(0s)).is_empty()
}

test "a frame that was planned last is charged from the restart, unless it was withdrawn" {
  expect resumed([frame_of(2s), frame_of(1s)], noon + 1h).bursts(at(0s))
    == [Burst { start: at(0s), length: 1s }]
  expect resumed([frame_of(1s), :planned(none)], noon).bursts(at(0s)).is_empty()
}

test "a packet keeps its attempts and its partners until it's finished, even through a rewrite" {
  (salt, rice) = (sample(1, 2, "salt"), sample(2, 1, "rice"))
  mix = Entry.planned(Outgoing { packets: [salt, rice], length: 1s })
  retry = Entry.planned(Outgoing { packets: [salt], length: 1s })
  ledger = resumed([mix, :sent(1s), :finished(rice.id), retry], noon)
  expect ledger.unfinished.values() == [
    Unfinished { packet: salt, taken_at: 0s, attempts: 2, mixed_with: [salt.id, rice.id, salt.id] },
  ]

  var rewritten = Ledger.new(1m)
  for entry in ledger.entries() { rewritten.apply(entry) }
  expect rewritten == ledger
}

test "a fast radio's frames are all charged, in about a thousand entries" {
  var ledger = Ledger.new(1m)
  for number in 0..100_000 {
    ledger.apply(frame_of(100us))
    ledger.apply(:sent(number * 1ms))
  }

  expect ledger.entries().size <= 1004
  charged = ledger.bursts(at(0s)).sum(burst => burst.length.micros()) * 1us
  expect 6s <= charged <= 6007ms
}

test "a packet ages by the time spent off, or from the last save if its intake wasn't saved" {
  (date, off) = each((noon + 30s, 30s), (noon - 1h, 0s))
  (salt, rice) = (sample(1, 2, "salt"), sample(2, 1, "rice"))
  intakes = Entry.intakes([Intake { id: rice.id, taken_at: 3s }])
  ledger = resumed([intakes, :planned(Outgoing { packets: [salt, rice], length: 1s })], date)
  expect ledger.packets().map(kept => (kept.packet, kept.taken_at))
    == [(rice, -7s - off), (salt, -off)]
}

test "a packet that was saved whole before --hold counts as taken at the last save" {
  old_entry = Entry.unfinished(SavedPacket { packet: sample(1, 2), attempts: 1, mixed_with: [] })
  expect resumed([old_entry], noon + 30s).packets().map(kept => kept.taken_at) == [-30s]
}

test "held packets keep their order, and one counts as held until it's broadcast" {
  packets = List.filled_by(4, number => sample(1, 2, number: u32(number)))
  held = packets.map(packet => {
    Entry.unfinished(SavedPacket {
      packet,
      attempts: 0,
      mixed_with: [],
      taken_at: 1s,
      was_held: true,
    })
  })

  next = Entry.planned(Outgoing { packets: [packets[1]], length: 1s })
  kept = resumed(held + [:finished(packets[0].id), next], noon).packets()
  expect kept.map(one => one.packet) == packets[1..]
  expect kept.map(one => one.was_held) == [false, true, true]
}

test "a village's silence lasts until it's heard, even through a rewrite" {
  unanswered = Unanswered { broadcasts: 3, last_end: 4s, is_away: true }
  ledger = resumed(
    [:unanswered(2, unanswered), :unanswered(3, unanswered), :unanswered(3, none)],
    noon + 5s,
  )

  expect ledger.silences(at(0s))
    == Map.of_pairs([(u8(2), Silence { broadcasts: 3, last_end: at(-11s), is_away: true })])

  var rewritten = Ledger.new(1m)
  for entry in ledger.entries() { rewritten.apply(entry) }
  expect rewritten == ledger
}

test "the turns are as the last frame left them, even through a rewrite" {
  (first, second) = (Turns { backlog_passes: 3 }, Turns { has_just_identified: true })
  frames = [first, second].map(turns => Entry.planned(Outgoing { packets: [], length: 1s, turns }))
  expect resumed([frames[0], :sent(1s), frames[1], :planned(none)], noon).turns == first

  // A frame that was planned last may have gone.
  ledger = resumed([frames[0], :sent(1s), frames[1]], noon)
  var rewritten = Ledger.new(1m)
  for entry in ledger.entries() { rewritten.apply(entry) }
  expect ledger.turns == second and rewritten == ledger
}

// If this fails, the version that saved them may not open this one's folders.
test "an earlier version's records are written back as they were" {
  Fs.files["ridge/journal"] = held_journal
  records = Journal.open("ridge").read()
  expect records.size > 20
  for saved in records {
    expect bytes.try_decode<Record>(saved) is some(record) and bytes.encode(record) == saved
  }
}
