// The relay's --state folder: a ledger, and the journal that it's saved in.
import bytes
import ./airtime { Allowance }
import ./journal { Damaged, Journal }
import ./ledger { Entry, Ledger, Record }
import ./packet { PacketId }
import ./relay { Outgoing, Policy, Relay }
import ./wire { Frame }

// Below this size, the journal isn't worth rewriting.
const small_journal_bytes = 16 * 1024

pub type State {
  journal: Journal,
  pub readonly ledger: Ledger,
  started: MonotonicTime,
  unsaved: List<Entry> = [],
  rewritten_size: Size = 0,  // the journal's, when it was last rewritten
  rewritten_packets: Size = 0,
}
  // Nothing counts as saved until `save` has been called since the ledger changed.
  claim every pub method except [save, close] {
    if @is_saved() { (old self).is_saved() and identical(@ledger, old @ledger) }
  }

fn decode(record: [u8]) -> Record { bytes.try_decode<Record>(record) else fail Damaged {} }

fn read_ledger(journal: Journal, allowance: Allowance) -> Ledger {
  records = journal.read().map(record => decode(record)) catch Damaged(_) {
    Log.line("the saved state was damaged, so the relay has no packets, and is silent for a period")
    return Ledger.spent_in_full(allowance)
  }

  Ledger.resume(allowance.period, records, Clock.now())
}

// Fails if the folder can't be written, so that the relay doesn't find out only at its first frame.
pub fn State.open(folder: Path, allowance: Allowance) -> State {
  journal = Journal.open(folder)
  ledger = read_ledger(journal, allowance)
  var state = State { journal, ledger, started: Clock.monotonic() }
  state.save()
  state
}

pub fn State.resume_relay(self, policy: Policy, allowance: Allowance) -> Relay {
  Relay.resume(policy, allowance, @ledger.bursts(@started), @ledger.unfinished.values(), @started)
}

fn State.note(edit self, take entry: Entry) {
  @ledger.apply(entry)
  @unsaved.push(entry)
}

// Says which frame is to go next, if any. It mustn't go until it has been saved.
pub fn State.plan(edit self, take frame: Outgoing?) {
  claim @ledger.planned == old frame

  if frame != @ledger.planned { @note(:planned(frame)) }
}

pub fn State.note_sent(edit self, now: MonotonicTime) { @note(:sent(now - @started)) }

// A packet that's given up is only finished once its report has been printed.
pub fn State.finish(edit self, ids: [PacketId]) {
  for id in ids {
    if @ledger.unfinished.has(id) { @note(:finished(id)) }
  }
}

pub fn State.hear(edit self, frame: Frame) {
  if frame is :holding(station, id) and station.village == id.to { @finish([id]) }
}

pub fn State.is_saved(self) -> Bool { @unsaved.is_empty() }

fn State.record(self, take entries: List<Entry>) -> List<u8> {
  bytes.encode(Record { uptime: Clock.monotonic() - @started, date: Clock.now(), entries })
}

// A rewrite takes longer than an append, so it waits until no frame is about to go.
fn State.is_rewrite_due(self) -> Bool {
  @ledger.planned is none
    and @journal.size > small_journal_bytes
    and (@journal.size > 2 * @rewritten_size or 2 * @ledger.unfinished.size < @rewritten_packets)
}

// A stop signal doesn't cut this short.
pub fn State.save(edit self) {
  claim if succeeds { Journal.append returned _ or Journal.rewrite returned _ }

  as_cleanup(() => {
    unsaved = replace(edit @unsaved, [])
    if @is_rewrite_due() or not @journal.can_append() {
      @journal.rewrite(@record(@ledger.entries()))
      (@rewritten_size, @rewritten_packets) = (@journal.size, @ledger.unfinished.size)
    } else {
      @journal.append(@record(unsaved))
    }
  })
}

// Saves how the run ended: with these packets reported, and without any frame that it had planned.
pub fn State.close(edit self, reported: [PacketId]) {
  @finish(reported)
  @plan(none)
  @save()
}
