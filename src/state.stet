// The relay's --state folder: a ledger, and the journal that it's saved in.
import bytes
import ./airtime { Allowance }
import ./journal { Damaged, Journal }
import ./ledger { Entry, Ledger, Record }
import ./relay { Outgoing, Policy, Relay }

// The journal is rewritten once it has doubled, but it isn't worth it below this size.
const small_journal_bytes = 16 * 1024

pub type State {
  journal: Journal,
  ledger: Ledger,
  started: MonotonicTime,
  unsaved: List<Entry> = [],
  rewritten_size: Size = 0,
}

fn read_ledger(journal: Journal, allowance: Allowance) -> Ledger {
  records = journal.read()
      .map(record => { bytes.try_decode<Record>(record) else fail Damaged {} }) catch Damaged(_) {
    Log.line("the saved state was damaged, so the relay has no packets, and is silent for a period")
    return Ledger.spent_in_full(allowance)
  }

  Ledger.resume(allowance.period, records, Clock.now())
}

// Fails if the folder can't be written, so that the relay doesn't find out only at its first frame.
pub fn State.open(folder: Path, allowance: Allowance) -> State {
  journal = Journal.open(folder)
  ledger = read_ledger(journal, allowance)
  var state = State { journal, ledger, started: Clock.monotonic() }
  state.save()
  state
}

pub fn State.resume_relay(self, policy: Policy, allowance: Allowance) -> Relay {
  Relay.resume(policy, allowance, @ledger.bursts(@started))
}

fn State.note(edit self, take entry: Entry) {
  @ledger.apply(entry)
  @unsaved.push(entry)
}

// Says which frame is to go next, if any. It mustn't go until it has been saved.
pub fn State.plan(edit self, take frame: Outgoing?) {
  if frame != @ledger.planned { @note(:planned(frame)) }
}

pub fn State.note_sent(edit self, now: MonotonicTime) { @note(:sent(now - @started)) }

pub fn State.is_saved(self) -> Bool { @unsaved.is_empty() }

fn State.record(self, take entries: List<Entry>) -> List<u8> {
  bytes.encode(Record { uptime: Clock.monotonic() - @started, date: Clock.now(), entries })
}

// A rewrite takes longer than an append, so it waits until no frame is about to go.
fn State.is_rewrite_due(self) -> Bool {
  @ledger.planned is none and @journal.size > max(2 * @rewritten_size, small_journal_bytes)
}

// A stop signal doesn't cut this short.
pub fn State.save(edit self) {
  as_cleanup(() => {
    unsaved = replace(edit @unsaved, [])
    if @is_rewrite_due() or not @journal.can_append() {
      @journal.rewrite(@record(@ledger.entries()))
      @rewritten_size = @journal.size
    } else {
      @journal.append(@record(unsaved))
    }
  })
}

// Saves how the run ended, without any frame that it planned and didn't send.
pub fn State.close(edit self) {
  @plan(none)
  @save()
}
