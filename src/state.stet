// The relay's --state folder: a ledger, and the journal that it's saved in. Without --state there's
// no journal, so nothing is noted, and there's never anything to save.
import bytes
import ./absences { Absences }
import ./airtime { Allowance }
import ./journal { Damaged, Journal }
import ./ledger { Entry, Ledger, Record, Unanswered }
import ./packet { PacketId }
import ./queues { Waiting }
import ./relay { Outgoing, Policy, Relay }
import ./unfinished { Intake, SavedPacket }
import ./wire { Frame }

// Below this size, the journal isn't worth rewriting.
const small_journal_bytes = 16 * 1024

pub type State {
  journal: Journal?,
  pub readonly ledger: Ledger,
  started: MonotonicTime,
  saved_at: MonotonicTime,
  unsaved: List<Entry> = [],
  rewritten_size: Size = 0,  // the journal's, when it was last rewritten
  rewritten_packets: Size = 0,
}
  claim every method { @has_folder() == (old self).has_folder() }

  // Nothing counts as saved until `save` has been called since the ledger changed.
  claim every pub method except [save, close] {
    if @is_saved() { (old self).is_saved() and identical(@ledger, old @ledger) }
  }

fn encode(take entries: List<Entry>, started: MonotonicTime) -> List<u8> {
  bytes.encode(Record { uptime: Clock.monotonic() - started, date: Clock.now(), entries })
}

fn decode(record: [u8]) -> Record { bytes.try_decode<Record>(record) else fail Damaged {} }

fn read_ledger(journal: Journal, allowance: Allowance) -> Ledger {
  records = journal.read().map(record => decode(record)) catch Damaged(_) {
    Log.line("the saved state was damaged, so the relay has no packets, and is silent for a period")
    return Ledger.spent_in_full(allowance)
  }

  Ledger.resume(allowance.period, records, Clock.now())
}

// Fails if the folder can't be written, so that the relay doesn't find out only at its first frame.
pub fn State.open(folder: Path, allowance: Allowance) -> State {
  claim if succeeds { result.has_folder() }

  journal = Journal.open(folder)
  ledger = read_ledger(journal, allowance)
  started = Clock.monotonic()
  var state = State { journal, ledger, started, saved_at: started }
  state.save()
  state
}

pub fn State.without_folder(allowance: Allowance) -> State {
  started = Clock.monotonic()
  State { journal: none, ledger: Ledger.new(allowance.period), started, saved_at: started }
}

pub fn State.has_folder(self) -> Bool { @journal is not none }

pub fn State.resume_relay(self, policy: Policy, allowance: Allowance) -> Relay {
  (bursts, silences) = (@ledger.bursts(@started), @ledger.silences(@started))
  Relay.resume(policy, allowance, bursts, @ledger.packets(), @started, silences, @ledger.turns)
}

fn State.note(edit self, take entry: Entry) {
  if not @has_folder() { return }
  @ledger.apply(entry)
  @unsaved.push(entry)
}

// Notes which frame is to go next, if any. It mustn't go until it has been saved.
pub fn State.plan(edit self, relay: Relay, heard_until: MonotonicTime, now: MonotonicTime) {
  claim if @has_folder() { @ledger.planned == relay.upcoming(heard_until, now) }

  if @has_folder() { @note_planned(relay, relay.upcoming(heard_until, now)) }
}

fn State.note_planned(edit self, relay: Relay, take frame: Outgoing?) {
  claim if @has_folder() { @ledger.planned == old frame }

  if frame == @ledger.planned { return }
  if frame is some(next) {
    @note(:intakes(next.packets.map(packet => {
      @intake(relay, relay.queues.find(packet.id) else panic("only queued packets are planned"))
    })))
  }

  @note(:planned(frame))
}

fn State.intake(self, relay: Relay, waiting: Waiting) -> Intake {
  id = waiting.packet.id
  Intake { id, taken_at: waiting.taken_at - @started, is_tracked: relay.fates.is_tracked(id) }
}

// The packets have just been held. Their senders mustn't be told until they've been saved.
pub fn State.note_held(edit self, relay: Relay, ids: [PacketId]) {
  claim if @has_folder() {
    every id in ids { @ledger.unfinished.has(id) }
  }

  for id in ids {
    waiting = relay.queues.find(id) else panic("a packet that has just been held is queued")
    @note(:unfinished(SavedPacket.held(waiting, @intake(relay, waiting))))
  }
}

pub fn State.note_absences(edit self, absences: Absences) {
  claim identical(@ledger.unfinished, old @ledger.unfinished)

  for village in @ledger.unanswered.keys() {
    if not absences.silences.has(village) { @note(:unanswered(village, none)) }
  }

  for village, silence in absences.silences {
    unanswered = Unanswered.of(silence, @started)
    if @ledger.unanswered.get(village) != unanswered { @note(:unanswered(village, unanswered)) }
  }
}

pub fn State.note_sent(edit self, now: MonotonicTime) { @note(:sent(now - @started)) }

// A packet that's given up is only finished once its report has been printed.
pub fn State.finish(edit self, ids: [PacketId]) {
  for id in ids {
    if @ledger.unfinished.has(id) { @note(:finished(id)) }
  }
}

pub fn State.hear(edit self, frame: Frame) {
  if frame is :ack(ack) { @finish([ack.id]) }
}

pub fn State.is_saved(self) -> Bool { @unsaved.is_empty() }

// Says whether this frame may go.
pub fn State.has_saved(self, frame: Outgoing?) -> Bool { @is_saved() and @ledger.planned == frame }

// If the clock goes back between runs, a hold only counts the time up to the last save. So the time
// is saved now and then while packets are held, and soon enough for a short run to count too.
pub fn State.save_by(self, relay: Relay) -> MonotonicTime {
  if not relay.is_holding() { return MonotonicTime.distant_future() }
  @saved_at + (@saved_at - @started).clamp(1s, 1m)
}

// A rewrite takes longer than an append, so it waits until no frame is about to go.
fn State.is_rewrite_due(self) -> Bool {
  @ledger.planned is none
    and @journal is some(journal)
    and journal.size > small_journal_bytes
    and (journal.size > 2 * @rewritten_size or 2 * @ledger.unfinished.size < @rewritten_packets)
}

// A stop signal doesn't cut this short.
pub fn State.save(edit self) {
  claim if succeeds and @has_folder() { Journal.append returned _ or Journal.rewrite returned _ }

  is_rewrite_due = @is_rewrite_due()
  edit journal = @journal else return
  as_cleanup(() => {
    unsaved = replace(edit @unsaved, [])
    if is_rewrite_due or not journal.can_append() {
      journal.rewrite(encode(@ledger.entries(), @started))
      (@rewritten_size, @rewritten_packets) = (journal.size, @ledger.unfinished.size)
    } else {
      journal.append(encode(unsaved, @started))
    }
  })

  @saved_at = Clock.monotonic()
}

// Saves how the run ended: with these packets reported, and without any frame that it had planned.
pub fn State.close(edit self, reported: [PacketId]) {
  @finish(reported)
  if @ledger.planned is not none { @note(:planned(none)) }
  @save()
}
