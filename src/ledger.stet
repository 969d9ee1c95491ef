// What the relay has to remember across a restart. It changes only by entries, which are saved.
//
// Times count from the start of the run, on the steady clock. So the date only has to say how long
// it was from one run's last save to the next run's start.
import bytes { Bytes }
import ./airtime { Allowance, Burst }
import ./packet { Packet, PacketId }
import ./relay { Outgoing, Retry }

// Frames that end in the same thousandth of a period are saved as one, which ends with the last.
const slots_per_period = 1000

pub data Spent { end: Duration, length: Duration } where length >= 0s

pub type Entry =
  | planned(Outgoing?)  // This may go at any moment, in place of what was planned before.
  | sent(Duration)      // The planned frame started at this time.
  | finished(PacketId)  // It was acknowledged, or reported as given up.
  | spent(Spent)        // This and the next stand for older entries, when the journal is rewritten.
  | unfinished(Retry)

// What's saved at one time.
pub data Record { uptime: Duration, date: Moment, entries: List<Entry> }

pub Record is Bytes { is_saved = true }

pub type Ledger {
  period: Duration,
  pub readonly planned: Outgoing? = none,
  pub readonly unfinished: Map<PacketId, Retry> = Map(),
  spent: Deque<Spent> = Deque(),
}

pub fn Ledger.new(period: Duration) -> Ledger { Ledger { period } }

// When nothing is known of earlier runs, they may just have used the whole allowance.
pub fn Ledger.spent_in_full(allowance: Allowance) -> Ledger {
  var ledger = Ledger.new(allowance.period)
  ledger.apply(:spent(Spent { end: 0s, length: allowance.airtime }))
  ledger
}

// Returns the ledger for a run that starts on this date, after one that saved these records.
pub fn Ledger.resume(period: Duration, records: [Record], date: Moment) -> Ledger {
  var ledger = Ledger.new(period)
  last = records.last() else return ledger
  for record in records {
    for entry in record.entries { ledger.apply(entry) }
  }

  restart = last.uptime + max(date - last.date, 0s)
  ledger.spent = Deque.of(ledger.spent.map(spent => Spent { ..spent, end: spent.end - restart }))

  // Nothing says how long the last save took, so a planned frame may only just have started.
  ledger.apply(:sent(0s))
  ledger
}

pub fn Ledger.apply(edit self, entry: Entry) {
  // A packet is kept from when it's sent until it's finished.
  claim if entry is :sent(_) and old @planned is some(frame) {
    every packet in frame.packets { @unfinished.has(packet.id) }
  }

  claim every id, _ in old @unfinished { @unfinished.has(id) or entry == :finished(id) }

  match entry {
    :planned(frame) => @planned = frame
    :sent(start) => {
      while @spent.first() is some(oldest) and oldest.end + @period <= start {
        _ = @spent.pop_front()
      }

      frame = @planned.take() else return
      @charge(Spent { end: start + frame.length, length: frame.length })
      @count_attempt(frame.packets)
    }
    :finished(id) => _ = @unfinished.swap_remove(id)
    :spent(spent) => @spent.push_back(spent)
    :unfinished(retry) => @unfinished[retry.packet.id] = retry
  }
}

fn Ledger.count_attempt(edit self, packets: [Packet]) {
  ids = packets.map(packet => packet.id)
  for packet in packets {
    if edit @unfinished.get(packet.id) is some(retry) {
      retry.attempts += 1
      retry.mixed_with.extend(ids)
    } else {
      @unfinished[packet.id] = Retry { packet, attempts: 1, mixed_with: ids }
    }
  }
}

fn Ledger.slot(self, spent: Spent) -> Int {
  spent.end.micros().floor_div(@period.micros() / slots_per_period + 1)
}

fn Ledger.charge(edit self, take spent: Spent) {
  if @spent.last() is some(last) and @slot(last) == @slot(spent) {
    spent.length += last.length
    _ = @spent.pop_back()
  }

  @spent.push_back(spent)
}

// Returns entries that would make a new ledger the same as this one.
pub fn Ledger.entries(self) -> List<Entry> {
  @spent.map(spent => Entry.spent(spent))
    + @unfinished.map((_, retry) => Entry.unfinished(retry))
    + [Entry.planned(@planned)]
}

pub fn Ledger.bursts(self, started: MonotonicTime) -> List<Burst> {
  @spent.map(spent => Burst { start: started + spent.end - spent.length, length: spent.length })
}
