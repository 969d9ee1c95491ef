// What the relay has to remember across a restart. It changes only by entries, which are saved.
//
// Times count from the start of the run, on the steady clock. So the date only has to say how long
// it was from one run's last save to the next run's start.
import bytes { Bytes }
import ./absences { Silence }
import ./airtime { Allowance, Burst }
import ./packet { Packet, PacketId, VillageId }
import ./relay { Outgoing, Turns }
import ./unfinished { Intake, SavedPacket, Unfinished }

// Frames that end in the same thousandth of a period are saved as one, which ends with the last.
const slots_per_period = 1000

pub data Spent { end: Duration, length: Duration } where length >= 0s

// A village's silence, as it's saved.
pub data Unanswered { broadcasts: Size, last_end: Duration, is_away: Bool }

pub fn Unanswered.of(silence: Silence, started: MonotonicTime) -> Unanswered {
  Silence { broadcasts, last_end, is_away } = silence
  Unanswered { broadcasts, last_end: last_end - started, is_away }
}

pub type Entry =
  | planned(Outgoing?)  // This may go at any moment, in place of what was planned before.
  | sent(Duration)  // The planned frame started at this time.
  | finished(PacketId)  // It was acknowledged, or reported as given up.
  | spent(Spent)  // This stands for older entries, when the journal is rewritten.
  | unfinished(SavedPacket)  // So does this. It's also how a packet is saved when it's held.
  | intakes(List<Intake>)  // of the planned frame's packets
  | unanswered(VillageId, Unanswered?)  // With none, the village has been heard.
  | turns(Turns)  // This stands for the frames that were sent, when the journal is rewritten.

// What's saved at one time.
pub data Record { uptime: Duration, date: Moment, entries: List<Entry> }

pub Record is Bytes { is_saved = true }

pub type Ledger {
  period: Duration,
  pub readonly planned: Outgoing? = none,
  pub readonly unfinished: Map<PacketId, Unfinished> = Map(),
  pub readonly unanswered: Map<VillageId, Unanswered> = Map(),
  pub readonly turns: Turns = Turns {},  // as the last frame left them
  intakes: List<Intake> = [],
  spent: Deque<Spent> = Deque(),
}

pub fn Ledger.new(period: Duration) -> Ledger { Ledger { period } }

// When nothing is known of earlier runs, they may just have used the whole allowance.
pub fn Ledger.spent_in_full(allowance: Allowance) -> Ledger {
  var ledger = Ledger.new(allowance.period)
  ledger.apply(:spent(Spent { end: 0s, length: allowance.airtime }))
  ledger
}

// Returns the ledger for a run that starts on this date, after one that saved these records.
pub fn Ledger.resume(period: Duration, records: [Record], date: Moment) -> Ledger {
  var ledger = Ledger.new(period)
  last = records.last() else return ledger

  // A packet from before --hold counts as taken at the last save.
  undated_at = last.uptime
  for record in records {
    for entry in record.entries { ledger.apply(entry, undated_at) }
  }

  restart = last.uptime + max(date - last.date, 0s)
  ledger.spent = Deque.of(ledger.spent.map(spent => Spent { ..spent, end: spent.end - restart }))

  // Nothing says how long the last save took, so a planned frame may only just have started.
  ledger.apply(:sent(0s), undated_at)

  for _, edit kept in ledger.unfinished { kept.taken_at -= restart }
  for _, edit unanswered in ledger.unanswered { unanswered.last_end -= restart }
  ledger
}

// Only entries from before --hold need `undated_at`.
pub fn Ledger.apply(edit self, entry: Entry, undated_at: Duration = 0s) {
  // A packet is kept from when it's sent or held until it's finished.
  claim if entry is :sent(_) and old @planned is some(frame) {
    every packet in frame.packets { @unfinished.has(packet.id) }
  }

  claim if entry is :unfinished(saved) {
    @unfinished.get(saved.packet.id) is some(kept)
      and SavedPacket.of(kept) == SavedPacket { ..saved, taken_at: saved.taken_at else undated_at }
  }

  claim every id, _ in old @unfinished { @unfinished.has(id) or entry == :finished(id) }

  // The turns are as the last frame left them.
  claim if entry is :sent(_) and old @planned is some(frame) {
    @turns == frame.turns
  } else {
    @turns == old @turns or entry == :turns(@turns)
  }

  match entry {
    :planned(frame) => @planned = frame
    :sent(start) => {
      while @spent.first() is some(oldest) and oldest.end + @period <= start {
        _ = @spent.pop_front()
      }

      frame = @planned.take() else return
      @charge(Spent { end: start + frame.length, length: frame.length })
      @count_attempt(frame.packets, replace(edit @intakes, []), undated_at)
      @turns = frame.turns
    }
    :finished(id) => _ = @unfinished.swap_remove(id)
    :spent(spent) => @spent.push_back(spent)
    :unfinished(saved) => @keep(saved, undated_at)
    :intakes(intakes) => @intakes = intakes
    :unanswered(village, some(unanswered)) => @unanswered[village] = unanswered
    :unanswered(village, none) => _ = @unanswered.swap_remove(village)
    :turns(turns) => @turns = turns
  }
}

fn Ledger.keep(edit self, take saved: SavedPacket, undated_at: Duration) {
  id = saved.packet.id
  @unfinished[id] = saved.read(undated_at)
}

fn Ledger.count_attempt(edit self, packets: [Packet], intakes: [Intake], undated_at: Duration) {
  ids = packets.map(packet => packet.id)
  for packet in packets {
    if edit @unfinished.get(packet.id) is some(kept) {
      kept.count_attempt(ids)
    } else {
      intake = intakes.first_where(other => other.id == packet.id)
      @keep(SavedPacket.first_sent(packet, ids, intake), undated_at)
    }
  }
}

fn Ledger.slot(self, spent: Spent) -> Int {
  spent.end.micros().floor_div(@period.micros() / slots_per_period + 1)
}

fn Ledger.charge(edit self, take spent: Spent) {
  if @spent.last() is some(last) and @slot(last) == @slot(spent) {
    spent.length += last.length
    _ = @spent.pop_back()
  }

  @spent.push_back(spent)
}

// Returns entries that would make a new ledger the same as this one.
pub fn Ledger.entries(self) -> List<Entry> {
  @spent.map(spent => Entry.spent(spent))
    + @unfinished.map((_, kept) => Entry.unfinished(SavedPacket.of(kept)))
    + @unanswered.map((village, unanswered) => Entry.unanswered(village, unanswered))
    + [Entry.planned(@planned), Entry.intakes(@intakes), Entry.turns(@turns)]
}

// Returns the oldest first. The clock may not tell a sender's packets apart, but their numbers do.
pub fn Ledger.packets(self) -> List<Unfinished> {
  var packets = @unfinished.values()
  packets.sort_by(kept => (kept.taken_at, kept.packet.id.number))
  packets
}

pub fn Ledger.silences(self, started: MonotonicTime) -> Map<VillageId, Silence> {
  Map.of_pairs(@unanswered.map((village, unanswered) => {
    Unanswered { broadcasts, last_end, is_away } = unanswered
    (village, Silence { broadcasts, last_end: started + last_end, is_away })
  }))
}

pub fn Ledger.bursts(self, started: MonotonicTime) -> List<Burst> {
  @spent.map(spent => Burst { start: started + spent.end - spent.length, length: spent.length })
}
