// What the relay knows that each village holds. It goes by what the village itself has said, and
// never guesses that a packet was overheard.
import ./packet { PacketId, Station, VillageId }
import ./pool { keep_time }
import ./sessions { Sessions }

// The rest of the village's promise is a margin, for its report and then the mix to cross the air.
const trust_time = keep_time / 2

pub type Holdings {
  pub readonly sessions: Sessions = Sessions.new(),
  pub readonly trusted_until: Map<(Station, PacketId), MonotonicTime> = Map(),
}

pub fn Holdings.new() -> Holdings { Holdings {} }

pub fn Holdings.holds(self, village: VillageId, id: PacketId, now: MonotonicTime) -> Bool {
  session = @sessions.running.get(village) else return false
  @trusted_until.get((Station { village, session }, id)) is some(until) and now < until
}

// If the village has restarted, what it said in its earlier session no longer counts.
pub fn Holdings.heard_from(edit self, station: Station, now: MonotonicTime) {
  claim every id: PacketId, time: MonotonicTime {
    if @holds(station.village, id, time) { (old @trusted_until).has((station, id)) }
  }

  @sessions.heard_from(station, now)
}

// Notes that the station has just sent the packet, or reported that it holds it.
pub fn Holdings.record(edit self, station: Station, id: PacketId, now: MonotonicTime) {
  // It isn't trusted for longer than the village keeps the packet.
  claim not @holds(station.village, id, now + keep_time)

  // Nothing is concluded about any other packet or station.
  claim every key: (Station, PacketId) {
    key == (station, id) or @trusted_until.get(key) == (old @trusted_until).get(key)
  }

  @heard_from(station, now)
  @trusted_until[(station, id)] = now + trust_time
}

pub fn Holdings.forget_expired(edit self, now: MonotonicTime) {
  @trusted_until.retain((_, until) => now < until)
}
