// The packets that a village has sent or overheard, which it keeps to decode mixes with.
import ./packet { Originals, Packet, PacketId, Payload }

// A village that says it has a packet promises to keep it for this long.
pub const keep_time = 10m

pub data Kept { payload: Payload, until: MonotonicTime }

pub type Pool { pub readonly kept: Map<PacketId, Kept> = Map() }

pub fn Pool.new() -> Pool { Pool {} }

pub fn Pool.has(self, id: PacketId) -> Bool { @kept.has(id) }

// The packet is here, and won't be forgotten by this time.
pub spec fn Pool.keeps(self, id: PacketId, time: MonotonicTime) -> Bool {
  @kept.get(id) is some(kept) and time < kept.until
}

// Every promise that the earlier pool had made for the next ten minutes still stands.
pub spec fn Pool.honors(self, earlier: Pool, now: MonotonicTime) -> Bool {
  every id: PacketId, time: MonotonicTime {
    if now <= time < now + 10m and earlier.keeps(id, time) { @keeps(id, time) }
  }
}

// The packet will be kept for the next ten minutes.
pub spec fn Pool.promises(self, id: PacketId, now: MonotonicTime) -> Bool {
  @kept.get(id) is some(kept) and kept.until == now + 10m
}

pub spec fn Pool.has_only(self, originals: Originals) -> Bool {
  every id, kept in @kept { originals.get(id) == kept.payload }
}

pub fn Pool.payload(self, id: PacketId) -> read Payload? { (try @kept.get(id)).payload }

pub fn Pool.keep(edit self, packet: Packet, now: MonotonicTime) {
  @kept[packet.id] = Kept { payload: packet.payload, until: now + keep_time }
}

pub fn Pool.forget_expired(edit self, now: MonotonicTime) {
  // Nothing is forgotten before the promised time.
  claim every id, kept in old @kept {
    if now < kept.until { @kept.get(id) == kept }
  }

  @kept.retain((_, kept) => now < kept.until)
}
