// The packets that a village has sent or overheard, which it keeps to decode mixes with.
import ./packet { Packet, PacketId, Payload }

// A village that says it holds a packet promises to keep it for this long.
pub const keep_time = 10m

pub data Kept { payload: Payload, until: MonotonicTime }

pub type Pool { pub readonly kept: Map<PacketId, Kept> = Map() }

pub fn Pool.new() -> Pool { Pool {} }

pub fn Pool.has(self, id: PacketId) -> Bool { @kept.has(id) }

pub fn Pool.payload(self, id: PacketId) -> read Payload? { (try @kept.get(id)).payload }

pub fn Pool.keep(edit self, packet: Packet, now: MonotonicTime) {
  @kept[packet.id] = Kept { payload: packet.payload, until: now + keep_time }
}

pub fn Pool.forget_expired(edit self, now: MonotonicTime) {
  // Nothing is forgotten before the promised time.
  claim every id, kept in old @kept {
    if now < kept.until { @kept.get(id) == kept }
  }

  @kept.retain((_, kept) => now < kept.until)
}
