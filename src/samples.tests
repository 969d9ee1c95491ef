// Values that many tests need.
import ./packet { Packet, PacketId, Station, VillageId }
import ./wire { Ack, Frame, Overheard }

pub fn at(elapsed: Duration) -> MonotonicTime { MonotonicTime.distant_past() + 24h + elapsed }

pub fn station(village: VillageId) -> Station { Station { village, session: 7 } }

pub fn sample(from: VillageId, to: VillageId, payload: [u8] = "hello", number: u32 = 0) -> Packet {
  Packet { id: PacketId { from: station(from), to, number }, payload }
}

pub fn ack_of(id: PacketId) -> Frame { :ack(Ack { station: station(id.to), id }) }

pub fn overheard_by(village: VillageId, id: PacketId) -> Frame {
  :overheard(Overheard { station: station(village), id })
}

// A relay with `--hold 1h --call-sign 9N1RA --identify-every 1s` saved this. It held `2 salt`,
// which it had broadcast, and `2 rice`, which it hadn't, and its last frame was a call sign.
pub const held_journal: [u8] = embed "golden/held.journal"
