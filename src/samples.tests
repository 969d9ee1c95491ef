// Values that many tests need.
import ./packet { Packet, PacketId, Station, VillageId }

pub fn at(elapsed: Duration) -> MonotonicTime { MonotonicTime.distant_past() + 24h + elapsed }

pub fn station(village: VillageId) -> Station { Station { village, session: 7 } }

pub fn sample(from: VillageId, to: VillageId, payload: [u8] = "hello", number: u32 = 0) -> Packet {
  Packet { id: PacketId { from: station(from), to, number }, payload }
}
