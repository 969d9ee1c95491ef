// What villages send to each other.
import bytes { Bytes }

// A packet and its headers have to fit in one frame, and so in one unfragmented datagram.
pub const max_payload_bytes = 1024

pub type VillageId = u8
pub type Payload = List<u8> where it.size <= max_payload_bytes
pub type PayloadSize = Int where 0 <= it <= max_payload_bytes

// One run of a village's program. The session is drawn at random when it starts, so a village that
// has restarted isn't taken to hold what it held before, and doesn't reuse a packet's id.
pub data Station { village: VillageId, session: u32 }

// A station numbers its packets from 0 for each destination.
pub data PacketId { from: Station, to: VillageId, number: u32 }

pub data Packet { id: PacketId, payload: Payload }

// For claims: the bytes that each packet had when its village sent it.
pub type Originals = Map<PacketId, Payload>

pub PacketId is Bytes

PacketId is Shown {
  fn text(self) -> LogLine { "packet {@number} from {@from.village} to {@to}" }
}
