// The frames that go on the air, and their bytes. Every byte costs airtime, so fields have no tags.
//
//   hello      1, station
//   holding    2, station, id
//   offer      3, id, wait limit in ms (2), payload
//   broadcast  4, label count (1), receipt count (1), labels, receipts (an id each), mixed bytes
//
// A station is its village (1) and session (4). An id is the sender's station, the destination (1)
// and a number (4). A label is an id and a size (2). Numbers are big-endian, and each frame ends
// with a CRC-32 of the rest.
import crc
import cursor { Cursor }
import ./mix { Label, Mix }
import ./packet { Packet, PacketId, Payload, PayloadSize, Station, max_payload_bytes }

// With these, the largest frame fits in one unfragmented datagram.
pub const max_labels = 16
pub const max_receipts = 16
pub const max_frame_bytes = broadcast_size(max_labels, max_receipts, max_payload_bytes)

// A packet on its way to the relay, and how long its sender lets it wait there for a partner.
pub data Offer { packet: Packet, max_wait_ms: u16 }

// What the relay transmits. A receipt tells a packet's sender that it can stop offering it.
pub data Broadcast { mix: Mix, receipts: List<PacketId> }
  where mix.labels.size <= max_labels and receipts.size <= max_receipts

pub type Frame =
  | hello(Station)              // The station has started, or got a mix that it couldn't decode.
  | holding(Station, PacketId)  // From the packet's destination, this is the acknowledgment.
  | offer(Offer)
  | broadcast(Broadcast)

type Malformed {}

pub fn broadcast_size(labels: u8, receipts: u8, mixed_bytes: PayloadSize) -> Size {
  7 + 12 * Int(labels) + 10 * Int(receipts) + mixed_bytes
}

pub fn Broadcast.size(self) -> Size {
  broadcast_size(u8(@mix.labels.size), u8(@receipts.size), @mix.bytes.size)
}

fn put_station(edit out: List<u8>, station: Station) {
  out.push(station.village)
  out.put_be32(station.session)
}

fn put_id(edit out: List<u8>, id: PacketId) {
  put_station(edit out, id.from)
  out.push(id.to)
  out.put_be32(id.number)
}

fn put_broadcast(edit out: List<u8>, broadcast: Broadcast) {
  out.push(u8(broadcast.mix.labels.size))
  out.push(u8(broadcast.receipts.size))
  for label in broadcast.mix.labels {
    put_id(edit out, label.id)
    out.put_be16(u16(label.size))
  }

  for id in broadcast.receipts { put_id(edit out, id) }
  out.extend(broadcast.mix.bytes)
}

pub fn encode(frame: Frame) -> List<u8> {
  // The relay is charged airtime for every byte that it sends.
  claim if frame is :broadcast(broadcast) { result.size == broadcast.size() }

  var out = List<u8>()
  match frame {
    :hello(station) => {
      out.push(1)
      put_station(edit out, station)
    }
    :holding(station, id) => {
      out.push(2)
      put_station(edit out, station)
      put_id(edit out, id)
    }
    :offer(offer) => {
      out.push(3)
      put_id(edit out, offer.packet.id)
      out.put_be16(offer.max_wait_ms)
      out.extend(offer.packet.payload)
    }
    :broadcast(broadcast) => {
      out.push(4)
      put_broadcast(edit out, broadcast)
    }
  }

  out.put_be32(crc.crc32(0, out))
  out
}

fn read_station(edit input: Cursor) -> Station {
  Station { village: input.u8(), session: input.be32() }
}

fn read_id(edit input: Cursor) -> PacketId {
  PacketId { from: read_station(edit input), to: input.u8(), number: input.be32() }
}

fn read_payload(edit input: Cursor) -> Payload {
  if input.remaining() > max_payload_bytes { fail Malformed {} }
  copy input.bytes(input.remaining())
}

fn read_offer(edit input: Cursor) -> Offer {
  id = read_id(edit input)
  max_wait_ms = input.be16()
  Offer { packet: Packet { id, payload: read_payload(edit input) }, max_wait_ms }
}

fn read_broadcast(edit input: Cursor) -> Broadcast {
  label_count = input.u8()
  receipt_count = input.u8()
  if label_count > max_labels or receipt_count > max_receipts { fail Malformed {} }

  var labels = List<Label>(), receipts = List<PacketId>()
  for _ in 0..label_count {
    id = read_id(edit input)
    labels.push(Label { id, size: PayloadSize.of(input.be16()) else fail Malformed {} })
  }

  for _ in 0..receipt_count { receipts.push(read_id(edit input)) }
  bytes = read_payload(edit input)
  if labels.any(label => label.size > bytes.size) { fail Malformed {} }
  Broadcast { mix: Mix { labels, bytes }, receipts }
}

fn read_frame(edit input: Cursor) -> Frame {
  match input.u8() {
    1 => :hello(read_station(edit input))
    2 => :holding(read_station(edit input), read_id(edit input))
    3 => :offer(read_offer(edit input))
    4 => :broadcast(read_broadcast(edit input))
    else => fail Malformed {}
  }
}

// Returns none for noise, and for a frame that was damaged on the way.
pub fn decode(bytes: [u8]) -> Frame? {
  claim never panics

  checksum = try bytes.be32(bytes.size - 4)
  body = bytes[..bytes.size - 4]
  if crc.crc32(0, body) != checksum { return none }

  var input = cursor.new(body)
  frame = read_frame(edit input) catch _ { return none }
  if input.is_at_end() { frame } else { none }
}
