// The frames that go on the air, and their bytes. Every byte costs airtime, so fields have no tags.
//
//   hello      1, station
//   holding    2, station, id
//   offer      3, id, wait limit in ms (2), payload
//   broadcast  4, label count (1), receipt count (1), labels, receipts (an id each), mixed bytes
//
// A station is its village (1) and session (4). An id is the sender's station, the destination (1)
// and a number (4). A label is an id and a size (2). Numbers are big-endian, and each frame ends
// with a CRC-32 of the rest.
import crc
import cursor { Cursor }
import ./mix { Label, Mix }
import ./packet { Packet, PacketId, Payload, PayloadSize, Station, max_payload_bytes }

// With these, the largest frame fits in one unfragmented datagram.
pub const max_labels = 16
pub const max_receipts = 16
pub const max_frame_bytes = broadcast_size(max_labels, max_receipts, max_payload_bytes)

// A packet on its way to the relay, and how long its sender lets it wait there for a partner.
pub data Offer { packet: Packet, max_wait_ms: u16 }

// What the relay transmits. A receipt tells a packet's sender that it can stop offering it.
pub data Broadcast { mix: Mix, receipts: List<PacketId> }
  where mix.labels.size <= max_labels and receipts.size <= max_receipts

pub type Frame =
  | hello(Station)              // The station has started, or got a mix that it couldn't decode.
  | holding(Station, PacketId)  // From the packet's destination, this is the acknowledgment.
  | offer(Offer)
  | broadcast(Broadcast)

// Returns none for a relay's frame.
pub fn Frame.sender(self) -> Station? {
  match self {
    :hello(station) | :holding(station, _) => station
    :offer(offer) => offer.packet.id.from
    :broadcast(_) => none
  }
}

type Malformed {}

pub fn broadcast_size(labels: u8, receipts: u8, mixed_bytes: PayloadSize) -> Size {
  7 + 12 * Int(labels) + 10 * Int(receipts) + mixed_bytes
}

pub fn Broadcast.size(self) -> Size {
  broadcast_size(u8(@mix.labels.size), u8(@receipts.size), @mix.bytes.size)
}

pub spec fn Broadcast.ids(self) -> [PacketId] { @mix.labels.map(label => label.id) }

// These give the layout above. Each writer claims to append its part, and each reader claims that
// if its part comes next, it returns the same value and moves past it.
spec fn station_bytes(station: Station) -> List<u8> {
  claim result.size == 5

  [station.village] + big_endian_bytes(Int(station.session), 4)
}

spec fn id_bytes(id: PacketId) -> List<u8> {
  claim result.size == 10

  station_bytes(id.from) + [id.to] + big_endian_bytes(Int(id.number), 4)
}

spec fn label_bytes(label: Label) -> List<u8> {
  claim result.size == 12

  id_bytes(label.id) + big_endian_bytes(label.size, 2)
}

spec fn offer_bytes(offer: Offer) -> List<u8> {
  id_bytes(offer.packet.id) + big_endian_bytes(Int(offer.max_wait_ms), 2) + offer.packet.payload
}

spec fn broadcast_bytes(broadcast: Broadcast) -> List<u8> {
  [u8(broadcast.mix.labels.size), u8(broadcast.receipts.size)]
    + broadcast.mix.labels.flat_map(label_bytes)
    + broadcast.receipts.flat_map(id_bytes)
    + broadcast.mix.bytes
}

spec fn body_bytes(frame: Frame) -> List<u8> {
  match frame {
    :hello(station) => [1] + station_bytes(station)
    :holding(station, id) => [2] + station_bytes(station) + id_bytes(id)
    :offer(offer) => [3] + offer_bytes(offer)
    :broadcast(broadcast) => [4] + broadcast_bytes(broadcast)
  }
}

spec fn frame_bytes(frame: Frame) -> List<u8> {
  body_bytes(frame) + big_endian_bytes(Int(crc.crc32_of(0, body_bytes(frame))), 4)
}

// Every frame survives being written and read.
pub proof fn reads_back(frame: Frame) { claim decode(encode(frame)) == frame }

fn put_station(edit out: List<u8>, station: Station) {
  claim out == old out + station_bytes(station)

  out.push(station.village)
  out.put_be32(station.session)
}

fn put_id(edit out: List<u8>, id: PacketId) {
  claim out == old out + id_bytes(id)

  put_station(edit out, id.from)
  out.push(id.to)
  out.put_be32(id.number)
}

fn put_labels(edit out: List<u8>, labels: [Label]) {
  claim out == old out + labels.flat_map(label_bytes)
  claim out.size == old out.size + 12 * labels.size

  for label in labels {
    put_id(edit out, label.id)
    out.put_be16(u16(label.size))
  }
}

fn put_ids(edit out: List<u8>, ids: [PacketId]) {
  claim out == old out + ids.flat_map(id_bytes)
  claim out.size == old out.size + 10 * ids.size

  for id in ids { put_id(edit out, id) }
}

fn put_broadcast(edit out: List<u8>, broadcast: Broadcast) {
  claim out == old out + broadcast_bytes(broadcast)
  claim out.size == old out.size + broadcast.size() - 5

  out.push(u8(broadcast.mix.labels.size))
  out.push(u8(broadcast.receipts.size))
  put_labels(edit out, broadcast.mix.labels)
  put_ids(edit out, broadcast.receipts)
  out.extend(broadcast.mix.bytes)
}

pub fn encode(frame: Frame) -> List<u8> {
  claim result == frame_bytes(frame)

  // It fits in the buffer that frames are received into.
  claim result.size <= max_frame_bytes

  // The relay is charged airtime for every byte that it sends.
  claim if frame is :broadcast(broadcast) { result.size == broadcast.size() }

  var out = List<u8>()
  match frame {
    :hello(station) => {
      out.push(1)
      put_station(edit out, station)
    }
    :holding(station, id) => {
      out.push(2)
      put_station(edit out, station)
      put_id(edit out, id)
    }
    :offer(offer) => {
      out.push(3)
      put_id(edit out, offer.packet.id)
      out.put_be16(offer.max_wait_ms)
      out.extend(offer.packet.payload)
    }
    :broadcast(broadcast) => {
      out.push(4)
      put_broadcast(edit out, broadcast)
    }
  }

  out.put_be32(crc.crc32(0, out))
  out
}

fn read_station(edit input: Cursor) -> Station {
  claim every station: Station {
    if (old input.rest).starts_with(station_bytes(station)) {
      succeeds and result == station and old input.rest == station_bytes(station) + input.rest
    }
  }

  Station { village: input.u8(), session: input.be32() }
}

fn read_id(edit input: Cursor) -> PacketId {
  claim every id: PacketId {
    if (old input.rest).starts_with(id_bytes(id)) {
      succeeds and result == id and old input.rest == id_bytes(id) + input.rest
    }
  }

  PacketId { from: read_station(edit input), to: input.u8(), number: input.be32() }
}

fn read_label(edit input: Cursor) -> Label {
  claim every label: Label {
    if (old input.rest).starts_with(label_bytes(label)) {
      succeeds and result == label and old input.rest == label_bytes(label) + input.rest
    }
  }

  id = read_id(edit input)
  Label { id, size: PayloadSize.of(input.be16()) else fail Malformed {} }
}

fn read_labels(edit input: Cursor, count: u8) -> List<Label> {
  claim if succeeds { result.size == count }
  claim every labels: List<Label> {
    if labels.size == count and (old input.rest).starts_with(labels.flat_map(label_bytes)) {
      succeeds and result == labels and old input.rest == labels.flat_map(label_bytes) + input.rest
    }
  }

  var found = List<Label>()
  for done in 0..count {
    invariant found.size == done
    invariant every labels: List<Label> {
      if labels.size == count and (old input.rest).starts_with(labels.flat_map(label_bytes)) {
        found == labels[..done]
          and old input.rest == labels[..done].flat_map(label_bytes) + input.rest
      }
    }

    found.push(read_label(edit input))
  }

  found
}

fn read_ids(edit input: Cursor, count: u8) -> List<PacketId> {
  claim if succeeds { result.size == count }
  claim every ids: List<PacketId> {
    if ids.size == count and (old input.rest).starts_with(ids.flat_map(id_bytes)) {
      succeeds and result == ids and old input.rest == ids.flat_map(id_bytes) + input.rest
    }
  }

  var found = List<PacketId>()
  for done in 0..count {
    invariant found.size == done
    invariant every ids: List<PacketId> {
      if ids.size == count and (old input.rest).starts_with(ids.flat_map(id_bytes)) {
        found == ids[..done] and old input.rest == ids[..done].flat_map(id_bytes) + input.rest
      }
    }

    found.push(read_id(edit input))
  }

  found
}

fn read_payload(edit input: Cursor) -> Payload {
  if input.remaining() > max_payload_bytes { fail Malformed {} }
  copy input.bytes(input.remaining())
}

fn read_offer(edit input: Cursor) -> Offer {
  claim every offer: Offer {
    if old input.rest == offer_bytes(offer) { succeeds and result == offer and input.is_at_end() }
  }

  id = read_id(edit input)
  max_wait_ms = input.be16()
  Offer { packet: Packet { id, payload: read_payload(edit input) }, max_wait_ms }
}

fn read_broadcast(edit input: Cursor) -> Broadcast {
  claim every broadcast: Broadcast {
    if old input.rest == broadcast_bytes(broadcast) {
      succeeds and result == broadcast and input.is_at_end()
    }
  }

  label_count = input.u8()
  receipt_count = input.u8()
  if label_count > max_labels or receipt_count > max_receipts { fail Malformed {} }

  labels = read_labels(edit input, label_count)
  receipts = read_ids(edit input, receipt_count)
  bytes = read_payload(edit input)
  if labels.any(label => label.size > bytes.size) { fail Malformed {} }
  Broadcast { mix: Mix { labels, bytes }, receipts }
}

fn read_frame(edit input: Cursor) -> Frame {
  claim every frame: Frame {
    if old input.rest == body_bytes(frame) { succeeds and result == frame and input.is_at_end() }
  }

  match input.u8() {
    1 => :hello(read_station(edit input))
    2 => :holding(read_station(edit input), read_id(edit input))
    3 => :offer(read_offer(edit input))
    4 => :broadcast(read_broadcast(edit input))
    else => fail Malformed {}
  }
}

// Returns none for noise, and for a frame that was damaged on the way.
pub fn decode(bytes: [u8]) -> Frame? {
  claim never panics
  claim every frame: Frame {
    if bytes == frame_bytes(frame) { result == frame }
  }

  checksum = try bytes.be32(bytes.size - 4)
  body = bytes[..bytes.size - 4]
  if crc.crc32(0, body) != checksum { return none }

  var input = cursor.new(body)
  frame = read_frame(edit input) catch _ { return none }
  if input.is_at_end() { frame } else { none }
}
