// The frames that go on the air, and their bytes. Every byte costs airtime, so fields have no tags.
//
//   hello      1, station
//   ack        2, station, id of a packet that's for its village
//   overheard  2, station, id of a packet that's for another
//   offer      3, id, wait limit in ms (2), payload
//   broadcast  4, label count (1), receipt count (1), labels, receipts (an id each), mixed bytes
//   tracked    5, the rest of an offer
//   news       6, count (1), an id and a fate (1) each, the rest of a broadcast
//   ask        7, station, whether they're known to be held (1), count (1), ids
//   call sign  8, the call sign in ASCII
//
// A station is its village (1) and session (4). An id is the sender's station, the destination (1)
// and a number (4). A label is an id and a size (2). Numbers are big-endian, and each frame ends
// with a CRC-32 of the rest.
import crc
import cursor { Cursor }
import ./identity { CallSign, is_call_sign }
import ./mix { Label, Mix }
import ./packet { Packet, PacketId, Payload, PayloadSize, Station, max_payload_bytes }

// With these, the largest frame fits in one unfragmented datagram.
pub const max_labels = 16
pub const max_receipts = 16
pub const max_frame_bytes = broadcast_size(max_labels, max_notice_bytes, max_payload_bytes)

// News takes the room of receipts, so a frame that has any has no more than this of both together.
pub const max_news = 14
pub const max_questions = 128
const max_notice_bytes = 10 * max_receipts

pub type NoticeBytes = Int where 0 <= it <= max_notice_bytes

// The packet's destination has printed it.
pub data Ack { station: Station, id: PacketId } where station.village == id.to

// Another village has the packet, and promises to keep it.
pub data Overheard { station: Station, id: PacketId } where station.village != id.to

// A packet on its way to the relay, and how long its sender lets it wait there for a partner.
pub data Offer { packet: Packet, max_wait_ms: u16, is_tracked: Bool = false }

pub type Fate = held | delivered | given_up | unknown

// What has become of a tracked packet.
pub data News { id: PacketId, fate: Fate }

// A village asks about its tracked packets, and says what it knows, so that it isn't told it again.
pub data Question { station: Station, is_known_held: Bool, ids: List<PacketId> }
  where ids.size <= max_questions

// What the relay transmits. A receipt tells a packet's sender that it can stop offering it.
pub data Broadcast { mix: Mix, receipts: List<PacketId>, news: List<News> = [] }
  where mix.labels.size <= max_labels and do_notices_fit(receipts.size, news.size)

pub fn do_notices_fit(receipts: Size, news: Size) -> Bool {
  if news == 0 { receipts <= max_receipts } else { receipts + news <= max_news }
}

pub type Frame =
  | hello(Station)  // The station has started, been silent, or couldn't decode a mix.
  | ack(Ack)
  | overheard(Overheard)
  | offer(Offer)
  | broadcast(Broadcast)
  | ask(Question)
  | call_sign(CallSign)

// Returns none for a relay's frame.
pub fn Frame.sender(self) -> Station? {
  match self {
    :hello(station) => station
    :ack(ack) => ack.station
    :overheard(overheard) => overheard.station
    :offer(offer) => offer.packet.id.from
    :ask(question) => question.station
    :broadcast(_) | :call_sign(_) => none
  }
}

// Returns the frame by which the station says that the packet has reached it.
pub fn arrival(station: Station, id: PacketId) -> Frame {
  if station.village == id.to {
    :ack(Ack { station, id })
  } else {
    :overheard(Overheard { station, id })
  }
}

type Malformed {}

pub fn broadcast_size(labels: u8, notices: NoticeBytes, mixed_bytes: PayloadSize) -> Size {
  7 + 12 * Int(labels) + notices + mixed_bytes
}

// Returns what receipts and news add to a frame.
pub fn notice_bytes(receipts: Size, news: Size) -> NoticeBytes {
  require do_notices_fit(receipts, news)

  10 * receipts + if news == 0 { 0 } else { 1 + 11 * news }
}

pub fn Broadcast.size(self) -> Size {
  broadcast_size(u8(@mix.labels.size), notice_bytes(@receipts.size, @news.size), @mix.bytes.size)
}

pub fn call_sign_size(call_sign: CallSign) -> Size { 5 + call_sign.size }

pub spec fn Broadcast.ids(self) -> [PacketId] { @mix.labels.map(label => label.id) }

// These give the layout above. Each writer claims to append its part, and each reader claims that
// if its part comes next, it returns the same value and moves past it.
spec fn station_bytes(station: Station) -> List<u8> {
  claim result.size == 5

  [station.village] + big_endian_bytes(Int(station.session), 4)
}

spec fn id_bytes(id: PacketId) -> List<u8> {
  claim result.size == 10

  station_bytes(id.from) + [id.to] + big_endian_bytes(Int(id.number), 4)
}

spec fn label_bytes(label: Label) -> List<u8> {
  claim result.size == 12

  id_bytes(label.id) + big_endian_bytes(label.size, 2)
}

spec fn news_bytes(news: News) -> List<u8> {
  claim result.size == 11

  id_bytes(news.id) + [u8(Int(news.fate))]
}

spec fn question_bytes(question: Question) -> List<u8> {
  station_bytes(question.station)
    + [if question.is_known_held { 1 } else { 0 }, u8(question.ids.size)]
    + question.ids.flat_map(id_bytes)
}

spec fn offer_bytes(offer: Offer) -> List<u8> {
  id_bytes(offer.packet.id) + big_endian_bytes(Int(offer.max_wait_ms), 2) + offer.packet.payload
}

spec fn broadcast_bytes(broadcast: Broadcast) -> List<u8> {
  [u8(broadcast.mix.labels.size), u8(broadcast.receipts.size)]
    + broadcast.mix.labels.flat_map(label_bytes)
    + broadcast.receipts.flat_map(id_bytes)
    + broadcast.mix.bytes
}

spec fn body_bytes(frame: Frame) -> List<u8> {
  match frame {
    :hello(station) => [1] + station_bytes(station)
    :ack(Ack { station, id }) | :overheard(Overheard { station, id }) =>
      [2] + station_bytes(station) + id_bytes(id)
    :offer(offer) => [if offer.is_tracked { 5 } else { 3 }] + offer_bytes(offer)
    :broadcast(broadcast) if broadcast.news.size == 0 => [4] + broadcast_bytes(broadcast)
    :broadcast(broadcast) => [6, u8(broadcast.news.size)]
      + broadcast.news.flat_map(news_bytes)
      + broadcast_bytes(broadcast)
    :ask(question) => [7] + question_bytes(question)
    :call_sign(call_sign) => [8] + call_sign.bytes
  }
}

spec fn frame_bytes(frame: Frame) -> List<u8> {
  body_bytes(frame) + big_endian_bytes(Int(crc.crc32_of(0, body_bytes(frame))), 4)
}

// Every frame survives being written and read.
pub proof fn reads_back(frame: Frame) { claim decode(encode(frame)) == frame }

fn put_station(edit out: List<u8>, station: Station) {
  claim out == old out + station_bytes(station)

  out.push(station.village)
  out.put_be32(station.session)
}

fn put_id(edit out: List<u8>, id: PacketId) {
  claim out == old out + id_bytes(id)

  put_station(edit out, id.from)
  out.push(id.to)
  out.put_be32(id.number)
}

fn put_labels(edit out: List<u8>, labels: [Label]) {
  claim out == old out + labels.flat_map(label_bytes)
  claim out.size == old out.size + 12 * labels.size

  for label in labels {
    put_id(edit out, label.id)
    out.put_be16(u16(label.size))
  }
}

fn put_ids(edit out: List<u8>, ids: [PacketId]) {
  claim out == old out + ids.flat_map(id_bytes)
  claim out.size == old out.size + 10 * ids.size

  for id in ids { put_id(edit out, id) }
}

fn put_news(edit out: List<u8>, items: [News]) {
  claim out == old out + items.flat_map(news_bytes)
  claim out.size == old out.size + 11 * items.size

  for news in items {
    put_id(edit out, news.id)
    out.push(u8(Int(news.fate)))
  }
}

fn put_question(edit out: List<u8>, question: Question) {
  claim out == old out + question_bytes(question)
  claim out.size == old out.size + 7 + 10 * question.ids.size

  put_station(edit out, question.station)
  out.push(if question.is_known_held { 1 } else { 0 })
  out.push(u8(question.ids.size))
  put_ids(edit out, question.ids)
}

fn put_broadcast(edit out: List<u8>, broadcast: Broadcast) {
  claim out == old out + broadcast_bytes(broadcast)
  claim out.size == old out.size + broadcast.size() - 5 - notice_bytes(0, broadcast.news.size)

  out.push(u8(broadcast.mix.labels.size))
  out.push(u8(broadcast.receipts.size))
  put_labels(edit out, broadcast.mix.labels)
  put_ids(edit out, broadcast.receipts)
  out.extend(broadcast.mix.bytes)
}

pub fn encode(frame: Frame) -> List<u8> {
  claim result == frame_bytes(frame)

  // It fits in the buffer that frames are received into.
  claim result.size <= max_frame_bytes

  // The relay is charged airtime for every byte that it sends.
  claim if frame is :broadcast(broadcast) { result.size == broadcast.size() }
  claim if frame is :call_sign(call_sign) { result.size == call_sign_size(call_sign) }

  var out = List<u8>()
  match frame {
    :hello(station) => {
      out.push(1)
      put_station(edit out, station)
    }
    :ack(Ack { station, id }) | :overheard(Overheard { station, id }) => {
      out.push(2)
      put_station(edit out, station)
      put_id(edit out, id)
    }
    :offer(offer) => {
      out.push(if offer.is_tracked { 5 } else { 3 })
      put_id(edit out, offer.packet.id)
      out.put_be16(offer.max_wait_ms)
      out.extend(offer.packet.payload)
    }
    :broadcast(broadcast) => {
      if broadcast.news.is_empty() {
        out.push(4)
      } else {
        out.push(6)
        out.push(u8(broadcast.news.size))
        put_news(edit out, broadcast.news)
      }

      put_broadcast(edit out, broadcast)
    }
    :ask(question) => {
      out.push(7)
      put_question(edit out, question)
    }
    :call_sign(call_sign) => {
      out.push(8)
      out.extend(call_sign)
    }
  }

  out.put_be32(crc.crc32(0, out))
  out
}

fn read_station(edit input: Cursor) -> Station {
  claim every station: Station {
    if (old input.rest).starts_with(station_bytes(station)) {
      succeeds and result == station and old input.rest == station_bytes(station) + input.rest
    }
  }

  Station { village: input.u8(), session: input.be32() }
}

fn read_id(edit input: Cursor) -> PacketId {
  claim every id: PacketId {
    if (old input.rest).starts_with(id_bytes(id)) {
      succeeds and result == id and old input.rest == id_bytes(id) + input.rest
    }
  }

  PacketId { from: read_station(edit input), to: input.u8(), number: input.be32() }
}

fn read_label(edit input: Cursor) -> Label {
  claim every label: Label {
    if (old input.rest).starts_with(label_bytes(label)) {
      succeeds and result == label and old input.rest == label_bytes(label) + input.rest
    }
  }

  id = read_id(edit input)
  Label { id, size: PayloadSize.of(input.be16()) else fail Malformed {} }
}

fn read_labels(edit input: Cursor, count: u8) -> List<Label> {
  claim if succeeds { result.size == count }
  claim every labels: List<Label> {
    if labels.size == count and (old input.rest).starts_with(labels.flat_map(label_bytes)) {
      succeeds and result == labels and old input.rest == labels.flat_map(label_bytes) + input.rest
    }
  }

  var found = List<Label>()
  for done in 0..count {
    invariant found.size == done
    invariant every labels: List<Label> {
      if labels.size == count and (old input.rest).starts_with(labels.flat_map(label_bytes)) {
        found == labels[..done]
          and old input.rest == labels[..done].flat_map(label_bytes) + input.rest
      }
    }

    found.push(read_label(edit input))
  }

  found
}

fn read_ids(edit input: Cursor, count: u8) -> List<PacketId> {
  claim if succeeds { result.size == count }
  claim every ids: List<PacketId> {
    if ids.size == count and (old input.rest).starts_with(ids.flat_map(id_bytes)) {
      succeeds and result == ids and old input.rest == ids.flat_map(id_bytes) + input.rest
    }
  }

  var found = List<PacketId>()
  for done in 0..count {
    invariant found.size == done
    invariant every ids: List<PacketId> {
      if ids.size == count and (old input.rest).starts_with(ids.flat_map(id_bytes)) {
        found == ids[..done] and old input.rest == ids[..done].flat_map(id_bytes) + input.rest
      }
    }

    found.push(read_id(edit input))
  }

  found
}

fn read_news_item(edit input: Cursor) -> News {
  claim every news: News {
    if (old input.rest).starts_with(news_bytes(news)) {
      succeeds and result == news and old input.rest == news_bytes(news) + input.rest
    }
  }

  id = read_id(edit input)
  News { id, fate: Fate.all.get(input.u8()) else fail Malformed {} }
}

fn read_news(edit input: Cursor, count: u8) -> List<News> {
  claim if succeeds { result.size == count }
  claim every items: List<News> {
    if items.size == count and (old input.rest).starts_with(items.flat_map(news_bytes)) {
      succeeds and result == items and old input.rest == items.flat_map(news_bytes) + input.rest
    }
  }

  var found = List<News>()
  for done in 0..count {
    invariant found.size == done
    invariant every items: List<News> {
      if items.size == count and (old input.rest).starts_with(items.flat_map(news_bytes)) {
        found == items[..done] and old input.rest == items[..done].flat_map(news_bytes) + input.rest
      }
    }

    found.push(read_news_item(edit input))
  }

  found
}

fn read_question(edit input: Cursor) -> Question {
  claim every question: Question {
    if old input.rest == question_bytes(question) {
      succeeds and result == question and input.is_at_end()
    }
  }

  station = read_station(edit input)
  known_held = input.u8()
  count = input.u8()
  if known_held > 1 or count > max_questions { fail Malformed {} }
  Question { station, is_known_held: known_held == 1, ids: read_ids(edit input, count) }
}

fn read_payload(edit input: Cursor) -> Payload {
  if input.remaining() > max_payload_bytes { fail Malformed {} }
  copy input.bytes(input.remaining())
}

fn read_offer(edit input: Cursor, is_tracked: Bool) -> Offer {
  claim every offer: Offer {
    if old input.rest == offer_bytes(offer) and offer.is_tracked == is_tracked {
      succeeds and result == offer and input.is_at_end()
    }
  }

  id = read_id(edit input)
  max_wait_ms = input.be16()
  Offer { packet: Packet { id, payload: read_payload(edit input) }, max_wait_ms, is_tracked }
}

fn read_broadcast(edit input: Cursor, news: [News]) -> Broadcast {
  claim every broadcast: Broadcast {
    if old input.rest == broadcast_bytes(broadcast) and broadcast.news == news {
      succeeds and result == broadcast and input.is_at_end()
    }
  }

  label_count = input.u8()
  receipt_count = input.u8()
  if label_count > max_labels or not do_notices_fit(receipt_count, news.size) { fail Malformed {} }

  labels = read_labels(edit input, label_count)
  receipts = read_ids(edit input, receipt_count)
  bytes = read_payload(edit input)
  if labels.any(label => label.size > bytes.size) { fail Malformed {} }
  Broadcast { mix: Mix { labels, bytes }, receipts, news }
}

fn read_call_sign(edit input: Cursor) -> CallSign {
  claim every call_sign: CallSign {
    if old input.rest == call_sign.bytes { succeeds and result == call_sign and input.is_at_end() }
  }

  text = input.bytes(input.remaining()).utf8() else fail Malformed {}
  if not is_call_sign(text.bytes) { fail Malformed {} }
  copy text
}

fn read_frame(edit input: Cursor) -> Frame {
  claim every frame: Frame {
    if old input.rest == body_bytes(frame) { succeeds and result == frame and input.is_at_end() }
  }

  match input.u8() {
    1 => :hello(read_station(edit input))
    2 => arrival(read_station(edit input), read_id(edit input))
    3 => :offer(read_offer(edit input, false))
    4 => :broadcast(read_broadcast(edit input, []))
    5 => :offer(read_offer(edit input, true))
    6 => {
      count = input.u8()
      news = read_news(edit input, count)
      :broadcast(read_broadcast(edit input, news))
    }
    7 => :ask(read_question(edit input))
    8 => :call_sign(read_call_sign(edit input))
    else => fail Malformed {}
  }
}

// Returns none for noise, and for a frame that was damaged on the way.
pub fn decode(bytes: [u8]) -> Frame? {
  claim never panics
  claim every frame: Frame {
    if bytes == frame_bytes(frame) { result == frame }
  }

  checksum = try bytes.be32(bytes.size - 4)
  body = bytes[..bytes.size - 4]
  if crc.crc32(0, body) != checksum { return none }

  var input = cursor.new(body)
  frame = read_frame(edit input) catch _ { return none }
  if input.is_at_end() { frame } else { none }
}
