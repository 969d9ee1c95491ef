import ./samples { ack_of, overheard_by, sample, station }

fn with_checksum(body: [u8]) -> List<u8> { concat([body, crc.crc32(0, body).be_bytes()]) }

fn sample_broadcast() -> Frame {
  mix = Mix.of([sample(1, 2, "ab"), sample(2, 1, "c")])
  :broadcast(Broadcast { mix, receipts: [sample(3, 1, number: 9).id] })
}

test "frames have the documented layout" {
  expect encode(:hello(station(3))) == with_checksum([1, 3, 0, 0, 0, 7])
  expect encode(ack_of(sample(1, 2, number: 9).id))
    == with_checksum([2, 2, 0, 0, 0, 7, 1, 0, 0, 0, 7, 2, 0, 0, 0, 9])
  expect encode(overheard_by(3, sample(1, 2, number: 9).id))
    == with_checksum([2, 3, 0, 0, 0, 7, 1, 0, 0, 0, 7, 2, 0, 0, 0, 9])
  expect encode(:offer(Offer { packet: sample(1, 2, "hi"), max_wait_ms: 258 }))
    == with_checksum([3, 1, 0, 0, 0, 7, 2, 0, 0, 0, 0, 1, 2, 'h', 'i'])
  expect encode(sample_broadcast()) == with_checksum(concat([
    [4, 2, 1],
    [1, 0, 0, 0, 7, 2, 0, 0, 0, 0, 0, 2],
    [2, 0, 0, 0, 7, 1, 0, 0, 0, 0, 0, 1],
    [3, 0, 0, 0, 7, 1, 0, 0, 0, 9],
    [2, 'b'],
  ]))
}

test "a village's frames read back as they were written" (from: Station, offer: Offer) {
  frame = each(Frame.hello(from), arrival(from, offer.packet.id), Frame.offer(offer))
  expect decode(encode(frame)) == frame
}

test "a frame is an acknowledgment only if it's from the packet's destination" {
  id = sample(1, 2, number: 9).id
  (village, frame) = each((u8(2), ack_of(id)), (u8(3), overheard_by(3, id)))
  expect decode(with_checksum([2, village, 0, 0, 0, 7, 1, 0, 0, 0, 7, 2, 0, 0, 0, 9])) == frame
}

test "a broadcast reads back as it was written" (packets: List<Packet>, ids: List<PacketId>) {
  mix = Mix.of(packets.first_items(max_labels))
  frame = Frame.broadcast(Broadcast { mix, receipts: ids.first_items(max_receipts) })
  expect decode(encode(frame)) == frame
}

test "the largest frame fits in one datagram" {
  packets = List.filled(max_labels, sample(1, 2, List.filled(max_payload_bytes, u8(1))))
  receipts = List.filled(max_receipts, packets[0].id)
  frame = Frame.broadcast(Broadcast { mix: Mix.of(packets), receipts })
  expect encode(frame).size == 1383 and max_frame_bytes == 1383
  expect decode(encode(frame)) == frame
}

test "a frame that's damaged or cut short is dropped" {
  var bytes = encode(sample_broadcast())
  position = each(0..bytes.size)
  expect decode(bytes[..position]) is none
  bytes[position] ^= each(u8(1), u8(0xff))
  expect decode(bytes) is none
}

test "a good checksum doesn't excuse a malformed frame" {
  id = [u8(1); 10]
  expect decode(with_checksum([9])) is none
  expect decode(with_checksum([1, 3, 0, 0, 0, 7, 0])) is none
  expect decode(with_checksum(concat([[3], id, [0, 0], [u8(0); 1025]]))) is none
  expect decode(with_checksum(concat([[4, 1, 0], id, [0, 3], "ab"]))) is none
  expect decode(with_checksum(concat([[4, 1, 0], id, [4, 1], [u8(0); 1024]]))) is none
  expect decode(with_checksum(concat([[4, 0, 17], [u8(0); 170]]))) is none
}

test "the frames for tracking have the documented layout" {
  (id, its_bytes) = (sample(1, 2, number: 9).id, [u8(1), 0, 0, 0, 7, 2, 0, 0, 0, 9])
  offer = Offer { packet: Packet { id, payload: "hi" }, max_wait_ms: 258, is_tracked: true }
  expect encode(:offer(offer)) == with_checksum(concat([[5], its_bytes, [1, 2], "hi"]))

  news: List<News> = [News { id, fate: :given_up }]
  expect encode(:broadcast(Broadcast { mix: Mix.of([]), receipts: [id], news }))
    == with_checksum(concat([[6, 1], its_bytes, [2, 0, 1], its_bytes]))
  expect encode(:ask(Question { station: station(1), is_known_held: true, ids: [id] }))
    == with_checksum(concat([[7, 1, 0, 0, 0, 7, 1, 1], its_bytes]))
}

test "news and questions read back as they were written" (items: List<News>, question: Question) {
  frame = each(
    Frame.broadcast(Broadcast { mix: Mix.of([]), receipts: [], news: items.first_items(max_news) }),
    Frame.ask(question),
  )

  expect decode(encode(frame)) == frame
}

test "news and questions don't make the largest frame any larger" {
  packets = List.filled(max_labels, sample(1, 2, List.filled(max_payload_bytes, u8(1))))
  news = List.filled(max_news, News { id: packets[0].id, fate: :unknown })
  ids = List.filled(max_questions, packets[0].id)
  frame = each(
    Frame.broadcast(Broadcast { mix: Mix.of(packets), receipts: [], news }),
    Frame.ask(Question { station: station(1), is_known_held: false, ids }),
  )

  expect encode(frame).size <= 1383 and decode(encode(frame)) == frame
}

test "malformed news and questions are dropped" {
  expect decode(with_checksum(concat([[6, 1], [u8(1); 10], [4, 0, 0]]))) is none
  expect decode(with_checksum(concat([[6, 14], [u8(0); 154], [0, 1], [u8(0); 10]]))) is none
  expect decode(with_checksum([7, 1, 0, 0, 0, 7, 2, 0])) is none
  expect decode(with_checksum(concat([[7, 1, 0, 0, 0, 7, 0, 129], [u8(0); 1290]]))) is none
}

test "a call sign's frame has the documented layout" {
  expect encode(:call_sign("9N1RA")) == [0x08, 0x39, 0x4e, 0x31, 0x52, 0x41, 0x26, 0x94, 0x17, 0x40]
}

test "a call sign is read only if it has 1 to 16 characters" {
  size = each(0..20)
  bytes = with_checksum(concat([[8], "A".repeat(size)]))
  expect decode(bytes) == if 1 <= size <= 16 { Frame.call_sign("A".repeat(size)) } else { none }
}

test "a call sign is read only if each character is allowed" {
  for code in 0..256 {
    is_allowed = "ABCDEFGHIJKLMNOPQRSTUVWXYZ0123456789/-".bytes.has(u8(code))
    expect (decode(with_checksum([8, '9', u8(code), 'A'])) is not none) == is_allowed
  }

  expect decode(with_checksum(concat([[8], "9N१"]))) is none
}
