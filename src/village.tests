import ./samples { ack_of, at, overheard_by, sample, station }
import ./wire { Broadcast, Fate, News }

fn new_village(id: VillageId) -> Village { Village.new(station(id), 5s) }

// Village 1, once it has offered `sample(1, 2)`.
fn sender() -> Village {
  var village = new_village(1)
  village.submit(Message { to: 2, payload: "hello" }, at(0s))
  expect village.transmit(at(0s)).map(offer => offer.packet) == [sample(1, 2)]
  village
}

fn broadcast_of(packets: [Packet], receipts: [PacketId] = []) -> Frame {
  :broadcast(Broadcast { mix: Mix.of(packets), receipts })
}

fn offer_of(offered: Packet) -> Frame { :offer(Offer { packet: offered, max_wait_ms: 0 }) }

test "a village decodes with what it sent, and acknowledges a repeat without delivering it" {
  var village = sender()
  answer = sample(2, 1, "namaste")
  frame = broadcast_of([sample(1, 2), answer])
  reply = ack_of(answer.id)
  expect village.hear(frame, at(1s)) == Reaction { delivery: answer, reply }
  expect village.hear(frame, at(3s)) == Reaction { reply }
}

test "a village reports what it overhears, and decodes with that" {
  var village = new_village(4)
  heard = each(offer_of(sample(1, 2)), broadcast_of([sample(1, 2)]))
  expect village.hear(heard, at(0s)) == Reaction { reply: overheard_by(4, sample(1, 2).id) }
  expect village.hear(broadcast_of([sample(1, 2), sample(3, 4, "x")]), at(1s)).delivery
    == sample(3, 4, "x")
}

test "a packet that's heard straight from its sender isn't delivered again from the relay" {
  var village = new_village(2)
  expect village.hear(offer_of(sample(1, 2)), at(0s)).delivery == sample(1, 2)
  expect village.hear(broadcast_of([sample(1, 2)]), at(1s)).delivery is none
}

test "a mix that can't be decoded makes its receiver say hello, and a bystander say nothing" {
  var receiver = new_village(1), bystander = new_village(3)
  frame = broadcast_of([sample(1, 2), sample(2, 1)])
  expect receiver.hear(frame, at(0s)) == Reaction { reply: :hello(station(1)) }
  expect bystander.hear(frame, at(0s)) == Reaction {}
}

test "an offer is repeated less and less often, and the packet is still kept" {
  var village = sender()
  for seconds in [5, 15, 35, 75, 115] {
    expect village.next_wake() == at(seconds * 1s)
    expect village.transmit(at(seconds * 1s - 1us)).is_empty()
    expect village.transmit(at(seconds * 1s)).size == 1
  }

  expect village.transmit(at(12h)).size == 1 and village.pool.has(sample(1, 2).id)
}

test "a broadcast, a receipt or the destination's acknowledgment ends the offers" {
  var village = sender()
  id = sample(1, 2).id
  _ = village.hear(overheard_by(3, id), at(1s))
  expect village.hear(offer_of(sample(1, 2)), at(1s)) == Reaction {}
  expect village.unconfirmed.size == 1

  news = each(broadcast_of([sample(1, 2)]), broadcast_of([], [id]), ack_of(id))
  expect village.hear(news, at(1s)) == Reaction {}
  expect village.transmit(at(1h)).is_empty() and not village.pool.has(id)
}

test "a village has room for 16 unconfirmed packets" {
  var village = new_village(1)
  while village.has_room() { village.submit(Message { to: 2, payload: [] }, at(0s)) }
  expect village.transmit(at(0s)).map(offer => Int(offer.packet.id.number))
    == List.filled_by(16, i => i)
}

test "news of a packet ends the offers, unless the relay doesn't know of it" {
  var village = sender()
  (id, fate) = (sample(1, 2).id, each(Fate.all))
  frame = Frame.broadcast(Broadcast { mix: Mix.of([]), receipts: [], news: [News { id, fate }] })
  expect village.hear(frame, at(1s)) == Reaction {}
  expect village.is_confirmed(id) == (fate is not :unknown)
}
