import ./packet { Packet, Station }
import ./samples { ack_of, at, overheard_by, sample, station }
import ./wire { Fate, Question }

// A byte takes a millisecond, so a broadcast of one sample takes 24 ms.
fn new_relay(
  allowed: Duration = 1m,
  wake_margin: Margin = 0s,
  hold: Hold? = none,
  identity: Identity? = none,
) -> Relay {
  policy = Policy { max_wait: 500ms, ack_timeout: 2s, max_attempts: 3, wake_margin, hold, identity }
  Relay.resume(policy, Allowance { airtime: allowed, period: 1m, bit_rate: 8000 }, [], [], at(0s))
}

fn Relay.offer(edit self, offered: Packet, elapsed: Duration = 0s, max_wait_ms: u16 = 60_000) {
  @hear(:offer(Offer { packet: offered, max_wait_ms }), at(elapsed))
}

// The relay has heard all that arrived by then.
fn Relay.frame_at(edit self, elapsed: Duration) -> Frame? { @transmit(at(elapsed), at(elapsed)) }

fn Relay.broadcast_at(edit self, elapsed: Duration) -> Broadcast? {
  if @frame_at(elapsed) is some(:broadcast(broadcast)) { broadcast } else { none }
}

fn Relay.sends(edit self, elapsed: Duration, packets: [Packet]) -> Bool {
  @broadcast_at(elapsed) == Broadcast { mix: Mix.of(packets), receipts: [] }
}

test "two packets that cross take one broadcast" {
  var relay = new_relay()
  relay.offer(sample(1, 2))
  expect relay.frame_at(0s) is none
  relay.offer(sample(2, 1), 100ms)
  expect relay.sends(100ms, [sample(1, 2), sample(2, 1)])

  relay.hear(ack_of(sample(1, 2).id), at(200ms))
  relay.hear(ack_of(sample(2, 1).id), at(200ms))
  expect relay.totals == Totals { taken: 2, delivered: 2, carried: 2, broadcasts: 1, airtime: 36ms }
  expect relay.totals.saved() == 1
  expect relay.next_wake(at(200ms)) == MonotonicTime.distant_future()
}

test "a lone packet waits for the shorter of the relay's limit and its own" {
  (own_ms, limit) = each((u16(0), 0s), (u16(80), 80ms), (u16(9000), 500ms))
  var relay = new_relay()
  relay.offer(sample(1, 2), max_wait_ms: own_ms)
  expect relay.next_wake(at(0s)) == at(limit) and relay.sends(limit, [sample(1, 2)])
}

test "offering a packet again doesn't queue it twice or extend its wait" {
  var relay = new_relay()
  relay.offer(sample(1, 2))
  relay.offer(sample(1, 2), 400ms)
  expect relay.queues.size() == 1 and relay.sends(500ms, [sample(1, 2)])
}

test "only its destination can acknowledge a packet" {
  var relay = new_relay()
  relay.offer(sample(1, 2))
  relay.hear(overheard_by(3, sample(1, 2).id), at(0s))
  expect relay.sends(500ms, [sample(1, 2)])
}

test "the unacknowledged half of a mix is retried with a new partner" {
  var relay = new_relay()
  relay.offer(sample(1, 2))
  relay.offer(sample(2, 1))
  expect relay.sends(0s, [sample(1, 2), sample(2, 1)])
  relay.hear(ack_of(sample(2, 1).id), at(100ms))
  relay.offer(sample(2, 1, number: 1), 2s)
  expect relay.next_wake(at(2s)) == at(2036ms)
  expect relay.sends(2036ms, [sample(1, 2), sample(2, 1, number: 1)])
}

test "a packet is given up after its last attempt" {
  var relay = new_relay()
  relay.offer(sample(1, 2))
  for elapsed in [500ms, 2524ms, 4548ms] {
    expect relay.give_up(at(elapsed)).is_empty() and relay.sends(elapsed, [sample(1, 2)])
  }

  expect relay.give_up(at(6572ms)) == [sample(1, 2).id] and relay.frame_at(6572ms) is none
  expect relay.totals.given_up == 1 and relay.totals.saved() == 0
}

test "a packet isn't retried until the relay has heard all that came before its timeout" {
  var relay = new_relay()
  relay.offer(sample(1, 2))
  heard_until = at(2523ms)
  expect relay.sends(500ms, [sample(1, 2)]) and relay.give_up(heard_until).is_empty()
  relay.offer(sample(2, 1), 3s, max_wait_ms: 0)
  expect relay.transmit(heard_until, at(3s))
    == Frame.broadcast(Broadcast { mix: Mix.of([sample(2, 1)]), receipts: [] })
  expect relay.transmit(heard_until, at(4s)) is none and relay.next_wake(at(4s)) <= at(4s)
  expect relay.give_up(at(4s)).is_empty() and relay.sends(4s, [sample(1, 2)])
}

test "a village that has restarted gets no mix of its old packets" {
  var relay = new_relay()
  relay.offer(sample(1, 2))
  relay.hear(:hello(Station { village: 1, session: 8 }), at(0s))
  relay.offer(sample(2, 1))
  expect relay.frame_at(0s) is none and relay.sends(500ms, [sample(1, 2)])
}

test "a late frame from before a restart doesn't bring the old packets back into a mix" {
  late = each(
    Frame.hello(station(1)),
    overheard_by(1, sample(3, 4).id),
    ack_of(sample(3, 1).id),
    Frame.offer(Offer { packet: sample(1, 2), max_wait_ms: 60_000 }),
  )

  var relay = new_relay()
  relay.offer(sample(1, 2))
  relay.hear(:hello(Station { village: 1, session: 8 }), at(10ms))
  relay.hear(late, at(20ms))
  relay.offer(sample(2, 1), 30ms)
  expect relay.frame_at(30ms) is none and relay.sends(500ms, [sample(1, 2)])
}

test "a sender that missed the broadcast gets a receipt, and its packet isn't forwarded again" {
  var relay = new_relay()
  relay.offer(sample(1, 2))
  expect relay.sends(500ms, [sample(1, 2)])
  relay.hear(ack_of(sample(1, 2).id), at(600ms))
  relay.offer(sample(1, 2), 5s)
  expect relay.broadcast_at(5s) == Broadcast { mix: Mix.of([]), receipts: [sample(1, 2).id] }
  expect relay.frame_at(6s) is none and relay.totals.receipt_frames == 1
}

test "packets that wait for airtime are mixed when it comes back" {
  var relay = new_relay(allowed: 1400ms)
  relay.offer(sample(3, 4), max_wait_ms: 0)
  expect relay.sends(0s, [sample(3, 4)])
  relay.hear(ack_of(sample(3, 4).id), at(100ms))
  relay.offer(sample(1, 2), 1s)
  relay.offer(sample(2, 1), 30s)
  expect relay.frame_at(60s) is none and relay.next_wake(at(60s)) == at(60_024ms)
  expect relay.sends(60_024ms, [sample(1, 2), sample(2, 1)])
}

test "a packet that found its queue full is taken when it's offered again" {
  var relay = new_relay()
  for number in 0..=1024 { relay.offer(sample(1, 2, number: u32(number))) }
  expect relay.totals.taken == 1024
  relay.hear(ack_of(sample(1, 2).id), at(0s))
  relay.offer(sample(1, 2, number: 1024))
  expect relay.totals.taken == 1025
}

test "a receipt doesn't hold up a packet that has waited, by itself or in another's frame" {
  var relay = new_relay()
  relay.offer(sample(5, 6), max_wait_ms: 0)
  expect relay.sends(0s, [sample(5, 6)])
  relay.offer(sample(1, 2), 1s)
  relay.offer(sample(3, 4), 1s)
  expect relay.frame_at(1s) is none and relay.next_wake(at(1s)) == at(1476ms)

  // A receipt takes 17 ms by itself, and adds 10 ms to a packet's frame.
  relay.offer(sample(5, 6), 1467ms)
  expect relay.sends(1467ms, [sample(1, 2)])
  expect relay.broadcast_at(1491ms)
    == Broadcast { mix: Mix.of([sample(3, 4)]), receipts: [sample(5, 6).id] }
}

test "a packet leaves without its partner only if the mix would make another late" {
  (partner_size, is_mixed) = each((369, true), (370, false))
  partner = sample(2, 1, List.filled(partner_size, u8(0)))
  var relay = new_relay()
  relay.offer(sample(1, 2))
  relay.offer(sample(3, 4))
  expect relay.frame_at(0s) is none
  relay.offer(partner, 100ms)
  expect relay.sends(100ms, if is_mixed { [sample(1, 2), partner] } else { [sample(1, 2)] })
}

test "a packet that goes ahead of a newcomer takes its partner along" {
  var relay = new_relay()
  relay.offer(sample(1, 2))
  expect relay.frame_at(0s) is none
  relay.offer(sample(3, 4, List.filled(1024, u8(0))), 100ms, max_wait_ms: 0)
  relay.offer(sample(2, 1), 100ms)
  expect relay.sends(100ms, [sample(1, 2), sample(2, 1)])
}

test "a packet that its destination overheard no longer hurries the others" {
  var relay = new_relay()
  relay.offer(sample(1, 2))
  relay.offer(sample(3, 4))
  expect relay.frame_at(0s) is none and relay.next_wake(at(0s)) == at(476ms)
  relay.hear(ack_of(sample(3, 4).id), at(100ms))
  expect relay.frame_at(100ms) is none and relay.next_wake(at(100ms)) == at(500ms)
}

test "after a late wake, the packets that have waited still go first" {
  var relay = new_relay()
  relay.offer(sample(1, 2))
  relay.offer(sample(3, 4))
  expect relay.frame_at(0s) is none
  relay.offer(sample(5, 6), 480ms, max_wait_ms: 0)
  expect relay.sends(510ms, [sample(1, 2)]) and relay.sends(534ms, [sample(3, 4)])
  expect relay.sends(558ms, [sample(5, 6)])
}

test "packets start by their limits though the system wakes the relay a little late each time" {
  count = each(1, 16)
  var relay = new_relay(wake_margin: 1ms), now = at(0s)
  for number in 0..count { relay.offer(sample(1, 2, number: u32(number))) }
  expect relay.transmit(now, now) is none

  for number in 0..count {
    now = relay.next_wake(now) + 1ms
    expect relay.sends(now - at(0s), [sample(1, 2, number: u32(number))])
    expect now <= at(500ms)
  }
}

test "packets from an earlier run are queued even past the limit, and aren't taken twice" {
  kept = List.filled_by(1025, number => {
    Unfinished {
      packet: sample(1, 2, number: u32(number)),
      taken_at: 0s,
      attempts: 1,
      mixed_with: [],
    }
  })

  fresh = new_relay()
  var relay = Relay.resume(fresh.policy, fresh.airtime.allowance, [], kept, at(0s))
  relay.offer(sample(1, 2))
  expect relay.totals.taken == 1025 and relay.queues.size() == 1025
  expect relay.broadcast_at(0s)
    == Broadcast { mix: Mix.of([sample(1, 2)]), receipts: [sample(1, 2).id] }
}

test "packets that shared a broadcast in an earlier run aren't mixed again" {
  (there, back) = (sample(1, 2), sample(2, 1))
  kept = [there, back].map(sent => {
    Unfinished { packet: sent, taken_at: 0s, attempts: 1, mixed_with: [there.id, back.id] }
  })

  fresh = new_relay()
  var relay = Relay.resume(fresh.policy, fresh.airtime.allowance, [], kept, at(0s))
  relay.hear(overheard_by(1, there.id), at(0s))
  relay.hear(overheard_by(2, back.id), at(0s))
  expect relay.sends(0s, [there]) and relay.sends(24ms, [back])
}

test "the relay frees a village's reports once it no longer trusts them" {
  var relay = new_relay()
  relay.hear(overheard_by(3, sample(1, 2).id), at(0s))
  expect relay.inventory.trusted_until.size == 1
  relay.hear(:hello(station(3)), at(6m))
  expect relay.inventory.trusted_until.is_empty()
}

// Village 2 has left one broadcast unanswered, and will be away at 2,024 ms.
fn holding_relay() -> Relay {
  var relay = new_relay(hold: Hold { limit: 1m, away_after: 1 })
  relay.offer(sample(1, 2), max_wait_ms: 0)
  expect relay.sends(0s, [sample(1, 2)])
  relay
}

test "a village is away once its broadcasts have gone unanswered, and later ones don't delay it" {
  var relay = holding_relay()
  later = sample(3, 2)
  relay.offer(later, 1s, max_wait_ms: 0)
  expect relay.sends(1s, [later]) and relay.next_hold_change(at(1s)) == at(2024ms)
  expect relay.hold(at(2023ms)) == HoldChanges {}
  expect relay.hold(at(2024ms)) == HoldChanges { away: [2], held: [sample(1, 2).id, later.id] }
  expect relay.frame_at(4s) is none
  expect relay.next_wake(at(4s)) == MonotonicTime.distant_future()
}

test "any frame from a village keeps it from being away, or brings it back" {
  frame = each(
    Frame.hello(station(2)),
    overheard_by(2, sample(3, 4).id),
    Frame.offer(Offer { packet: sample(2, 4), max_wait_ms: 60_000 }),
  )

  var relay = holding_relay()
  is_away = each(false, true)
  if is_away { expect relay.hold(at(3s)).away == [2] }
  relay.hear(frame, at(3s))
  expect relay.hold(at(3s)) == HoldChanges { back: if is_away { [2] } else { [] } }
  expect relay.sends(3s, [sample(1, 2)])
}

test "a new packet for an away village is held whatever its limit, and confirmed at once" {
  var relay = holding_relay()
  _ = relay.hold(at(3s))
  new = sample(3, 2)
  relay.offer(new, 4s, max_wait_ms: 0)
  expect relay.hold(at(4s)) == HoldChanges { held: [new.id] }

  receipt = Broadcast { mix: Mix.of([]), receipts: [new.id] }
  expect relay.broadcast_at(4s) == receipt and relay.frame_at(5s) is none
  relay.offer(new, 9s)
  expect relay.broadcast_at(9s) == receipt
}

test "a packet that has waited for a partner still goes by its limit, and is then held" {
  var relay = holding_relay()
  waited = sample(3, 2)
  relay.offer(waited, 2s)
  expect relay.frame_at(2s) is none
  expect relay.hold(at(2024ms)) == HoldChanges { away: [2], held: [sample(1, 2).id] }
  expect relay.frame_at(2024ms) is none and relay.next_wake(at(2024ms)) == at(2500ms)
  expect relay.sends(2500ms, [waited]) and relay.next_hold_change(at(2500ms)) == at(2500ms)
  expect relay.hold(at(2500ms)) == HoldChanges { held: [waited.id] }
  expect relay.frame_at(10s) is none
}

test "a held packet is given up when its hold runs out" {
  var relay = holding_relay()
  _ = relay.hold(at(3s))
  expect relay.next_hold_change(at(3s)) == at(1m) and relay.give_up(at(1m - 1us)).is_empty()
  expect relay.give_up(at(1m)) == [sample(1, 2).id]
}

test "a held packet that has used up its attempts is given up, even if its village comes back" {
  var relay = new_relay(hold: Hold { limit: 1m, away_after: 2 })
  relay.offer(sample(1, 2), max_wait_ms: 0)
  expect relay.sends(0s, [sample(1, 2)])
  relay.hear(:hello(station(2)), at(1s))
  relay.offer(sample(3, 2), 3s, max_wait_ms: 0)
  expect relay.sends(3s, [sample(1, 2)]) and relay.sends(4s, [sample(3, 2)])
  expect relay.sends(6s, [sample(1, 2)]) and relay.hold(at(7s)).away == [2]
  expect relay.next_hold_change(at(7s)) == at(8024ms)

  if each(true, false) {
    relay.hear(:hello(station(2)), at(7s))
    expect relay.hold(at(7s)).back == [2] and relay.sends(7s, [sample(3, 2)])
  }

  expect relay.frame_at(8s) is none and relay.give_up(at(8024ms)) == [sample(1, 2).id]
}

test "an earlier run's held packet stays held, unless this run holds nothing" {
  hold = each(some(Hold { limit: 1m, away_after: 1 }), none)
  kept = Unfinished {
    packet: sample(1, 2),
    attempts: 0,
    mixed_with: [],
    taken_at: -40s,
    was_held: true,
  }

  silences = Map.of_pairs([(u8(2), Silence { broadcasts: 1, last_end: at(-30s), is_away: true })])
  fresh = new_relay(hold: hold)
  var relay = Relay.resume(fresh.policy, fresh.airtime.allowance, [], [kept], at(0s), silences)
  expect relay.hold(at(0s)) == HoldChanges {}
  if hold is none {
    expect relay.sends(0s, [sample(1, 2)])
  } else {
    expect relay.frame_at(0s) is none and relay.next_hold_change(at(0s)) == at(20s)
  }
}

fn Relay.offer_tracked(edit self, offered: Packet, elapsed: Duration = 0s) {
  @hear(:offer(Offer { packet: offered, max_wait_ms: 0, is_tracked: true }), at(elapsed))
}

fn Relay.ask(edit self, id: PacketId, elapsed: Duration, is_known_held: Bool = false) {
  @hear(:ask(Question { station: id.from, is_known_held, ids: [id] }), at(elapsed))
}

fn Relay.tells(edit self, elapsed: Duration, id: PacketId, fate: Fate) -> Bool {
  @broadcast_at(elapsed) == Broadcast { mix: Mix.of([]), receipts: [], news: [News { id, fate }] }
}

test "a tracked packet's ending is told once, and then on request for an hour" {
  var relay = new_relay()
  id = sample(1, 2).id
  relay.offer_tracked(sample(1, 2))
  expect relay.sends(0s, [sample(1, 2)])
  relay.hear(overheard_by(3, id), at(1s))
  relay.ask(id, 1s)
  expect relay.frame_at(1s) is none

  relay.hear(ack_of(id), at(2s))
  expect relay.tells(2s, id, :delivered) and relay.frame_at(3s) is none
  relay.ask(id, 1h + 1s)
  expect relay.tells(1h + 1s, id, :delivered)
  relay.ask(id, 1h + 2m)
  expect relay.tells(1h + 2m, id, :unknown) and relay.fates.known.is_empty()
  expect relay.totals.receipt_frames == 3 and relay.totals.broadcasts == 1
}

test "a sender that knows its packet is held hears nothing more until it ends" {
  var relay = holding_relay()
  id = sample(3, 2).id
  relay.offer_tracked(sample(3, 2), 3s)
  _ = relay.hold(at(3s))
  expect relay.broadcast_at(3s)?.news == [News { id, fate: :held }]
  relay.ask(id, 4s)
  expect relay.tells(4s, id, :held)
  relay.ask(id, 5s, is_known_held: true)
  expect relay.frame_at(5s) is none

  expect relay.give_up(at(63s)).has(id) and relay.tells(63s, id, :given_up)
  relay.hear(ack_of(id), at(64s))
  relay.ask(id, 64s, is_known_held: true)
  expect relay.tells(64s, id, :given_up)
}

test "news rides with a packet, in the room that receipts leave" {
  var relay = new_relay()
  packets = List.filled_by(16, number => sample(1, 2, number: u32(number)))
  for packet in packets {
    relay.offer_tracked(packet)
    relay.hear(ack_of(packet.id), at(0s))
  }

  relay.offer_tracked(packets[0])
  relay.offer(sample(3, 4), max_wait_ms: 0)
  news = packets.map(packet => News { id: packet.id, fate: :delivered })
  expect relay.broadcast_at(0s)
    == Broadcast { mix: Mix.of([sample(3, 4)]), receipts: [packets[0].id], news: news[..13] }
  expect relay.broadcast_at(1s)?.news == news[13..]
}

test "news doesn't hold up a packet that has waited" {
  var relay = new_relay()
  relay.offer(sample(1, 2))
  expect relay.frame_at(0s) is none
  relay.ask(sample(3, 4).id, 490ms)
  expect relay.broadcast_at(490ms)?.mix == Mix.of([sample(1, 2)])
}

fn Relay.identifies(edit self, elapsed: Duration) -> Bool {
  turns = Turns { has_just_identified: true }
  @upcoming(at(elapsed), at(elapsed)) == Outgoing { packets: [], length: 10ms, turns }
    and @frame_at(elapsed) == Frame.call_sign("9N1RA")
}

// It has sent its call sign, which takes 10 ms, and that's next due at 4 s.
fn identified_relay(allowed: Duration = 1m) -> Relay {
  var relay = new_relay(allowed, identity: Identity { call_sign: "9N1RA", interval: 4s })
  expect relay.identifies(0s) and relay.next_wake(at(0s)) == at(10ms)
  expect relay.frame_at(10ms) is none
  relay
}

test "the call sign is due at the start, and then an interval after it last went" {
  var relay = identified_relay()
  expect relay.next_wake(at(10ms)) == at(4s) and relay.frame_at(4s - 1us) is none
  expect relay.identifies(1m) and relay.frame_at(61s) is none
  expect relay.next_wake(at(61s)) == at(64s)
  expect relay.totals == Totals { call_signs: 2, airtime: 20ms }
}

test "a call sign that the relay hears changes nothing, even if it's its own" {
  var relay = identified_relay()
  relay.hear(:call_sign(each("9N1RA", "9N2XY")), at(3s))
  expect relay.frame_at(3s) is none and relay.identifies(4s)
}

test "the call sign goes ahead of a mix, a retry and a receipt" {
  var relay = identified_relay()
  relay.offer(sample(5, 6), 1s, max_wait_ms: 0)
  expect relay.sends(1s, [sample(5, 6)])
  for packet in [sample(5, 6), sample(1, 2), sample(2, 1)] { relay.offer(packet, 4s) }
  expect relay.identifies(4s) and relay.frame_at(4009ms) is none
  expect relay.broadcast_at(4010ms)?.receipts == [sample(5, 6).id]
}

test "the call sign gives way to a packet that has waited only if it would make it late" {
  var relay = identified_relay()
  has_room = each(true, false)
  relay.offer(sample(1, 2), if has_room { 3510ms } else { 3509ms })
  expect relay.frame_at(3510ms) is none
  if has_room {
    expect relay.identifies(4s) and relay.sends(4010ms, [sample(1, 2)])
  } else {
    expect relay.sends(4s, [sample(1, 2)]) and relay.identifies(4024ms)
  }
}

test "the call sign doesn't spend the airtime that a packet has waited for, and waits for its own" {
  // The largest frame leaves room for one call sign.
  var relay = identified_relay(allowed: 1393ms)
  relay.offer(sample(1, 2), 3.9s)
  expect relay.frame_at(3.9s) is none and relay.sends(4s, [sample(1, 2)])
  expect relay.next_wake(at(4s)) == at(64_024ms) and relay.frame_at(64_023ms) is none
  expect relay.identifies(64_024ms)
}

test "the call sign takes turns with packets and receipts if it would use up all the airtime" {
  // Any frame keeps the radio for a minute.
  var relay = new_relay(1383ms, identity: Identity { call_sign: "9N1RA", interval: 4s })
  packets = [sample(1, 2), sample(3, 4)]
  for packet in packets { relay.offer(packet) }
  for turn, packet in packets {
    expect relay.identifies(turn * 4m) and relay.sends(turn * 4m + 2m, [packet])
    relay.hear(ack_of(packet.id), at(turn * 4m + 2m))
  }

  relay.offer(packets[0], 7m)
  expect relay.identifies(8m) and relay.broadcast_at(10m)?.receipts == [packets[0].id]
  expect relay.identifies(12m) and relay.identifies(14m)
}

// The packets are a backlog, which has given way to this many broadcasts.
fn relay_with_backlog(
  packets: [Packet],
  backlog_passes: Size,
  identity: Identity? = none,
) -> Relay {
  kept = List.filled_by(packets.size, i => {
    Unfinished {
      packet: packets[i],
      attempts: 0,
      mixed_with: [],
      taken_at: i * 1ms - 1s,
      was_held: true,
    }
  })

  fresh = new_relay(identity: identity)
  turns = Turns { backlog_passes }
  Relay.resume(fresh.policy, fresh.airtime.allowance, [], kept, at(0s), turns: turns)
}

// Keeps a packet for village 9 due, and returns whom each of the next broadcasts is first for.
fn Relay.leads_under_load(edit self, from: Duration, count: Int) -> List<Int> {
  for number in 0..count {
    @offer(sample(8, 9, number: u32(100 + number)), from, max_wait_ms: 0)
  }

  List.filled_by(count, n => {
    sent = @broadcast_at(from + n * 50ms) else panic("a packet is due")
    Int(sent.mix.labels[0].id.to)
  })
}

test "the backlogs of all villages share one turn in five" {
  var relay = relay_with_backlog([sample(1, 3), sample(1, 2), sample(4, 3)], 0)
  expect relay.leads_under_load(0s, 16) == [9, 9, 9, 9, 3, 9, 9, 9, 9, 2, 9, 9, 9, 9, 3, 9]
}

test "a backlog's count starts afresh if its oldest packet is a partner, but not if another is" {
  (oldest, other) = (sample(1, 2), sample(1, 3))
  (partner, leads) = each((oldest, [9, 9, 9, 9, 3]), (other, [9, 2, 9, 9, 9]))
  var relay = relay_with_backlog([oldest, other], 2)
  lead = sample(partner.id.to, 1)
  relay.hear(overheard_by(1, partner.id), at(0s))
  relay.offer(lead, max_wait_ms: 0)
  expect relay.sends(0s, [lead, partner]) and relay.leads_under_load(100ms, 5) == leads[..]
}

test "the call sign goes ahead of a backlog whose turn it is, and isn't counted" {
  (passes, leads) = each((3, [9, 2]), (4, [2, 9]))
  var relay = relay_with_backlog([sample(1, 2)], passes, Identity { call_sign: "A", interval: 1m })
  expect relay.frame_at(0s) == Frame.call_sign("A")
  expect relay.leads_under_load(100ms, 2) == leads[..]
}

test "in its turn, a backlog gives way only to keep the limit of a packet that has waited" {
  (size, is_first) = each((5, true), (1024, false))
  (held, waited) = (sample(1, 2, List.filled(size, u8(0)), 1), sample(3, 4))
  var relay = holding_relay()
  relay.hear(ack_of(sample(1, 2).id), at(1s))
  relay.offer(held, 1s, max_wait_ms: 0)
  expect relay.sends(1s, [held]) and relay.hold(at(5s)).away == [2]
  relay.offer(waited, 5s)
  expect relay.frame_at(5s) is none

  // Its partner is too long to go ahead of that packet.
  relay.hear(:hello(station(2)), at(5s))
  expect relay.hold(at(5s)).back == [2] and relay.leads_under_load(5s, 4) == [9; 4]
  partner = sample(2, 1, List.filled(1024, u8(0)))
  relay.offer(partner, 5.2s)
  expect relay.sends(5.2s, [if is_first { held } else { waited }])
  if not is_first { expect relay.sends(5.3s, [held, partner]) }
}

test "a backlog keeps the order of packets that were heard within one tick of the clock" {
  var relay = holding_relay()
  relay.offer(sample(1, 3), 1s, max_wait_ms: 0)
  expect relay.sends(1s, [sample(1, 3)]) and relay.hold(at(4s)).away == [2, 3]
  for number, to in [u8(3), 2, 3, 2] { relay.offer(sample(4, to, number: u32(number)), 4s) }
  _ = relay.hold(at(4s))
  for village in [u8(2), 3] { relay.hear(:hello(station(village)), at(5s)) }
  _ = relay.hold(at(5s))
  expect List.filled_by(6, n => relay.broadcast_at(5s + n * 100ms)?.mix.labels[0].id.to else 0)
    == [2, 3, 3, 2, 3, 2]
}
