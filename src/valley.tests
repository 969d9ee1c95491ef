// Runs a relay and its villages on a radio that loses frames, and judges the rules by what's on the
// air and what the villages really hold.
import random
import ./airtime { Allowance }
import ./packet { Packet, PacketId, Station, VillageId }
import ./relay { Policy, Relay }
import ./samples { at }
import ./village { Message, Village }
import ./wire { Broadcast, Frame }

const policy = Policy { max_wait: 2s, ack_timeout: 1s, max_attempts: 4 }
const period = 20s
const bit_rate = 8000  // A byte takes a millisecond.

type Percent = Int where 0 <= it <= 100

data Conditions {
  villages: Int,
  loss: Percent = 0,
  overhearing: Percent = 0,  // the chance that one village hears another's frame
  allowed: Duration = period,
}

data Transmission { start: MonotonicTime, length: Duration, ids: List<PacketId> }

type Valley {
  conditions: Conditions,
  rng: random.Rng,
  relay: Relay,
  villages: List<Village>,
  now: MonotonicTime = at(0s),
  offered: Map<PacketId, Packet> = Map(),
  limits: Map<PacketId, MonotonicTime> = Map(),  // from when the relay first heard each packet
  printed: Set<PacketId> = Set(),
  given_up: Set<PacketId> = Set(),
  transmissions: List<Transmission> = [],
}

fn Valley.new(conditions: Conditions, seed: u64) -> Valley {
  relay = Relay.new(policy, Allowance { airtime: conditions.allowed, period, bit_rate })
  villages = List.filled_by(conditions.villages, i => {
    Village.new(Station { village: u8(i), session: 1 }, 5s)
  })

  Valley { conditions, rng: random.new(seed), relay, villages }
}

fn Valley.happens(edit self, chance: Percent) -> Bool { @rng.below(100) < chance }

fn Valley.village_sends(edit self, from: Int, frame: Frame) {
  if not @happens(@conditions.loss) {
    @relay.hear(frame, @now)
    if frame is :offer(offer) and not @limits.has(offer.packet.id) {
      @limits[offer.packet.id] = @now + min(policy.max_wait, Int(offer.max_wait_ms) * 1ms)
    }
  }

  for to in 0..@villages.size {
    if to != from and @happens(@conditions.overhearing) { @village_hears(to, frame) }
  }
}

fn Valley.village_hears(edit self, village: Int, frame: Frame) {
  reaction = @villages[village].hear(frame, @now)
  if reaction.delivery is some(delivery) {
    expect delivery == @offered[delivery.id] and delivery.id.to == village
    expect @printed.add(delivery.id)
  }

  if reaction.reply is some(reply) { @village_sends(village, reply) }
}

fn Valley.relay_sends(edit self, broadcast: Broadcast) {
  ids = broadcast.mix.labels.map(label => label.id)
  for id in ids {
    expect ids.all(other => other == id or @villages[id.to].pool.has(other))
    earlier = @transmissions.filter(sent => sent.ids.has(id))
    expect earlier.size < policy.max_attempts
    expect earlier.all(sent => sent.ids.count(other => ids.has(other)) == 1)
  }

  bytes = wire.encode(:broadcast(broadcast))
  @transmissions.push(Transmission { start: @now, length: bytes.size * 1ms, ids })
  expect @airtime_since(@now + bytes.size * 1ms - period) <= @conditions.allowed

  frame = wire.decode(bytes) else panic("the frame was just encoded")
  for village in 0..@villages.size {
    if not @happens(@conditions.loss) { @village_hears(village, frame) }
  }
}

fn Valley.airtime_since(self, since: MonotonicTime) -> Duration {
  @transmissions.sum(sent => if sent.start + sent.length > since { sent.length.ms() } else { 0 })
    * 1ms
}

fn Valley.could_transmit(self, time: MonotonicTime) -> Bool {
  @airtime_since(time) == 0s
    and @airtime_since(time - period) + wire.max_frame_bytes * 1ms <= @conditions.allowed
}

// Does all that's due now, and returns when something will next be.
fn Valley.step(edit self) -> MonotonicTime {
  for village in 0..@villages.size {
    for offer in @villages[village].transmit(@now) {
      @offered[offer.packet.id] = offer.packet
      @village_sends(village, :offer(offer))
    }
  }

  @given_up.extend(@relay.give_up(@now))
  if @relay.transmit(@now) is some(broadcast) { @relay_sends(broadcast) }

  var wake = @relay.next_wake(@now)
  for village in @villages { wake = min(wake, village.next_wake()) }
  expect wake > @now
  wake
}

fn Valley.run_for(edit self, time: Duration) {
  end = @now + time
  while @now < end {
    @now = min(@step(), end)
    @expect_none_held_too_long(@now - 1us)
  }
}

// No packet was past its limit while the radio stood idle.
fn Valley.expect_none_held_too_long(self, time: MonotonicTime) {
  for id, limit in @limits {
    if limit > time or @printed.has(id) { continue }
    expect @transmissions.any(sent => sent.ids.has(id)) or not @could_transmit(time)
  }
}

fn Valley.send_at_random(edit self) {
  from = @rng.below(@villages.size)
  to = VillageId((from + 1 + @rng.below(@villages.size - 1)) % @villages.size)
  var message = Message { to, payload: List.filled_by(@rng.below(200), _ => u8(@rng.below(3))) }
  if @happens(20) { message.max_wait_ms = u16(@rng.below(3000)) }
  @villages[from].submit(message, @now)
}

fn Valley.finish(edit self) {
  @run_for(2h)
  expect @villages.all(village => village.unconfirmed.is_empty()) and @relay.queues.size() == 0
  expect @offered.all((id, _) => @printed.has(id) or @given_up.has(id))

  totals = @relay.totals
  expect totals.taken == totals.delivered + totals.given_up
  expect totals.saved() == @transmissions.sum(sent => max(sent.ids.size - 1, 0))
  expect totals.airtime == @airtime_since(at(0s))
}

type VillageCount = Int where 2 <= it <= 6
type Loss = Int where 0 <= it <= 50

test "the rules hold whatever is lost or overheard" (
  seed: u64,
  villages: VillageCount,
  loss: Loss,
  overhearing: Percent,
  is_short_of_airtime: Bool,
  has_lulls: Bool,
) {
  allowed = if is_short_of_airtime { 1500ms } else { period }
  var valley = Valley.new(Conditions { villages, loss, overhearing, allowed }, seed)
  for _ in 0..30 {
    valley.send_at_random()

    // A lull outlasts what the villages keep.
    is_lull = has_lulls and valley.happens(10)
    valley.run_for(if is_lull { 12m } else { valley.rng.below(600) * 1ms })
  }

  valley.finish()
  if loss == 0 {
    expect valley.printed.size == 30 and valley.given_up.is_empty()
  }
}

test "an even exchange between two villages takes half the transmissions" {
  var valley = Valley.new(Conditions { villages: 2 }, 1)
  for _ in 0..20 {
    valley.villages[0].submit(Message { to: 1, payload: "question" }, valley.now)
    valley.run_for(1s)
    valley.villages[1].submit(Message { to: 0, payload: "the answer" }, valley.now)
    valley.run_for(3s)
  }

  valley.finish()
  expect valley.printed.size == 40 and valley.transmissions.size == 20
}
