// Runs a relay and its villages, with restarts, on a radio that loses, delays and repeats frames.
// It judges the rules by what's on the air and what the villages really have.
import random
import ./airtime { Allowance, BitRate }
import ./identity { Identity }
import ./packet { Packet, PacketId, Station, VillageId }
import ./relay { Hold, Margin, Outgoing, Policy, Relay }
import ./samples { at }
import ./tracker { Tracker, Update }
import ./village { Message, Village }
import ./wire { Broadcast, Frame }

type Percent = Int where 0 <= it <= 100

data Conditions {
  villages: Int,
  loss: Percent = 0,
  overhearing: Percent = 0,  // the chance that one village hears another's frame
  delays: Percent = 0,       // the chance that a frame arrives late, and so perhaps out of order
  echoes: Percent = 0,       // the chance that it arrives again, later
  tracking: Percent = 0,     // the chance that a packet is tracked
  longest_delay: Duration = 1s,
  off: VillageId? = none,  // a village that hears nothing
  policy: Policy = Policy { max_wait: 2s, ack_timeout: 1s, max_attempts: 4, wake_margin: 0s },
  allowed: Duration = 20s,
  period: Duration = 20s,
  bit_rate: BitRate = 8000,  // A byte takes a millisecond.
}

fn Conditions.length_of(self, bytes: Int) -> Duration {
  (bytes * 8_000_000).ceil_div(@bit_rate) * 1us
}

data Transmission { start: MonotonicTime, length: Duration, ids: List<PacketId> }

fn Transmission.end(self) -> MonotonicTime { @start + @length }

type Listener = relay | village(Int)

data LateFrame { arrives: MonotonicTime, listener: Listener, frame: Frame }

// What the relay has heard and sent since it last started.
type Run {
  stations: List<Station> = [],                  // in the order that it first heard them
  limits: Map<PacketId, MonotonicTime> = Map(),  // from when it first heard each packet
  owed: Set<PacketId> = Set(),                   // neither acknowledged nor given up
  waited: Set<PacketId> = Set(),                 // for a partner, while it could have sent them
  given_up: Set<PacketId> = Set(),
  transmissions: List<Transmission> = [],
  taken_at: Map<PacketId, MonotonicTime> = Map(),
  unanswered: Map<VillageId, List<Transmission>> = Map(),  // since each village was last heard
  away: Set<VillageId> = Set(),
  was_held: Set<PacketId> = Set(),  // since its last broadcast
  backlog_passes: Int = 0,  // broadcasts running that haven't carried the backlog's oldest packet
  call_signs: List<MonotonicTime> = [],
  is_turn_owed: Bool = false,  // The radio hasn't been free for anything since the last call sign.
}

type Valley {
  conditions: Conditions,
  rng: random.Rng,
  relay: Relay,
  villages: List<Village>,
  trackers: List<Tracker>,
  cut_off: Set<Int> = Set(),  // These villages neither hear nor are heard.
  now: MonotonicTime = at(0s),
  asked: MonotonicTime = at(0s),  // when the relay last asked to be woken
  late_frames: List<LateFrame> = [],
  run: Run = Run {},
  stopped: List<Village> = [],  // each as it was when it restarted
  offered: Map<PacketId, Packet> = Map(),
  printed: Set<PacketId> = Set(),
  printed_by: Set<(Station, PacketId)> = Set(),
  excused: Set<PacketId> = Set(),  // README.md lets a restart lose these.
  tracked: List<PacketId> = [],    // by line
  updates: List<Update> = [],
  ever_held: Set<PacketId> = Set(),
  ever_given_up: Set<PacketId> = Set(),
  relay_restarts: Int = 0,

  // The mixes that each station has to be able to decode, whenever they arrive.
  decodable: Set<(Station, List<PacketId>)> = Set(),
}

fn Conditions.start_relay(self) -> Relay {
  allowance = Allowance { airtime: @allowed, period: @period, bit_rate: @bit_rate }
  Relay.resume(@policy, allowance, [], [], at(0s))
}

fn start_village(village: Int, session: u32) -> Village {
  Village.new(Station { village: u8(village), session }, 5s)
}

fn Valley.new(conditions: Conditions, seed: u64) -> Valley {
  villages = List.filled_by(conditions.villages, village => start_village(village, 1))
  trackers = villages.map(village => Tracker.new(village.station))
  Valley { conditions, rng: random.new(seed), relay: conditions.start_relay(), villages, trackers }
}

fn Valley.restart_village(edit self, village: Int) {
  // Sessions differ, and are in no order.
  session = u32(@rng.below(1000) * 1000 + @stopped.size + 2)
  stopped = replace(edit @villages[village], start_village(village, session))
  for pending in stopped.unconfirmed { _ = @excused.add(pending.offer.packet.id) }
  @stopped.push(stopped)
  @trackers[village] = Tracker.new(@villages[village].station)
  @village_sends(village, :hello(@villages[village].station))
}

fn Valley.restart_relay(edit self) {
  @judge_totals()
  @excused.extend(@run.transmissions.flat_map(sent => sent.ids))
  @excused.add_all(@run.was_held)
  @relay_restarts += 1
  @relay = @conditions.start_relay()
  @run = Run {}
}

fn Valley.happens(edit self, chance: Percent) -> Bool { @rng.below(100) < chance }

fn Valley.broadcasts_of(self, id: PacketId) -> List<Transmission> {
  @run.transmissions.filter(sent => sent.ids.has(id))
}

// Returns when the packet has to be broadcast, or given up, if it hasn't been acknowledged.
fn Valley.due(self, id: PacketId) -> MonotonicTime {
  last = @run.transmissions.last_where(sent => sent.ids.has(id)) else return @run.limits[id]
  last.end() + @conditions.policy.ack_timeout
}

fn Valley.is_held(self, id: PacketId) -> Bool {
  @run.away.has(id.to) and not (@run.waited.has(id) and @broadcasts_of(id).is_empty())
}

fn Valley.is_in_backlog(self, id: PacketId) -> Bool {
  @run.was_held.has(id)
    and not @is_held(id)
    and @broadcasts_of(id).size < @conditions.policy.max_attempts
}

fn Valley.carry(edit self, frame: Frame, listener: Listener) {
  if @happens(@conditions.echoes) { @delay(frame, listener) }
  if @happens(@conditions.delays) { @delay(frame, listener) } else { @arrive(frame, listener) }
}

fn Valley.delay(edit self, frame: Frame, listener: Listener) {
  arrives = @now + (1 + @rng.below(@conditions.longest_delay.ms())) * 1ms
  @late_frames.push(LateFrame { arrives, listener, frame })
}

fn Valley.arrive(edit self, frame: Frame, listener: Listener) {
  match listener {
    :relay => @relay_hears(frame)
    :village(village) => @village_hears(village, frame)
  }
}

fn Valley.village_sends(edit self, from: Int, frame: Frame) {
  if @cut_off.has(from) { return }
  if not @happens(@conditions.loss) { @carry(frame, :relay) }
  for to in 0..@villages.size {
    if to != from and @happens(@conditions.overhearing) { @carry(frame, :village(to)) }
  }
}

fn Valley.relay_hears(edit self, frame: Frame) {
  @relay.hear(frame, @now)
  if frame.sender() is some(station) { _ = @run.unanswered.swap_remove(station.village) }
  match frame {
    :hello(station) => @run.stations.push_unique(station)
    :ask(question) => @run.stations.push_unique(question.station)
    :overheard(overheard) => @run.stations.push_unique(overheard.station)
    :ack(ack) => {
      expect ack.station.village == ack.id.to
      @run.stations.push_unique(ack.station)
      _ = @run.owed.swap_remove(ack.id)
    }
    :offer(offer) => {
      id = offer.packet.id
      @run.stations.push_unique(id.from)
      if @run.limits.has(id) { return }
      @run.limits[id] = @now + min(@conditions.policy.max_wait, Int(offer.max_wait_ms) * 1ms)
      @run.taken_at[id] = max(@now, (@run.taken_at.values().max() else at(-1s)) + 1us)
      _ = @run.owed.add(id)
    }
    :broadcast(_) | :call_sign(_) => {}
  }
}

fn Valley.village_hears(edit self, village: Int, frame: Frame) {
  if @conditions.off == u8(village) or @cut_off.has(village) { return }
  for update in @trackers[village].hear(frame) { @judge_update(update) }
  station = @villages[village].station
  reaction = @villages[village].hear(frame, @now)
  if reaction.delivery is some(delivery) {
    expect delivery == @offered[delivery.id] and delivery.id.to == village
    expect @printed_by.add((station, delivery.id))
    _ = @printed.add(delivery.id)
  }

  if frame is :broadcast(broadcast) {
    ids = broadcast.mix.labels.map(label => label.id)
    if @decodable.has((station, ids)) {
      expect ids.all(id => id.to != village or @printed_by.has((station, id)))
    }
  }

  if reaction.reply is some(reply) { @village_sends(village, reply) }
}

fn Valley.judge_update(edit self, update: Update) {
  // Only a hold may come before it, and only one.
  expect @updates.all(earlier => {
    earlier.line != update.line or (earlier.fate is :held and update.fate is not :held)
  })

  @updates.push(update)
  id = @tracked[update.line]
  match update.fate {
    :held => expect @ever_held.has(id)
    :delivered => expect @printed.has(id)
    :given_up => expect @ever_given_up.has(id)
    :unknown => expect @relay_restarts > 0 or @now >= @run.taken_at[id] + 1h
  }
}

// A backlog goes oldest first, and gives way to four broadcasts if other packets are due.
fn Valley.judge_backlog(self, id: PacketId, is_lead: Bool) {
  for other in @run.owed {
    if @is_in_backlog(other) {
      if is_lead or other.to == id.to { expect @run.taken_at[id] <= @run.taken_at[other] }
    } else if is_lead and not @is_held(other) {
      expect @now < @due(other) or @run.backlog_passes >= 4
    }
  }
}

// After four broadcasts, only a packet that has waited may go ahead of the backlog's oldest.
fn Valley.judge_backlogs_turn(edit self, ids: [PacketId]) {
  lead = ids.first() else return
  backlog = @run.owed.keys().filter(id => @is_in_backlog(id))
  is_passed = backlog.min_by(id => @run.taken_at[id]) is some(oldest) and not ids.has(oldest)
  @run.backlog_passes = if is_passed { @run.backlog_passes + 1 } else { 0 }
  expect @run.backlog_passes <= 4 or (@run.waited.has(lead) and @broadcasts_of(lead).is_empty())
}

// The receiver has to have the other packets. The one excuse is a restart that the relay hasn't
// heard of, or has heard out of order, and then a run that it did hear has to have had them.
fn Valley.judge_mix(edit self, id: PacketId, ids: [PacketId]) {
  others = ids.filter(other => other != id)
  receiver = @villages[id.to]
  if others.all(other => receiver.pool.has(other)) {
    _ = @decodable.add((receiver.station, ids))
    return
  }

  expect @run.stations.last_where(station => station.village == id.to) != receiver.station
  expect @stopped.any(stopped => {
    stopped.station.village == id.to
      and @run.stations.has(stopped.station)
      and others.all(other => stopped.pool.has(other))
  })
}

fn Valley.relay_sends(edit self, broadcast: Broadcast) {
  ids = broadcast.mix.labels.map(label => label.id)
  for id in ids {
    @judge_mix(id, ids)
    expect @run.owed.has(id) and not @is_held(id)
    earlier = @broadcasts_of(id)
    if earlier.is_empty() and @run.waited.has(id) { expect @now <= @run.limits[id] }
    if @is_in_backlog(id) {
      @judge_backlog(id, id == ids[0])
    } else if not earlier.is_empty() {
      expect @now >= @due(id)
    }

    expect earlier.size < @conditions.policy.max_attempts
    expect earlier.all(sent => sent.ids.count(other => ids.has(other)) == 1)
  }

  // A receipt makes the sender forget a packet, so it mustn't come before the packet's first try
  // or its hold.
  for id in broadcast.receipts {
    expect @run.limits.has(id)
    expect @run.was_held.has(id) or not (@run.owed.has(id) and @broadcasts_of(id).is_empty())
  }

  // A call sign that's due only gives way for one turn, and then to packets that have waited.
  if @is_call_sign_due(@now) and not @run.is_turn_owed {
    expect ids.first() is some(lead) and @run.waited.has(lead) and @broadcasts_of(lead).is_empty()
  }

  @judge_backlogs_turn(ids)
  @run.is_turn_owed = false
  @put_on_air(:broadcast(broadcast), ids)
}

fn Valley.is_call_sign_due(self, time: MonotonicTime) -> Bool {
  identity = @conditions.policy.identity else return false
  last = @run.call_signs.last() else return true
  time >= last + identity.interval
}

fn Valley.relay_identifies(edit self, call_sign: Text) {
  expect @is_call_sign_due(@now) and @conditions.policy.identity?.call_sign == call_sign
  if @run.is_turn_owed { expect @run.owed.all(id => @is_held(id) or @now < @due(id)) }
  @run.call_signs.push(@now)
  @run.is_turn_owed = true
  @put_on_air(:call_sign(call_sign), [])
}

fn Valley.put_on_air(edit self, outgoing: Frame, ids: [PacketId]) {
  bytes = wire.encode(outgoing)
  length = @conditions.length_of(bytes.size)
  sent = Transmission { start: @now, length, ids }
  @run.transmissions.push(sent)
  for id in ids {
    @run.unanswered.get_or_insert(id.to, []).push(sent)
    _ = @run.was_held.swap_remove(id)
  }

  expect @airtime_since(@now + length - @conditions.period) <= @conditions.allowed

  frame = wire.decode(bytes) else panic("the frame was just encoded")
  for village in 0..@villages.size {
    if not @happens(@conditions.loss) { @carry(frame, :village(village)) }
  }
}

fn Valley.airtime_since(self, since: MonotonicTime) -> Duration {
  @run.transmissions.sum(sent => if sent.end() > since { sent.length.micros() } else { 0 }) * 1us
}

fn Valley.could_transmit(self, time: MonotonicTime) -> Bool {
  @airtime_since(time) == 0s
    and @airtime_since(time - @conditions.period) + @conditions.length_of(wire.max_frame_bytes)
      <= @conditions.allowed
}

fn Valley.hold(edit self) {
  changes = @relay.hold(@now)
  hold = @conditions.policy.hold else return
  away = @run.unanswered.filter_map((village, sent) => {
    last = try sent.get(hold.away_after - 1)
    if @now >= last.end() + @conditions.policy.ack_timeout { village } else { none }
  })

  expect Set.of(changes.away) == Set.of(away).difference(@run.away)
  expect Set.of(changes.back) == @run.away.difference(Set.of(away))
  @run.away = Set.of(away)

  held = @run.owed.filter(id => @is_held(id))
  expect @relay.queues.count_held() == held.size
  for id in held { _ = (@run.was_held.add(id), @ever_held.add(id)) }
}

fn Valley.is_hopeless(self, id: PacketId) -> Bool {
  policy = @conditions.policy
  (@broadcasts_of(id).size == policy.max_attempts and @now >= @due(id))
    or (@is_held(id) and policy.hold is some(hold) and @now >= @run.taken_at[id] + hold.limit)
}

fn Valley.give_up(edit self) {
  for id in @relay.give_up(@now) {
    expect @run.owed.has(id) and @is_hopeless(id)
    _ = @run.owed.swap_remove(id)
    _ = (@run.given_up.add(id), @ever_given_up.add(id))
  }

  expect @run.owed.all(id => not (@is_held(id) and @is_hopeless(id)))
}

// Does all that's due now, and returns when something will next be.
fn Valley.step(edit self) -> MonotonicTime {
  while @late_frames.find_where(late => late.arrives <= @now) is some(position) {
    late = @late_frames.remove(position)
    @arrive(late.frame, late.listener)
  }

  for village in 0..@villages.size {
    for offer in @villages[village].transmit(@now) {
      @offered[offer.packet.id] = offer.packet
      @village_sends(village, :offer(offer))
    }

    for question in @trackers[village].ask(id => @villages[village].is_confirmed(id), @now) {
      @village_sends(village, :ask(question))
    }
  }

  @hold()
  @give_up()
  expect @relay.queues.size() == @run.owed.size
  upcoming = @relay.upcoming(@now, @now)
  if @relay.transmit(@now, @now) is some(frame) {
    length = @conditions.length_of(wire.encode(frame).size)
    match frame {
      :broadcast(broadcast) => {
        packets = broadcast.mix.labels.map(label => @offered[label.id])
        expect upcoming == Outgoing { packets, length, turns: @relay.turns }
        @relay_sends(broadcast)
      }
      :call_sign(call_sign) => {
        expect upcoming == Outgoing { packets: [], length, turns: @relay.turns }
        @relay_identifies(call_sign)
      }
      else => panic("a relay only sends broadcasts and call signs")
    }

    @hold()
    @give_up()
  } else {
    expect upcoming is none
    @judge_silence(@now)
  }

  @asked = min(@relay.next_wake(@now), @relay.next_hold_change(@now))
  expect @asked > @now

  var wake = @asked + @oversleep()
  for village in @villages { wake = min(wake, village.next_wake()) }
  for tracker in @trackers { wake = min(wake, tracker.next_ask) }
  for late in @late_frames { wake = min(wake, late.arrives) }
  expect wake > @now
  wake
}

// The system wakes the relay late by any part of its margin, and mostly by all of it.
fn Valley.oversleep(edit self) -> Duration {
  margin = @conditions.policy.wake_margin
  if margin == 0s or @happens(70) { margin } else { @rng.below(margin.micros()) * 1us }
}

fn Valley.run_for(edit self, time: Duration) {
  end = @now + time
  while @now < end {
    @now = min(@step(), end)
    @judge_silence(min(@now, @asked) - 1us)
  }
}

// If the radio stood idle, every packet that's yet to go was waiting for a partner. No packet may
// have been past its limit, due to be retried or given up, or in a backlog, unless it was held.
fn Valley.judge_silence(edit self, time: MonotonicTime) {
  if not @could_transmit(time) { return }
  expect not @is_call_sign_due(time)
  @run.is_turn_owed = false
  @run.backlog_passes = 0
  for id in @run.owed {
    if @is_held(id) { continue }
    expect time < @due(id) and not @is_in_backlog(id)
    if @broadcasts_of(id).is_empty() { _ = @run.waited.add(id) }
  }
}

fn Valley.send_at_random(edit self, size: Int) {
  from = @rng.below(@villages.size)
  to = VillageId((from + 1 + @rng.below(@villages.size - 1)) % @villages.size)
  var message = Message { to, payload: List.filled_by(size, _ => u8(@rng.below(3))) }
  if @happens(20) { message.max_wait_ms = u16(@rng.below(3000)) }
  if @conditions.tracking > 0 and @happens(@conditions.tracking) {
    message.is_tracked = true
    id = @villages[from].next_id(to)
    @trackers[from].track(id, @tracked.size, @now)
    @tracked.push(id)
  }

  @villages[from].submit(message, @now)
}

fn Valley.is_settled(self) -> Bool {
  @villages.all(village => village.unconfirmed.is_empty())
    and @relay.queues.size() == 0
    and @offered.all((id, _) => @printed.has(id) or @run.given_up.has(id) or @excused.has(id))
    and @trackers.all(tracker => tracker.on_their_way.is_empty())
}

fn Valley.finish(edit self) {
  @run_for(24h)
  expect @is_settled()
  @judge_totals()
}

fn Valley.judge_totals(self) {
  totals = @relay.totals
  expect totals.taken == @run.limits.size and totals.given_up == @run.given_up.size
  expect totals.taken == totals.delivered + totals.given_up + @run.owed.size
  expect totals.saved() == @run.transmissions.sum(sent => max(sent.ids.size - 1, 0))
  expect totals.airtime == @airtime_since(at(0s)) and totals.call_signs == @run.call_signs.size
}

type VillageCount = Int where 2 <= it <= 6
type Loss = Int where 0 <= it <= 50

test "the rules hold whatever is lost or overheard" (
  seed: u64,
  villages: VillageCount,
  loss: Loss,
  overhearing: Percent,
  is_short_of_airtime: Bool,
  has_lulls: Bool,
) {
  allowed = if is_short_of_airtime { 1500ms } else { 20s }
  var valley = Valley.new(Conditions { villages, loss, overhearing, allowed }, seed)
  for _ in 0..30 {
    valley.send_at_random(valley.rng.below(200))

    // A lull outlasts what the villages keep.
    is_lull = has_lulls and valley.happens(10)
    valley.run_for(if is_lull { 12m } else { valley.rng.below(600) * 1ms })
  }

  valley.finish()
  if loss == 0 {
    expect valley.printed.size == 30 and valley.run.given_up.is_empty()
  }
}

// With a short period, frames stop counting against the allowance while a packet waits.
table Budget | allowed: Duration | period: Duration {
  unlimited  | 20s               | 20s
  usual      | 6s                | 1m
  scarce     | 1500ms            | 20s
  brief      | 2s                | 2500ms
  starved    | 1500ms            | 4m  // Packets stay queued until the villages forget them.
}

type WaitSeconds = Int where 1 <= it <= 8

table Waking | margin: Margin {
  exact      | 0s
  prompt     | 5ms
  sluggish   | 200ms
}

test "a packet that waited starts by its limit, whatever competes for the radio and the allowance" (
  seed: u64,
  villages: VillageCount,
  loss: Loss,
  overhearing: Percent,
  budget: Budget,
  wait_seconds: WaitSeconds,
  waking: Waking,
) {
  policy = Policy {
    max_wait: wait_seconds * 1s,
    ack_timeout: 1s,
    max_attempts: 4,
    wake_margin: waking.margin,
  }

  conditions = Conditions {
    villages,
    loss,
    overhearing,
    policy,
    allowed: budget.allowed,
    period: budget.period,
  }

  var valley = Valley.new(conditions, seed)
  for _ in 0..30 { valley.send_and_pause() }
  valley.finish()
}

fn Valley.send_and_pause(edit self) {
  @send_at_random(if @happens(30) { 1024 - @rng.below(600) } else { @rng.below(40) })

  // Packets come together, in quick succession, and after the queues have drained.
  longest_pause_ms = [1, 50, 1000, 10_000][@rng.below(4)]
  @run_for(@rng.below(longest_pause_ms) * 1ms)
}

// A report and then a mix have five minutes between them to cross the air.
table Lag | longest: Duration {
  slight  | 50ms
  seconds | 8s
  utmost  | 150s
}

data Weather {
  villages: VillageCount,
  loss: Loss,
  overhearing: Percent,
  delays: Percent,
  echoes: Loss,
  lag: Lag,
  budget: Budget,
  wait_seconds: WaitSeconds,
  waking: Waking,
}

fn Weather.conditions(self) -> Conditions {
  Conditions {
    villages: @villages,
    loss: @loss,
    overhearing: @overhearing,
    delays: @delays,
    echoes: @echoes,
    longest_delay: @lag.longest,
    policy: Policy {
      max_wait: @wait_seconds * 1s,
      ack_timeout: 1s,
      max_attempts: 4,
      wake_margin: @waking.margin,
    },
    allowed: @budget.allowed,
    period: @budget.period,
  }
}

test "the rules hold when frames come late, twice and out of order" (seed: u64, weather: Weather) {
  var valley = Valley.new(weather.conditions(), seed)
  for _ in 0..30 { valley.send_and_pause() }
  valley.finish()
  if weather.loss == 0 { expect valley.printed.size == 30 }
}

type Restarts = Int where 1 <= it <= 30

test "the rules hold when villages and the relay restart" (
  seed: u64,
  weather: Weather,
  restarts: Restarts,
) {
  var valley = Valley.new(weather.conditions(), seed)
  for _ in 0..30 {
    valley.send_and_pause()
    if valley.happens(restarts) { valley.restart_village(valley.rng.below(weather.villages)) }
    if valley.happens(restarts / 3) { valley.restart_relay() }
  }

  valley.finish()
}

table Holding | hold: Hold? {
  without     | none
  instant     | Hold { limit: 0s, away_after: 3 }
  brief       | Hold { limit: 20s, away_after: 1 }
  long        | Hold { limit: 2h, away_after: 2 }
}

test "the rules hold when villages come and go, and their senders track their packets" (
  seed: u64,
  weather: Weather,
  holding: Holding,
  tracking: Percent,
  has_restarts: Bool,
) {
  var conditions = Conditions { ..weather.conditions(), tracking }
  conditions.policy.hold = holding.hold
  var valley = Valley.new(conditions, seed)
  for _ in 0..30 {
    valley.send_and_pause()
    village = valley.rng.below(weather.villages)
    if valley.cut_off.has(village) {
      if valley.happens(50) { valley.reconnect(village) }
    } else if valley.happens(30) {
      _ = valley.cut_off.add(village)
    }

    if has_restarts and valley.happens(10) { valley.restart_village(village) }
    if has_restarts and valley.happens(4) { valley.restart_relay() }
  }

  for village in valley.cut_off.keys() { valley.reconnect(village) }
  valley.finish()
}

table Identifying | identity: Identity {
  constant        | Identity { call_sign: "ABCDEFGHIJKLM/-0", interval: 1s }
  frequent        | Identity { call_sign: "A", interval: 3s }
  seldom          | Identity { call_sign: "9N1RA", interval: 1m }
}

test "the rules hold while the relay sends its call sign, and that never stops" (
  seed: u64,
  weather: Weather,
  identifying: Identifying,
  has_hold: Bool,
  tracking: Percent,
) {
  var conditions = Conditions { ..weather.conditions(), tracking }
  conditions.policy.identity = identifying.identity
  if has_hold { conditions.policy.hold = Holding.brief.hold }
  var valley = Valley.new(conditions, seed)
  for _ in 0..20 {
    valley.send_and_pause()
    if valley.happens(4) { valley.restart_relay() }
  }

  // A whole day of call signs would take too long, so this stops once the packets have ended.
  while not valley.is_settled() {
    expect valley.now < at(24h)
    valley.run_for(10s)
  }

  valley.judge_totals()
  sent = valley.run.call_signs.size
  valley.run_for(identifying.identity.interval + 2 * conditions.period)
  expect valley.run.call_signs.size > sent
}

fn Valley.reconnect(edit self, village: Int) {
  _ = @cut_off.swap_remove(village)
  @village_sends(village, :hello(@villages[village].station))
}

test "an even exchange between two villages takes half the transmissions" {
  var valley = Valley.new(Conditions { villages: 2 }, 1)
  for _ in 0..20 {
    valley.villages[0].submit(Message { to: 1, payload: "question" }, valley.now)
    valley.run_for(1s)
    valley.villages[1].submit(Message { to: 0, payload: "the answer" }, valley.now)
    valley.run_for(3s)
  }

  valley.finish()
  expect valley.printed.size == 40 and valley.run.transmissions.size == 20
}

// The relay has its default settings, and the villages hear only the relay and lose nothing.
fn quiet_valley(max_wait: Duration = 500ms, off: VillageId? = none) -> Valley {
  policy = Policy { max_wait, ack_timeout: 3s, max_attempts: 8, wake_margin: 0s }
  Valley.new(Conditions { villages: 5, off, policy, allowed: 6s, period: 1m, bit_rate: 9600 }, 1)
}

// This takes 869.2 ms alone, and two mixed take 879.2 ms. "help" takes 19.2 ms.
const long = List.filled(1024, u8('x'))

// Runs until `elapsed`, when the relay takes the packet and may act on it at once.
fn Valley.send(
  edit self,
  elapsed: Duration,
  from: Int,
  to: VillageId,
  payload: [u8],
  max_wait_ms: u16 = u16.max_value(),
) -> PacketId {
  @run_for(at(elapsed) - @now)
  @villages[from].submit(Message { to, payload, max_wait_ms }, @now)
  pending = @villages[from].unconfirmed.last() else panic("it was just submitted")
  id = pending.offer.packet.id
  _ = @step()
  id
}

// Returns when each of the packet's broadcasts started.
fn Valley.starts(self, id: PacketId) -> List<Duration> {
  @broadcasts_of(id).map(sent => sent.start - at(0s))
}

test "a waiting packet goes ahead of a mix that would keep the radio past its limit" {
  var valley = quiet_valley()
  help = valley.send(0s, 3, 4, "help")
  pair = [valley.send(300ms, 1, 2, long), valley.send(300ms, 2, 1, long)]
  valley.finish()
  expect valley.starts(help) == [300ms]
  expect pair.all(id => valley.starts(id) == [319_167us]) and valley.relay.totals.saved() == 1
}

test "a waiting packet goes ahead of a mix that would spend the allowance" {
  var valley = quiet_valley()
  for elapsed in [0s, 1.2s, 2.4s, 3.6s, 4.8s] {
    _ = [valley.send(elapsed, 1, 2, long), valley.send(elapsed, 2, 1, long)]
  }

  help = valley.send(6s, 3, 4, "help")
  pair = [valley.send(6.3s, 1, 2, long), valley.send(6.3s, 2, 1, long)]
  valley.finish()
  expect valley.starts(help) == [6.3s]
  expect pair.all(id => valley.starts(id) == [6_319_167us]) and valley.relay.totals.saved() == 6
}

test "a waiting packet leaves early enough for the one behind it" {
  var valley = quiet_valley(max_wait: 2s)
  first = valley.send(0s, 1, 2, long)
  help = valley.send(100ms, 3, 4, "help")
  valley.finish()
  expect valley.starts(help) == [2.1s] and valley.starts(first) == [2.1s - 869_167us]
}

test "a waiting packet goes ahead of a retry" {
  var valley = quiet_valley(off: 2)
  unheard = valley.send(0s, 1, 2, long, max_wait_ms: 0)
  help = valley.send(3.6s, 3, 4, "help")
  valley.finish()
  expect valley.starts(help) == [3_869_167us] and valley.starts(unheard)[1] == 3_888_334us
}

test "a waiting packet goes ahead of a newcomer with an earlier limit" {
  var valley = quiet_valley()
  help = valley.send(0s, 3, 4, "help")
  newcomer = valley.send(300ms, 1, 2, long, max_wait_ms: 0)
  valley.finish()
  expect valley.starts(help) == [300ms] and valley.starts(newcomer) == [319_167us]
}

test "a packet goes on waiting through a mix that doesn't put its limit at risk" {
  var valley = quiet_valley()
  help = valley.send(0s, 3, 4, "help")
  pair = [valley.send(100ms, 1, 2, "salt"), valley.send(100ms, 2, 1, "rice")]
  here = valley.send(400ms, 4, 3, "here")
  valley.finish()
  expect pair.all(id => valley.starts(id) == [100ms])
  expect [help, here].all(id => valley.starts(id) == [400ms]) and valley.relay.totals.saved() == 2
}

test "a long packet with nothing behind it waits until its limit" {
  var valley = quiet_valley()
  only = valley.send(0s, 1, 2, long)
  valley.finish()
  expect valley.starts(only) == [500ms]
}
